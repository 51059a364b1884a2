@import "stet/look";

@palette { color: #8a3324; gray: warm; buttons: ink }

:root {
  --font-serif: "Iowan Old Style", "Palatino Linotype", Palatino, Charter, Georgia, "Liberation Serif", serif;
  --font-heading: var(--font-serif);
  --font-figures: "Times New Roman", "Liberation Serif", serif;

  --background: light-dark(#f5efe3, #191613);
  --paper: light-dark(#fffdf8, #25211d);
  --edge: light-dark(#e0d6c3, #413a32);
  --ink: light-dark(#251f19, #f0e9dc);
  --faint-ink: light-dark(#6a5f52, #b3a898);
  --staff-line: light-dark(#8d8273, #8a8072);
  --alarm: light-dark(#c2231c, #ff8a7e);
}

/* Each family of instruments has one color throughout. None of them is red, which is kept for trouble. */
.voice-flute { --voice: light-dark(#146e9c, #6cc1ee); }
.voice-oboe { --voice: light-dark(#9c3587, #eb9bd9); }
.voice-clarinet { --voice: light-dark(#7045b5, #c0a2f5); }
.voice-trumpet { --voice: light-dark(#636d00, #c3cf5a); }
.voice-horn { --voice: light-dark(#976000, #edb84f); }
.voice-saxophone { --voice: light-dark(#16754f, #62d0a0); }

body { color: var(--ink); }

main { max-width: 72rem; margin: 0 auto; padding: 0 1.5rem 4rem; }

.masthead {
  display: grid;
  grid-template-columns: minmax(0, 5fr) minmax(0, 7fr);
  gap: 3.5rem;
  align-items: center;
  padding: 2.5rem 0;
}

h1 { margin: 0.6rem 0 1.4rem; font-size: clamp(2.75rem, 6vw, 4.75rem); font-weight: 500; line-height: 1; letter-spacing: -0.025em; }

.kicker {
  color: var(--primary-text);
  font: 600 0.78rem var(--font-sans);
  letter-spacing: 0.12em;
  text-transform: uppercase;
}

.lede { margin-bottom: 1rem; font: 1.25rem/1.5 var(--font-serif); }
.aside { color: var(--faint-ink); font: 0.9rem/1.5 var(--font-sans); }

/* Every figure is a sheet of paper on the desk. */
.sheet {
  margin: 0;
  padding: 1.25rem;
  border: 1px solid var(--edge);
  border-radius: 0.6rem;
  background: var(--paper);
  box-shadow: 0 1px 2px rgb(60 40 10 / 0.06), 0 12px 32px -12px rgb(60 40 10 / 0.18);
}

.sheet figcaption {
  display: flex;
  flex-wrap: wrap;
  gap: 0.75rem 1.5rem;
  align-items: center;
  justify-content: space-between;
  margin-top: 0.9rem;
  padding-top: 1rem;
  border-top: 1px solid var(--edge);
  color: var(--ink);
  font-size: 1rem;
}

.sheet p { margin: 0; }
.sheet figcaption > p { flex: 1 1 16rem; }

.toolbar {
  display: flex;
  flex-wrap: wrap;
  gap: 0.6rem 1rem;
  align-items: center;
  justify-content: space-between;
  margin-bottom: 1rem;
}

/* A staff that has a line above its heading. */
.ruled { margin-top: 0.6rem; padding-top: 0.6rem; border-top: 1px solid var(--edge); }

/* A staff, with handles laid over it. */
.handled { position: relative; }

.chapter { max-width: 56rem; margin: 4.5rem auto 0; }
.chapter > h2, .chapter > p { max-width: 40rem; margin: 0 auto 1.2rem; }
.chapter > h2 { font: 500 clamp(1.6rem, 4vw, 2.3rem) / 1.15 var(--font-serif); }
.chapter > p { font: 1.2rem/1.6 var(--font-serif); }
.chapter > .sheet { margin-block: 2rem; }
.numeral { margin-right: 0.6em; color: var(--primary-text); font-style: italic; }

@media (max-width: 900px) {
  .masthead { grid-template-columns: minmax(0, 1fr); gap: 1.5rem; padding-top: 1.5rem; }
}

@media (max-width: 640px) {
  :root { --name-size: 14px; }
  main { padding-inline: 1rem; }
  .lede, .chapter > p { font-size: 1.1rem; }
  .chapter { margin-top: 3rem; }
  .sheet { margin-inline: -0.5rem; padding: 0.9rem 0.6rem; }
}
