figure { --portrait-size: 2.4rem; --name-size: 14px; }

.slips { display: grid; grid-template-columns: repeat(3, 1fr); gap: 0.75rem; }

.slip {
  height: auto;
  padding: 0.6rem 0.9rem;
  border: 1px dashed var(--staff-line);
  border-radius: 0.2rem;
  background: light-dark(#fdf4d3, #37301f);
  font: italic 1rem/1.3 var(--font-serif);
  text-align: left;
  white-space: normal;
}

.slip:hover { border-color: var(--ink); }
.slip[aria-pressed="true"] { border: 1px solid var(--ink); box-shadow: 0 0 0 1px var(--ink); }

.stands { display: grid; grid-template-columns: repeat(4, minmax(0, 1fr)); gap: 0.75rem; margin: 1.25rem 0; }
.announcements { margin-bottom: 1.25rem; }
.player { display: flex; gap: 0.6rem; align-items: center; margin-bottom: 0.5rem; color: var(--voice); font-weight: 600; }

/* A page keeps the color of the instrument that it was written for. */
.page {
  padding: 0.5rem;
  border: 1px solid color-mix(in srgb, var(--voice) 45%, var(--paper));
  border-radius: 0.3rem;
  background: color-mix(in srgb, var(--voice) 6%, var(--paper));
  transition: rotate 0.2s;
}

.page select { width: 100%; color: var(--voice); font-weight: 600; }

.stand .result { margin-top: 0.5rem; color: var(--faint-ink); font-size: 0.9rem; }
.misled .result { color: var(--alarm); font-weight: 600; }
figure > .aside { margin-bottom: 0.4rem; }
.row { --gap: 0.5rem; }

/* The room that "Saxophone" needs goes by the reader's font. */
@media (max-width: 43.75rem) {
  .slips { grid-template-columns: 1fr; gap: 0.4rem; }
  .stands { grid-template-columns: repeat(2, minmax(0, 1fr)); }
}

@media (max-width: 21rem) {
  figure { --portrait-size: 1.6rem; }
  .player { gap: 0.3rem; }
}
