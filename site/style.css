@import "stet/look";

@palette { color: #8a3324; gray: warm; buttons: ink }

:root {
  --font-serif: "Iowan Old Style", "Palatino Linotype", Palatino, Charter, Georgia, "Liberation Serif", serif;
  --font-heading: var(--font-serif);
  --font-figures: "Times New Roman", "Liberation Serif", serif;

  --background: light-dark(#f5efe3, #191613);
  --paper: light-dark(#fffdf8, #25211d);
  --edge: light-dark(#e0d6c3, #413a32);
  --ink: light-dark(#251f19, #f0e9dc);
  --faint-ink: light-dark(#6a5f52, #b3a898);
  --staff-line: light-dark(#8d8273, #8a8072);
  --alarm: light-dark(#c2231c, #ff8a7e);
}

/* Each instrument has one color throughout. None of them is red, which is kept for trouble. */
.voice-flute { --voice: light-dark(#146e9c, #6cc1ee); }
.voice-clarinet { --voice: light-dark(#7045b5, #c0a2f5); }
.voice-horn { --voice: light-dark(#976000, #edb84f); }
.voice-saxophone { --voice: light-dark(#16754f, #62d0a0); }

body { color: var(--ink); }
