figure {
  --portrait-size: 1.9rem;
  display: grid;
  grid-template-columns: 19rem minmax(0, 1fr);
  gap: 2rem;
  align-items: start;
}

.controls { position: sticky; top: 1rem; display: grid; grid-template-columns: minmax(0, 1fr); gap: 0.8rem; }
.controls .aside { text-align: center; font-size: 0.8rem; }
.controls .segmented, .pair { display: grid; grid-template-columns: repeat(2, minmax(0, 1fr)); width: 100%; }
.pair { gap: 0.5rem; }

/* A label has just half of the column, so it gets little padding, and a second line if it needs one. */
.controls :is(.pair, .segmented) :global(button) { padding-inline: 0.25rem; line-height: 1.2; white-space: normal; }

.line + .line { margin-top: 0.6rem; padding-top: 0.6rem; border-top: 1px solid var(--edge); }
.heading { display: flex; gap: 0.6rem; align-items: center; }
.heading b { color: var(--voice); }
.key-name { flex: 1; color: var(--faint-ink); font-size: 0.9rem; }

/* The score needs more room than the other figures, so it spreads past the chapter's edges. */
@media (min-width: 75rem) {
  #score { margin-inline: -6.5rem; }
}

@media (max-width: 900px) {
  figure { grid-template-columns: minmax(0, 1fr); gap: 1.25rem; }
  .controls { position: static; width: min(100%, 22rem); margin-inline: auto; }
  .heading { gap: 0.4rem; font-size: 0.85rem; }
  .key-name { font-size: 0.8rem; }
}
