figure {
  display: grid;
  grid-template-columns: 19rem minmax(0, 1fr);
  gap: 2rem;
  align-items: start;
}

/* The score needs more room than the other figures, so it spreads past the chapter's edges. */
@media (min-width: 75rem) {
  #score { margin-inline: -6.5rem; }
}

@media (max-width: 900px) {
  figure { grid-template-columns: minmax(0, 1fr); gap: 1.25rem; }
}
