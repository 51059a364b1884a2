p.remark {
  display: grid;
  grid-template-columns: auto 1fr;
  gap: 0.5rem;
  margin-top: 0.4rem;
  padding: 0.4rem 0.7rem;
  border-radius: 0.4rem;
  background: color-mix(in srgb, currentColor 7%, var(--paper));
  font-size: 0.9rem;
  line-height: 1.4;
}

.remark :global(svg) { margin-top: 0.1rem; }
.range-warning { color: var(--alarm); }
