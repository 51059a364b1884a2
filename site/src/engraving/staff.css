.staff {
  display: block;
  width: 100%;
  overflow: visible;
  color: var(--ink);
  fill: currentColor;
  user-select: none;
}

.lines { stroke: var(--staff-line); stroke-width: 0.9; }
.bar { stroke: var(--ink); stroke-width: 1.1; }
.meter { font: 700 27px var(--font-figures); text-anchor: middle; }

.note { color: var(--voice, var(--ink)); fill: currentColor; }
.note.stray { color: var(--alarm); }
.ledger { stroke: var(--staff-line); stroke-width: 1.2; }
.stem { stroke: currentColor; stroke-width: 1.2; }
.name { font: 600 var(--name-size, 12px) var(--font-sans); text-anchor: middle; }

.halo { opacity: 0; transition: opacity 0.15s; }
.sounding .halo { opacity: 0.25; }

/* A ring marks a note that's out of range, for readers who can't go by its color. */
.stray .halo { opacity: 1; fill-opacity: 0.1; stroke: currentColor; stroke-dasharray: 2.5 2; }
.stray.sounding .halo { fill-opacity: 0.35; }

@media (prefers-reduced-motion: no-preference) {
  .glide { transition: transform 0.16s ease-out; }
}
