.roll { display: block; width: 100%; overflow: visible; }
.roll text { fill: var(--faint-ink); font: 11px var(--font-sans); text-anchor: end; }

.row-of-keys { fill: color-mix(in srgb, var(--ink) 2%, var(--paper)); }
.row-of-keys.black { fill: color-mix(in srgb, var(--ink) 6%, var(--paper)); }
.now { fill: var(--ink); opacity: 0.1; }
.target { fill: none; stroke: var(--faint-ink); stroke-width: 0.8; }
.tone { fill: var(--voice); }

@media (prefers-reduced-motion: no-preference) {
  .tone { transition: transform 0.35s ease-in-out; }
}
