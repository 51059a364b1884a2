figure { --portrait-size: 2.6rem; }

/* On a small phone, each request takes two lines. */
.segmented { max-width: 100%; }
.segmented button { flex: auto; line-height: 1.2; white-space: normal; }

.legend { display: flex; gap: 0.4rem; align-items: center; color: var(--faint-ink); font-size: 0.9rem; }
.dot { width: 0.9rem; height: 0.9rem; border: 2px solid currentColor; border-radius: 50%; }
.dot.filled { margin-left: 0.7rem; background: currentColor; }

.lane {
  display: grid;
  grid-template-columns: 9.5rem minmax(0, 1fr) 13.5rem;
  gap: 0;
  align-items: center;
  width: 100%;
  padding: 0;
  border: 0;
}

button.lane:hover, .lane.lit { background: color-mix(in srgb, var(--voice) 8%, var(--paper)); }
.lane > svg { display: block; grid-column: 2; width: 100%; overflow: visible; }

.player { display: flex; gap: 0.7rem; align-items: center; padding-left: 0.4rem; color: var(--voice); font-weight: 600; }
.distance { padding-left: 1rem; font-size: 0.9rem; text-align: left; }
.distance small { display: block; color: var(--faint-ink); }

text { font: 700 14px var(--font-sans); text-anchor: middle; }
.guide { stroke: var(--edge); }
.arrow { fill: none; stroke: var(--voice); stroke-width: 2; stroke-linecap: round; }
circle { stroke: var(--voice); stroke-width: 2; }
.read circle, .heard text { fill: var(--paper); }
.read text, .heard circle { fill: var(--voice); }

/* A piano is black and white in the dark too. */
.keyboard text { fill: #4d443a; font-weight: 500; }
.keyboard rect { stroke: #6f6558; transition: fill 0.3s; }
.white { fill: #fffdf8; }
.black { fill: #2b251f; }
.white.pressed { fill: #f0c9a5; }
.black.pressed { fill: #d99a62; }

@media (prefers-reduced-motion: no-preference) {
  .slide { transition: transform 0.4s ease-in-out; }
}

@media (max-width: 800px) {
  figure { --portrait-size: 2rem; }
  .lane { grid-template-columns: 4.4rem minmax(0, 1fr); }
  .player { flex-direction: column; gap: 0; padding: 0.2rem 0; font-size: 0.72rem; }
  .distance { grid-column: 2; padding: 0 0 0.4rem; font-size: 0.8rem; }
  .distance small { display: inline; margin-left: 0.5rem; }
  .guide { stroke-opacity: 0.6; }
  text { font-size: 18px; }
  circle { r: 17px; }
}
