.spiral { position: relative; width: 100%; max-width: 21rem; margin-inline: auto; aspect-ratio: 1; }
polyline { fill: none; stroke: var(--edge); stroke-width: 0.9; }

.hub, .stop, .ring { position: absolute; translate: -50% -50%; }

.hub { top: 45%; left: 54%; color: var(--faint-ink); font-size: 0.8rem; text-align: center; white-space: nowrap; }
.hub b { display: block; color: var(--ink); font: 500 1.55rem/1.2 var(--font-serif); }

.stop {
  display: grid;
  place-content: center;
  width: 10.6%;
  height: 10.6%;
  min-height: 0;
  padding: 0;
  border: 1px solid var(--edge);
  border-radius: 50%;
  background: var(--paper);
  font: 600 0.85rem var(--font-sans);
}

button.stop:hover { border-color: var(--ink); }
.stop[aria-pressed="true"] { background: var(--ink); color: var(--paper); }
.beyond { border-style: dashed; color: var(--faint-ink); font-weight: 400; font-size: 0.75rem; }

.ring { width: 13%; height: 13%; border: 4px solid var(--voice); border-radius: 50%; pointer-events: none; }

@media (prefers-reduced-motion: no-preference) {
  .ring { transition: left 0.3s ease-in-out, top 0.3s ease-in-out; }
}
