figure { --player-width: 5.75rem; --inset: 0.75rem; }

.staves { position: relative; }

.line {
  display: grid;
  grid-template-columns: var(--player-width) 1fr;
  gap: 0;
  align-items: center;
  width: 100%;
  padding: 0;
  border: 0;
}

.player {
  display: grid;
  justify-items: center;
  gap: 0.2rem;
  padding-right: 0.5rem;
  color: var(--voice, var(--ink));
  font: 600 0.85rem var(--font-sans);
}

.music { display: block; padding: 0.15rem var(--inset); }
.blank { opacity: 0.45; }
button:hover .blank { opacity: 0.8; }

.melody-card {
  position: absolute;
  inset-inline: var(--player-width) 0;
  height: 25%;
  padding: 0.15rem var(--inset);
  border-radius: 0.5rem;
  background: color-mix(in srgb, var(--voice) 6%, var(--paper));
  box-shadow: 0 0 0 1.5px var(--voice), 0 4px 14px rgb(0 0 0 / 0.16);
  cursor: grab;
  touch-action: none;
  user-select: none;
}

.melody-card.held {
  box-shadow: 0 0 0 1.5px var(--voice), 0 14px 30px rgb(0 0 0 / 0.26);
  cursor: grabbing;
}

.tag {
  position: absolute;
  left: 0.6rem;
  bottom: -0.6rem;
  display: flex;
  gap: 0.2rem;
  align-items: center;
  padding: 0.15rem 0.7rem 0.15rem 0.5rem;
  border-radius: 1rem;
  background: var(--voice);
  color: var(--paper);
  font: 600 0.8rem/1.4 var(--font-sans);
}

.heard { margin-top: 0.9rem; }
.heard svg { display: block; width: 100%; }
.heard circle { fill: color-mix(in srgb, var(--ink) 9%, var(--paper)); transition: fill 0.15s; }
.heard text { fill: var(--ink); font: 700 14px var(--font-sans); text-anchor: middle; }
.lit circle { fill: var(--ink); }
.lit text { fill: var(--paper); }

@media (prefers-reduced-motion: no-preference) {
  .melody-card:not(.held) { transition: top 0.2s ease-out; }
  .beckoning { animation: beckon 1.4s ease-in-out 6; }
}

@keyframes beckon {
  50% { translate: 0 0.4rem; }
}

@media (max-width: 640px) {
  figure { --player-width: 4.4rem; --inset: 0.4rem; --portrait-size: 2.5rem; }
  .player { font-size: 0.72rem; }
  .tag { left: 0.2rem; padding: 0.1rem 0.5rem 0.1rem 0.3rem; font-size: 0.68rem; }
}
