.portrait {
  flex: none;
  width: var(--portrait-size, 3.25rem);
  height: var(--portrait-size, 3.25rem);
  overflow: visible;
  color: var(--voice);
  fill: none;
  stroke: currentColor;
  stroke-width: 1.4;
  stroke-linecap: round;
  stroke-linejoin: round;
}

.body { fill: color-mix(in srgb, currentColor 18%, var(--paper)); }
.key { fill: currentColor; }
