button :global(svg) { fill: currentColor; scale: 0.85; }
