.controls { position: sticky; top: 1rem; display: grid; grid-template-columns: minmax(0, 1fr); gap: 0.8rem; }
.controls .aside { text-align: center; font-size: 0.8rem; }
.controls .segmented, .pair { display: grid; grid-template-columns: repeat(2, minmax(0, 1fr)); width: 100%; }
.pair { gap: 0.5rem; }

/* A label has just half of the column, so it gets little padding, and a second line if it needs one. */
.controls :is(.pair, .segmented) :global(button) { padding-inline: 0.25rem; line-height: 1.2; white-space: normal; }

@media (max-width: 900px) {
  .controls { position: static; width: min(100%, 22rem); margin-inline: auto; }
}
