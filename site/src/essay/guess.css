figure { --portrait-size: 2.2rem; }

.players { margin-bottom: 1rem; }
.players :global([role="tab"]) { flex: 1; justify-content: center; height: auto; padding-block: 0.4rem; }
.player { display: flex; gap: 0.6rem; align-items: center; color: var(--voice); font-weight: 600; }

.toolbar { margin-bottom: 0; }
.row { --gap: 0.4rem; }

/* The guess's words never decide where the toolbar wraps, so the staff stays still as they change. */
.row:has(.distance) { flex: 1 1 16rem; }
.distance { flex: 1; margin-left: 0.4rem; line-height: 1; }

.sliding { margin-top: 0.5rem; border-radius: 0.4rem; cursor: ns-resize; touch-action: none; }
.targets { fill: var(--ink); opacity: 0.2; }

.right { color: var(--voice); }
.wrong { color: var(--alarm); }
figcaption > p { min-height: 3em; align-content: center; }

/* The room that the tabs need goes by the reader's font. */
@media (max-width: 40rem) {
  .players { gap: 0; }
  .players :global([role="tab"]) { padding-inline: 0; }
  .player { flex-direction: column; gap: 0.1rem; font-size: 0.75rem; }
}
