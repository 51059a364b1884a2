figure { --portrait-size: 2rem; }
#buying-guide figcaption { margin-top: 0; border-top: 0; }
.player { display: flex; gap: 0.7rem; align-items: center; color: var(--voice); font-weight: 600; }
#buying-guide :global(:is(table, tr, th, td)) { --row-background: var(--paper); background: var(--paper); }
