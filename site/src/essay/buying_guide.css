figure { --portrait-size: 2rem; }
#buying-guide figcaption { margin-top: 0; border-top: 0; }
.player { display: flex; gap: 0.7rem; align-items: center; color: var(--voice); font-weight: 600; }
#buying-guide :global(:is(table, tr, th, td)) { --row-background: var(--paper); background: var(--paper); }
#buying-guide :global(:is(th, td:nth-child(-n + 2))) { white-space: normal; }

/* Twelve cards would be too long, so on a phone a row has its name and then one line of facts. The
   headings stick to the top of the window. */
@media (max-width: 40rem) {
  figure { --portrait-size: 1.6rem; }
  #buying-guide :global(.facts) { overflow: visible; }
  #buying-guide :global(:is(table, thead, tbody)) { display: block; }
  #buying-guide :global(thead) { position: sticky; top: 0; z-index: 1; }

  #buying-guide :global(tr) {
    display: grid;
    grid-template-columns: 32fr 20fr 24fr 24fr;
    gap: 0.1rem 0.5rem;
    height: auto;
    padding-block: 0.4rem;
    border-bottom: 1px solid color-mix(in srgb, var(--staff-line) 35%, var(--paper));
  }

  #buying-guide :global(:is(th, td)) { height: auto; padding: 0; border: 0; box-shadow: none; font-size: 0.8rem; white-space: normal; }
  #buying-guide :global(tr > :first-child) { grid-column: 1 / -1; }
  .player { font-size: 0.9rem; }
}
