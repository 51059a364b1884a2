.staves { --portrait-size: 1.9rem; }

/* In the score, a key stays beside its title even where there's little room. */
.staves :global(.heading p) { display: contents; text-wrap: inherit; }
.staves :global(.key-name) { flex: 1; }

@media (max-width: 900px) {
  .staves :global(.heading) { gap: 0.4rem; font-size: 0.85rem; }
  .staves :global(.heading .key-name) { font-size: 0.8rem; }
}
