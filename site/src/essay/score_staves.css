.staves { --portrait-size: 1.9rem; }

.line + .line { margin-top: 0.6rem; padding-top: 0.6rem; border-top: 1px solid var(--edge); }
.heading { display: flex; gap: 0.6rem; align-items: center; }
.heading b { color: var(--voice); }
.key-name { flex: 1; color: var(--faint-ink); font-size: 0.9rem; }

@media (max-width: 900px) {
  .heading { gap: 0.4rem; font-size: 0.85rem; }
  .key-name { font-size: 0.8rem; }
}
