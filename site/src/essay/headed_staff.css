.heading { display: flex; gap: 0.6rem; align-items: center; justify-content: space-between; }
p { display: flex; flex-wrap: wrap; gap: 0 0.6rem; align-items: baseline; }
b { color: var(--voice); }
.key-name { color: var(--faint-ink); font-size: 0.9rem; }
