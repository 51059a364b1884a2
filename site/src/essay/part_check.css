figure { --portrait-size: 2.6rem; }

/* The choices go one above the other as soon as the longest name might not fit. */
.choices { display: grid; grid-template-columns: repeat(auto-fit, minmax(min(100%, 19rem), 1fr)); gap: 0.6rem 1.5rem; }
.choice { display: flex; gap: 0.7rem; align-items: end; }
.choice label { flex: 1; min-width: 0; }
.choice select { width: 100%; color: var(--voice); font-weight: 600; }

#part-check .answer { margin-block: 1.1rem 0.7rem; color: var(--alarm); font: 600 1.3rem/1.3 var(--font-serif); }
#part-check .answer.will-do { color: var(--ink); }

dl { display: grid; grid-template-columns: auto 1fr; gap: 0.3rem 1rem; margin: 0 0 0.5rem; }
dt { color: var(--faint-ink); font: inherit; }
dd { margin: 0; }

.ruled { margin-top: 0.9rem; }

/* Another part can be octaves away, and notes that glided there would start outside the new frame. */
#part-check :global(.glide) { transition: none; }
