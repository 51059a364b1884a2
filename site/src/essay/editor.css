.song { display: flex; gap: 0.6rem; align-items: center; min-width: 0; white-space: nowrap; }
.song select { min-width: 0; }
.row { --gap: 0.4rem; }
.row > span { min-width: 3.8rem; font-weight: 600; }
.segmented button { min-width: 2.9rem; font-weight: 600; }
