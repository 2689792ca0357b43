.spot-check { display: flex; flex: 1 1 30rem; flex-wrap: wrap; align-items: center; gap: 0.5rem 0.75rem; }
.input { width: 6rem; }
.answer { flex: 1 1 20rem; margin: 0; }
.badge.quiet { background: color-mix(in srgb, var(--within-tolerance) 25%, var(--card)); }
