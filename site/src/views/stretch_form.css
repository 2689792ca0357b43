fieldset { margin: 0; padding: 0; border: 0; }
p { margin: 0; font-size: 0.875rem; }

.ticks { display: flex; flex-wrap: wrap; gap: 0.3rem; }
.tick { gap: 0.3rem; margin: 0; padding: 0.3rem 0.45rem; border: 1px solid var(--border); border-radius: var(--radius); font-size: 0.85rem; }
.tick:has(:checked) { border-color: var(--primary); background: color-mix(in srgb, var(--primary) 10%, transparent); }
.all-day { flex: none; padding-bottom: 0.4rem; }

.overlap { display: grid; gap: 0.5rem; padding: 0.75rem; border-radius: var(--radius); background: color-mix(in srgb, var(--yellow) 20%, transparent); }

/* A long list scrolls by itself, so that Save stays close. Its lines wrap on a phone. */
.overlap ul { max-height: 7rem; margin: 0; overflow-y: auto; }
@media (width < 35rem) { .overlap ul { max-height: 12rem; } }
