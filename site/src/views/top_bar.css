.top-bar {
  display: flex;
  flex-wrap: wrap;
  align-items: center;
  justify-content: space-between;
  gap: 0.5rem;
  padding: 0.55rem max(var(--margin), (100% - var(--page-width)) / 2 + var(--margin));
  border-bottom: 1px solid var(--border);
  background: var(--card);
}

.brand { display: flex; align-items: center; gap: 0.55rem; font-size: 1.05rem; font-weight: 700; }
.brand small { font-weight: 400; }

/* The basis is fixed, so that the bar doesn't wrap and move the page when an entry grows. */
.tools { display: flex; min-width: 0; flex: 1 1 30rem; align-items: center; justify-content: end; gap: 0.35rem; }
.tools select { width: auto; min-width: 0; text-overflow: ellipsis; }
.tools > :global(button) { flex: none; }
