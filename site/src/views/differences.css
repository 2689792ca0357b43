.difference { display: flex; flex-direction: column; gap: 0.9rem; }

header { display: flex; flex-wrap: wrap; align-items: center; gap: 0.25rem 0.6rem; margin: 0; }
header :global(button) { margin-left: auto; }
@media (width < 30rem) { .extent { order: 1; width: 100%; } }
h2 { margin: 0; font-size: 1.15rem; }

.numeral {
  display: grid;
  min-width: 1.7rem;
  height: 1.7rem;
  place-items: center;
  border-radius: 1rem;
  background: var(--differs);
  color: white;
  font-weight: 700;
}

.numeral.decided { background: var(--sign-blue); }

.evidence, .remedies { display: grid; grid-template-columns: repeat(2, minmax(0, 1fr)); gap: 0.6rem; }

.mismatches { display: grid; flex: 1; align-content: start; gap: 0.5rem; margin: 0; padding: 0; font-size: 0.875rem; }
.mismatches li { display: grid; margin: 0; }
.mismatches b { font-weight: 600; }
.mismatches span { color: var(--muted-foreground); }

.gap {
  display: flex;
  flex-wrap: wrap;
  align-items: center;
  justify-content: space-between;
  gap: 0.5rem;
  padding: 0.75rem 1rem 0.75rem 3.5rem;
  border: 1px solid var(--border);
  border-radius: var(--radius);
  background: var(--hatching) left / 2.5rem 100% no-repeat, var(--card);
}
