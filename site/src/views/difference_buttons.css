.remedy {
  display: grid;
  height: auto;
  align-content: start;
  justify-content: start;
  gap: 0.15rem;
  padding: 0.6rem 0.75rem;
  text-align: left;
  white-space: normal;
}

.remedy b { display: flex; align-items: center; gap: 0.4rem; }
.remedy small { color: inherit; font-weight: 400; }
.remedy[aria-pressed="true"] { border-color: var(--sign-blue); background: var(--sign-blue); color: white; }
