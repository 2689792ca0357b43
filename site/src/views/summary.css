.summary { display: flex; flex-wrap: wrap; align-items: center; gap: 0.9rem 3rem; }

.nameplate {
  display: block;
  margin-right: auto;
  padding: 0.55rem 1.4rem;
  border-radius: 8px;
  outline: 2px solid #151515;
  outline-offset: -5px;
  background: white;
  box-shadow: 0 1px 4px #0004;
  text-transform: uppercase;
  overflow-wrap: anywhere;
}

.nameplate h1 { margin: 0; color: #151515; font-size: 1.55rem; font-weight: 800; letter-spacing: 0.03em; line-height: 1.2; }
.nameplate p { margin: 0; color: #c8102e; font-size: 0.8rem; font-weight: 800; letter-spacing: 0.08em; }

.lengths dt::before { display: inline-block; width: 0.7em; height: 0.7em; margin-right: 0.4em; border-radius: 2px; content: ""; }
.agrees dt::before { background: var(--agrees); }
.within_tolerance dt::before { background: var(--within-tolerance); }
.differs dt::before { background: var(--differs); }
.unsurveyed dt::before { background: var(--hatching); box-shadow: inset 0 0 0 1px #888; }
.totals { flex-wrap: nowrap; }

/* On a phone, three lengths fit in a row, but four would wrap as three and one. */
@media (width < 30rem) {
  .lengths:has(.within_tolerance) { display: grid; width: 100%; grid-template-columns: 1fr 1fr; }
}
