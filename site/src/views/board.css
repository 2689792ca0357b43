.board { display: grid; grid-template-columns: minmax(0, 1fr); gap: 0.75rem; scroll-margin-top: 1rem; }
.scroller { overflow-x: auto; }

.drawing {
  --gutter: 4.25rem;
  position: relative;
  display: grid;
  grid-template-columns: var(--gutter) minmax(0, 1fr);
  user-select: none;
}

.drawing > b {
  position: sticky;
  left: 0;
  z-index: 1;
  display: grid;
  align-items: center;
  background: var(--card);
  color: var(--muted-foreground);
  font-size: 0.75rem;
  font-weight: 400;
}

.drawing > .source { color: var(--foreground); font-size: 0.95rem; font-weight: 700; }

.ruler { position: relative; height: 1.4rem; overflow: hidden; }

.ruler span {
  position: absolute;
  bottom: 0;
  padding-left: 3px;
  border-left: 1px solid;
  color: var(--muted-foreground);
  font-size: 0.75rem;
}

.verdicts { position: relative; height: 1.6rem; margin-block: 4px; isolation: isolate; }

.verdict {
  z-index: var(--layer);
  display: flex;
  height: 100%;
  overflow: hidden;
  flex-wrap: wrap;
  justify-content: center;
  font-size: 0.75rem;
  line-height: 1.6rem;
  white-space: nowrap;
}

/* Words that don't fit wrap onto a second line, where they're hidden whole. */
.verdict::before { height: 100%; content: ""; }
.verdict i { position: absolute; inset: 0; cursor: crosshair; }
.verdict strong + span { margin-left: 0.4em; }
.agrees { background: color-mix(in srgb, var(--agrees) 22%, var(--card)); }
.within_tolerance { background: var(--within-tolerance); color: black; }
.unsurveyed { background: var(--gap-mark); }

/* The ends are thicker, since they're nearly all there is of a short one. */
.differs {
  background: color-mix(in srgb, var(--differs) 12%, var(--card));
  box-shadow: inset 0 0 0 1px var(--differs), inset 2px 0 var(--differs), inset -2px 0 var(--differs);
}

.differs.now { background: var(--differs); color: white; }

.drawing > .days { padding-top: 0.6rem; line-height: 1; }

.overlay { position: absolute; inset: 1.4rem 0 0 var(--gutter); overflow: clip; pointer-events: none; }

.under { display: flex; flex-wrap: wrap; align-items: center; gap: 0.5rem 1rem; }
