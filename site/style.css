@import "stet/look";

@palette { color: #1456b8; gray: warm }

:root {
  --page-width: 84rem;
  --margin: clamp(0.6rem, 2vw, 1.5rem);
  --paper: light-dark(#f5f3ee, #141414);
  --agrees: #2f9e62;
  --within-tolerance: #7d8fa9;
  --differs: #d32f2a;
  --residents: #74b3ff;
  --shared: #5fdccb;
  --others: #dba4ff;
  --yellow: #ffd22e;
  --sign-blue: #1456b8;
  --night: light-dark(#d5dcee, #151a28);
  --daylight: light-dark(#fffaea, #3a382f);
  --hatching: repeating-linear-gradient(135deg, #88888840 0 2px, transparent 2px 8px);

  /* Faint hatching is lost in a short gap, so each end of one has bold hatching. The two ends
     fill the narrowest one, which is mark_width in views/mark.stet. */
  --bold-hatching: repeating-linear-gradient(135deg, var(--muted-foreground) 0 2px, var(--card) 2px 4px);
  --gap-mark: var(--bold-hatching) left / 3px 100% no-repeat, var(--bold-hatching) right / 3px 100% no-repeat, var(--hatching), var(--card);
}

body { background: var(--paper); }

main {
  display: grid;
  width: 100%;
  max-width: var(--page-width);
  grid-template-columns: minmax(0, 1fr);
  align-content: start;
  gap: 1.1rem;
  margin-inline: auto;
  padding: 1.1rem var(--margin) 4rem;
}

.card { background: var(--card); }

.parking-p {
  display: inline-grid;
  width: 1.6em;
  height: 1.6em;
  flex: none;
  place-items: center;
  border-radius: 0.25em;
  background: var(--sign-blue);
  color: white;
  font-weight: 800;
  line-height: 1;
}

dialog:has(form) { width: 35rem; }
.field-row { display: flex; flex-wrap: wrap; align-items: end; gap: 0.75rem; }
:where(.field-row) > label { flex: 1 1 7rem; }

.panel-heading { display: flex; flex-wrap: wrap; align-items: center; justify-content: space-between; gap: 0.5rem 1rem; }
.panel-heading p { flex: 1 1 20rem; margin: 0; color: var(--muted-foreground); }

.card-grid { display: grid; grid-template-columns: repeat(auto-fill, minmax(min(100%, 28rem), 1fr)); gap: 1rem; }
.card-grid > * { align-content: start; }
.card-grid:empty { display: none; }

.figures { display: flex; flex-wrap: wrap; gap: 0.5rem 1.6rem; margin: 0; }
.figures > div { display: block; }
.figures dt { color: var(--muted-foreground); font-size: 0.8rem; }
.figures dd { margin: 0; font-size: 1.5rem; font-weight: 700; line-height: 1.25; }
.figures .after { color: var(--primary-text); }

[role="tablist"] { flex-wrap: wrap; row-gap: 0; }

/* A printout is the street's name and figures, and the tab that's open. */
@media print {
  body { background: white; }
  main { display: block; }
  main > * { margin-bottom: 1rem; }
  .screen-only, [role="tablist"] { display: none !important; }
}
