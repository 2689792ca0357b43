.week-map { position: relative; height: 140px; margin-top: 0.6rem; overflow: hidden; isolation: isolate; cursor: crosshair; }

.column { height: 100%; }

.agrees, .within_tolerance, .differs {
  background:
    linear-gradient(var(--card) 1px, transparent 0) 0 0 / 100% calc(100% / 7),
    color-mix(in srgb, var(--agrees) 15%, var(--card));
}

.unsurveyed, .clash, .tolerated { z-index: var(--layer); }
.unsurveyed { background: var(--gap-mark); }
.clash, .tolerated { position: absolute; width: 100%; }
.clash { background: var(--differs); }
.tolerated { background: var(--within-tolerance); }

/* The time line is two rails, with room for the thinnest band between them. Each is too thin to cover one. */
.time-line {
  position: absolute;
  z-index: 5;
  width: 100%;
  height: 10px;
  margin-top: -5px;
  border-block: 2px solid var(--primary-text);
  pointer-events: none;
}
