.week-map { position: relative; height: 140px; margin-top: 0.6rem; overflow: hidden; isolation: isolate; cursor: crosshair; }

.column { height: 100%; }

.agrees, .within_tolerance, .differs {
  background:
    linear-gradient(var(--card) 1px, transparent 0) 0 0 / 100% calc(100% / 7),
    color-mix(in srgb, var(--agrees) 15%, var(--card));
}

.unsurveyed, .mismatch, .tolerated { z-index: var(--layer); }
.unsurveyed { background: var(--gap-mark); }

/* The week runs downward, so this turns an Enlarged box that way. */
.mismatch, .tolerated { width: 100%; writing-mode: vertical-lr; }
.mismatch { background: var(--differs); }
.tolerated { background: var(--within-tolerance); }
