.time { display: flex; flex-wrap: wrap; align-items: center; gap: 0.75rem 1.25rem; }
.now { display: flex; align-items: center; gap: 0.5rem; }
.now select, .now :global(input) { width: auto; font-weight: 600; }
.now button { flex: none; border-radius: 50%; }

.slider { --thumb: 10px; position: relative; flex: 1 1 22rem; height: 3rem; }

/* The days are inset by half a thumb, so that the thumb's middle points at the time. */
.week {
  position: absolute;
  inset: 4px calc(var(--thumb) / 2);
  display: flex;
  overflow: hidden;
  border-radius: 6px;
  box-shadow: 0 0 0 1px var(--border);
}

.week span {
  flex: 1;
  padding: 0.35rem 0 0 min(0.5rem, 0.6vw);
  background: linear-gradient(90deg, var(--night), var(--daylight) 33% 72%, var(--night));
  box-shadow: inset -1px 0 var(--card);
  font-size: 0.8rem;
}

.week .today { font-weight: 800; }
.mark { bottom: 0; height: 9px; background: var(--differs); opacity: 0.5; }

.slider input {
  position: absolute;
  inset: 0;
  width: 100%;
  height: 100%;
  margin: 0;
  background: none;
  cursor: ew-resize;
  appearance: none;
}

.slider input::-webkit-slider-runnable-track { height: 100%; background: none; }
.slider input::-moz-range-track { background: none; }

.slider input::-webkit-slider-thumb {
  width: var(--thumb);
  height: 3rem;
  margin: 0;
  border: 2px solid var(--card);
  border-radius: 5px;
  background: var(--primary-text);
  appearance: none;
}

.slider input::-moz-range-thumb {
  box-sizing: border-box;
  width: var(--thumb);
  height: 3rem;
  border: 2px solid var(--card);
  border-radius: 5px;
  background: var(--primary-text);
}
