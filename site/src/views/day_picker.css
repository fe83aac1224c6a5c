.day-picker { padding-left: var(--axis-width) }
.track { position: relative; display: flex; height: 14px; margin-block: 0.3rem }
.track i { flex: 1; box-shadow: inset -1px 0 color-mix(in oklab, var(--card) 55%, transparent) }

[data-outcome="discount"] { background: var(--success-mark) }
[data-outcome="on_time"] { background: color-mix(in oklab, var(--chart-1) 60%, var(--card)) }
[data-outcome="late"] { background: color-mix(in oklab, var(--warning-mark) 55%, var(--card)) }

/* Stripes set the unsafe days apart for those who can't tell red from green. */
.track, small [data-outcome="unsafe"] {
  background: repeating-linear-gradient(135deg, var(--destructive) 0 1.5px, var(--destructive-soft) 1.5px 5px);
}

/* The slider lies over the days, inset so that its thumb stops at the middle of each. */
input {
  --inset: calc(50% / var(--days) - 7px);
  position: absolute;
  top: -9px;
  left: var(--inset);
  width: calc(100% - 2 * var(--inset));
  max-width: none;
  height: 32px;
  margin: 0;
  background: none;
  cursor: ew-resize;
  appearance: none;
}

input::-webkit-slider-runnable-track { height: 26px; background: none }
input::-moz-range-track { background: none }

input::-webkit-slider-thumb {
  width: 14px;
  height: 26px;
  margin: 0;
  border: 2px solid var(--card);
  border-radius: 6px;
  background: var(--foreground);
  appearance: none;
}

input::-moz-range-thumb {
  width: 10px;
  height: 22px;
  border: 2px solid var(--card);
  border-radius: 6px;
  background: var(--foreground);
}

.under-track { display: flex; flex-wrap: wrap; align-items: center; gap: 0 0.8rem; min-height: 2.7rem }
.under-track p { flex: 1 1 9rem; margin: 0; font-size: 0.85rem; line-height: 1.3 }
.trial { display: grid }
small { display: flex; align-items: center; gap: 0.3rem; color: var(--muted-foreground) }
small i { width: 11px; height: 11px; border-radius: 3px }

@media (max-width: 640px) {
  .under-track p.muted { flex-basis: 100% }
  .under-track { column-gap: 0.55rem }
  .track i { box-shadow: none }
}
