.chart {
  display: flex;
  flex: 1;
  flex-direction: column;
  padding: 1.3rem 0 0 var(--axis-width);
  font-size: 0.75rem;
}

.plot { position: relative; flex: 1; min-height: 13rem; cursor: crosshair; container-type: inline-size }
.plot > *, .dates > * { position: absolute; white-space: nowrap; pointer-events: none }
small { color: var(--muted-foreground); font-size: inherit }

svg { inset: 0; width: 100%; height: 100%; overflow: visible }
path { fill: none; stroke-linejoin: round; vector-effect: non-scaling-stroke }
.area { fill: var(--chart-1); fill-opacity: 0.11 }
.line { stroke: var(--chart-1); stroke-width: 2.25 }
.planned-line { stroke: var(--input); stroke-width: 1.25; stroke-dasharray: 4 3 }
.short-area { fill: var(--destructive); fill-opacity: 0.3 }
.short-line { stroke: var(--destructive); stroke-width: 2.5 }

.gridline, .cushion { inset-inline: 0; border-top: 1px solid color-mix(in oklab, var(--border) 60%, transparent) }
.gridline.zero { border-color: var(--input) }
.gridline small { position: absolute; right: 100%; padding-right: 0.4rem; translate: 0 -50% }
.cushion { border-top: 1.5px dotted var(--warning-mark) }

.payroll { --mark: var(--success-mark); inset-block: 0; border-left: 1px dashed var(--mark) }
.payroll.short { --mark: var(--destructive) }

/* A year goes on a second line, so that it makes the label no wider. On a narrow chart, the text
   shrinks to keep the label within the 16% that chart_scale.stet allows it. */
.payroll small {
  position: absolute;
  bottom: 100%;
  width: 3.9em;
  padding-bottom: 0.2em;
  color: var(--success);
  font-size: min(1em, 16cqw / 3.9);
  font-weight: 600;
  line-height: 1;
  text-align: center;
  white-space: normal;
  translate: -50%;
}

.payroll.short small { color: var(--destructive) }

.payroll i {
  position: absolute;
  width: 12px;
  height: 12px;
  border: 2px solid var(--card);
  border-radius: 50%;
  background: var(--mark);
  translate: -55% -50%;
}

.payroll.crowded:not(.short) { border-color: transparent }
.payroll.crowded i { width: 8px; height: 8px; border-width: 1px }

.pay-day { inset-block: 0; border-left: 1.5px solid var(--foreground) }

.pay-day b {
  position: absolute;
  padding: 0 0.4rem;
  border-radius: 0 4px 4px 0;
  background: var(--foreground);
  color: var(--background);
  font-weight: 600;
}

.pay-day[data-side="left"] b { right: 0; border-radius: 4px 0 0 4px }

.low-point {
  margin: 0.35rem 0 0 0.3rem;
  padding: 0 0.3rem;
  border-radius: 4px;
  background: color-mix(in oklab, var(--card) 88%, transparent);
  font-weight: 600;
}

.low-point.short { color: var(--destructive) }
.low-point[data-side="left"] { translate: -100% }

.readout { inset-block: 0; border-left: 1px solid var(--input) }

.readout dl {
  position: absolute;
  top: 1.5rem;
  display: grid;
  grid-template-columns: auto auto;
  gap: 0 1rem;
  margin: 0 0.4rem;
  padding: 0.4rem 0.6rem;
  border: 1px solid var(--border);
  border-radius: 8px;
  background: var(--popover);
  box-shadow: 0 4px 14px rgb(0 0 0 / 0.12);
}

.readout[data-side="left"] dl { right: 0 }
.readout dd { margin: 0; text-align: end }

.dates { position: relative; height: 1.4rem; color: var(--muted-foreground) }
.dates > * { padding: 0.2rem 0 0 0.25rem; border-left: 1px solid var(--border) }

@media (max-width: 640px) {
  .dates > :nth-child(even) { display: none }
}
