.weekdays, .days { --inset: 0.4rem; display: grid; grid-template-columns: repeat(7, minmax(0, 1fr)) }
.weekdays small { padding: 0 calc(var(--inset) + 0.1rem) 0.25rem; color: var(--muted-foreground) }
.days { margin: 0; padding: 0; border: solid var(--border); border-width: 1px 0 0 1px; list-style: none }

.day {
  display: flex;
  flex-direction: column;
  gap: 0.25rem;
  min-height: 4.8rem;
  margin: 0;
  padding: 0.35rem var(--inset);
  border: solid var(--border);
  border-width: 0 1px 1px 0;
  font-size: 0.8rem;
  break-inside: avoid;
}

.day header { display: flex; flex-wrap: wrap; align-items: baseline; justify-content: space-between; gap: 0 0.4rem }
.day header b { font-weight: 600 }
.day[aria-current] { box-shadow: inset 0 0 0 2px var(--ring) }
.day.past, .day.later { background: var(--muted) }
.quiet header { color: var(--muted-foreground) }
.quiet header b { font-weight: 400 }
.weekday { display: none }

.event {
  display: grid;
  grid-template-columns: minmax(0, 1fr);
  gap: 0;
  margin: 0;
  padding: 0.2rem var(--inset);
  border: 1px solid transparent;
  border-radius: 6px;
  font-size: inherit;
  line-height: 1.25;
  text-align: start;
  overflow-wrap: anywhere;
}

/* A sum shrinks until "−$999,999.99" fits on one line, which takes 7.9em in a wide, bold font. */
.day, .event { container-type: inline-size }
.balance { font-size: min(0.75rem, 100cqi / 7.9); overflow-wrap: anywhere }
.event b { font-size: min(1em, 100cqi / 7.9); font-weight: 600 }

.event[data-flow="receipt"] { background: var(--success-soft); color: var(--success) }
.event[data-flow="payroll"] { background: var(--secondary) }
.event[data-flow="bill"] { border-color: var(--ring); background: var(--primary); color: var(--primary-foreground) }
.event.tentative[data-flow] { border-style: dashed; background: none; color: var(--primary-text) }

/* On paper or a tablet, the sums need the room. A balance goes under its date, away from the next. */
@media print, (760px < width <= 1040px) {
  .weekdays, .days { --inset: 0.15rem }
  .day header { display: grid; padding-inline: var(--inset) }
}

/* A narrow screen gets a list of the days on which something happens. */
@media screen and (max-width: 760px) {
  .weekdays, .day.quiet { display: none }
  .days { grid-template-columns: minmax(0, 1fr); border: 0 }
  .day { min-height: 0; padding: 0.6rem 0; border-width: 1px 0 0; font-size: 0.92rem }
  .day[aria-current] { box-shadow: none }
  .weekday { display: inline }
  .balance { font-size: inherit }
  .event { grid-template-columns: 1fr auto; align-items: start; gap: 0.5rem; padding: 0.45rem 0.6rem }
}

@media print {
  .panel { padding-inline: 0; border: 0; background: none }
  .event { print-color-adjust: exact }
  .panel > header button, .coming-week button { display: none }
}
