.weekdays, .days { display: grid; grid-template-columns: repeat(7, minmax(0, 1fr)) }
.weekdays small { padding: 0 0.5rem 0.25rem; color: var(--muted-foreground) }
.days { margin: 0; padding: 0; border: solid var(--border); border-width: 1px 0 0 1px; list-style: none }

.day {
  display: flex;
  flex-direction: column;
  gap: 0.25rem;
  min-height: 4.8rem;
  margin: 0;
  padding: 0.35rem 0.4rem;
  border: solid var(--border);
  border-width: 0 1px 1px 0;
  font-size: 0.8rem;
  break-inside: avoid;
}

.day header { display: flex; flex-wrap: wrap; align-items: baseline; justify-content: space-between; gap: 0 0.4rem }
.day header b { font-weight: 600 }
.day[aria-current] { box-shadow: inset 0 0 0 2px var(--ring) }
.day.past, .day.later { background: var(--muted) }
.quiet header { color: var(--muted-foreground) }
.quiet header b { font-weight: 400 }
.balance { font-size: 0.75rem }
.weekday { display: none }

.event {
  display: grid;
  grid-template-columns: minmax(0, 1fr);
  gap: 0;
  margin: 0;
  padding: 0.2rem 0.4rem;
  border: 1px solid transparent;
  border-radius: 6px;
  font-size: inherit;
  line-height: 1.25;
  text-align: start;
  overflow-wrap: anywhere;
}

.event b { font-weight: 600 }
.event[data-flow="receipt"] { background: var(--success-soft); color: var(--success) }
.event[data-flow="payroll"] { background: var(--secondary) }
.event[data-flow="bill"] { border-color: var(--ring); background: var(--primary); color: var(--primary-foreground) }
.event.tentative[data-flow] { border-style: dashed; background: none; color: var(--primary-text) }

/* A narrow screen gets a list of the days on which something happens. */
@media screen and (max-width: 760px) {
  .weekdays, .day.quiet { display: none }
  .days { grid-template-columns: minmax(0, 1fr); border: 0 }
  .day { min-height: 0; padding: 0.6rem 0; border-width: 1px 0 0; font-size: 0.92rem }
  .day[aria-current] { box-shadow: none }
  .weekday { display: inline }
  .balance { font-size: inherit }
  .event { grid-template-columns: 1fr auto; gap: 0.5rem; padding: 0.45rem 0.6rem }
}

@media print {
  .event { print-color-adjust: exact }
  .panel > header button, .coming-week button { display: none }
}
