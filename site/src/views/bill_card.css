.bill-card { display: flex; flex-direction: column; gap: 0.7rem }
header { display: flex; align-items: baseline; justify-content: space-between; gap: 1rem }
h3 { margin: 0; font-size: 1.35rem; line-height: 1.2; overflow-wrap: anywhere }
p { margin: 0; overflow-wrap: anywhere }
.amount { font-size: 1.35rem; font-weight: 600 }
.terms { display: flex; flex-wrap: wrap; gap: 0.3rem; margin: 0; padding: 0; list-style: none }
.terms li { margin: 0 }
footer { display: flex; flex-wrap: wrap; gap: 0.25rem; margin-top: auto }
.pager { display: flex; align-items: center; gap: 0.2rem; margin-inline-start: auto }

.choices { display: grid; gap: 0.35rem }

.captions {
  display: flex;
  justify-content: space-between;
  color: var(--muted-foreground);
  font-size: 0.78rem;
}

.choice, .later-day {
  display: grid;
  grid-template: "key title lowest" "key when outcome" / auto 1fr auto;
  align-items: center;
  gap: 0 0.65rem;
  padding: 0.45rem 0.7rem;
  border: 1px solid var(--border);
  border-radius: var(--radius);
  line-height: 1.35;
  text-align: start;
  transition: background-color 120ms, border-color 120ms;
}

.choice:hover { background: var(--muted); border-color: var(--input) }
.later-day { column-gap: 0; border-style: dashed; color: var(--muted-foreground) }
.planned:is(.choice, .later-day) { background: var(--selected); border-color: var(--ring) }
.choices b { font-weight: 600 }
kbd { grid-area: key }
.title { grid-area: title; display: flex; flex-wrap: wrap; align-items: center; gap: 0 0.4rem }
.title .badge { background: var(--primary); color: var(--primary-foreground) }
.when { grid-area: when; color: var(--muted-foreground) }
.lowest { grid-area: lowest; text-align: end }

.outcome {
  grid-area: outcome;
  display: flex;
  align-items: center;
  justify-content: end;
  gap: 0.25rem;
  color: var(--success);
}

.risky .lowest, .risky .outcome { color: var(--destructive) }

@media (max-width: 640px) {
  kbd { display: none }
  .choice, .later-day { grid-template: "title lowest" "when when" "outcome outcome" / 1fr auto }
  .outcome { justify-content: start }
}
