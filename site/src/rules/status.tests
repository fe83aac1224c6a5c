import ./books { Books }
import ./fixtures { bill_of, books_with, terms_of, today }
import ./terms { Terms }

const with_grace = bill_of(Terms { ..terms_of(100, 5), grace_days: 3 })
const refused = Bill { ..with_grace, is_refused: true }
const overdue = bill_of(terms_of(100, -9))

test status_on {
  with_grace, today + 8, today => :on_time(today + 8)
  with_grace, today + 9, today => :ask_for(today + 9)
  with_grace, none, today      => :ask_for_time
  refused, today + 8, today    => :on_time(today + 8)
  refused, today + 9, today    => :pay_late(today + 9)
  refused, none, today         => :leave_unpaid
  overdue, today, today        => :on_time(today)
  overdue, today + 1, today    => :ask_for(today + 1)
}

test "a bill whose terms run past the end reads Later until it's held, even if it was refused" {
  distant = Bill { ..bill_of(terms_of(100, 80)), is_refused: each(false, true) }
  books = books_with([distant, Bill { ..distant, verdict: :hold }])
  plan = Plan(Books { ..books, plan_ahead: :eight_weeks }, today)
  (undecided, held) = (status_of(plan, plan.slots[0]), status_of(plan, plan.slots[1]))
  expect undecided == :later and not undecided.misses_terms() and not undecided.needs_asking()
  expect held.misses_terms() and held.needs_asking() != distant.is_refused
}
