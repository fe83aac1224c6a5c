import ./fixtures { DrawnBooks, today }
import ./model
import ./planner { make_plan }

test "a short payroll is reported just if the model has one, in the forecast or past it" (
  drawn: DrawnBooks,
) {
  books = drawn.any_books()
  (plan, last_day) = (make_plan(books, today), model.last_day(books, today))
  pay_days = plan.slots.map(slot => {
    free_day = slot.bill.terms.due + slot.bill.terms.grace_days
    if slot.bill.verdict is none and free_day > last_day {
      some(slot.day else free_day)
    } else {
      slot.day
    }
  })

  short = books.payrolls
    .filter(payroll => payroll.amount > 0)
    .map(payroll => max(payroll.day, today))
    .map(day => (day, model.balance(books, pay_days, today, day)))
    .filter(((_, cents)) => cents < 0)
  expect short_past_the_end(plan).map(row => (row.day, row.balance.units))
    == short.filter(((day, _)) => day > last_day).min()
  expect (standing(plan) is :short_without_bills(_) | :short_by_verdicts(_))
    == short.any(((day, _)) => day <= last_day)
}
