import ./books { Bill, Payroll }
import ./fixtures { DrawnBooks, bill_of, books_with, terms_of, today, with_discount }
import ./model
import ./terms { Terms }
import ./wide_books { tight_books }

test "a payroll is protected to the cent, however far ahead it is" {
  var books = books_with([bill_of(terms_of(200, 5)), bill_of(terms_of(0.01, 6))])
  books.payrolls.push(Payroll { id: 99, day: today + each(56, 120, 366), amount: 600 })
  expect make_plan(books, today).slots.map(slot => slot.day) == [today + 4, none]
}

test "the cushion is kept" {
  books = Books { ..books_with([bill_of(terms_of(250, 5))]), cushion: 50.01 }
  expect make_plan(books, today).slots[0].day == today + 20
}

test "every balance is the model's, in which a recommendation leaves no payroll short" (
  drawn: DrawnBooks,
) {
  books = drawn.books()
  plan = make_plan(books, today)
  pay_days = plan.slots.map(slot => slot.day)
  for offset, row in plan.forecast.rows {
    expect row.balance.units == model.balance(books, pay_days, today, today + offset)
  }

  // Nothing moves after the forecast ends.
  expect plan.forecast.rows.last()?.balance.units
    == model.balance(books, pay_days, today, today + 9999)
  if plan.slots.any(slot => slot.is_recommended()) {
    for payroll in books.payrolls {
      expect model.balance(books, pay_days, today, max(payroll.day, today)) >= 0
    }
  }
}

test "a recommended date leaves the cushion from that day on" (drawn: DrawnBooks) {
  plan = make_plan(drawn.any_books(), today)
  for slot in plan.slots {
    if slot.is_recommended() and slot.day is some(day) {
      expect plan.forecast.risk(plan.books.cushion, day) is none
    }
  }
}

// A discount that's been taken frees cash for good, which may rightly let a more pressing bill in.
test "without discounts, taking a recommendation doesn't move the others" (drawn: DrawnBooks) {
  var plain = drawn.any_books()
  for edit bill in plain.bills { bill.terms.discount = none }
  plan = make_plan(plain, today)
  for index, slot in plan.slots {
    if slot.is_recommended() and slot.day is some(day) {
      var books = copy plan.books
      books.bills[index].verdict = :pay_on(day)
      expect make_plan(books, today).slots.map(other => other.day)
        == plan.slots.map(other => other.day)
    }
  }
}

// Eight weeks end on day 55, which is a Sunday.
fn days_in_eight_weeks(bills: [Bill]) -> List<Int?> {
  plan = make_plan(Books { ..books_with(bills), plan_ahead: :eight_weeks }, today)
  plan.slots.map(slot => slot.day.map(day => day - today))
}

fn with_long_grace(terms: Terms) -> Terms { Terms { ..terms, grace_days: 90 } }

test "a distant bill is suggested for its discount's last day or its due date, or not at all" {
  bills = [
    terms_of(10, 55),
    terms_of(10, 56),
    with_discount(terms_of(10, 80), 2, 55),
    with_discount(terms_of(10, 80), 2, 56),
    with_long_grace(terms_of(10, 5)),
    with_long_grace(terms_of(10, -1)),
    with_long_grace(terms_of(400, 5)),
    with_long_grace(with_discount(terms_of(400, 25), 2, 5)),
  ]
  expect days_in_eight_weeks(bills.map(bill_of)) == [53, none, 53, none, 4, none, none, 25]
}

test "a distant bill doesn't make another late, even if it's critical" {
  distant = each(with_discount(terms_of(200, 80), 5, 2), with_long_grace(terms_of(200, 2)))
  critical = Bill { ..bill_of(distant), is_critical: true }
  expect days_in_eight_weeks([critical, bill_of(terms_of(200, 5))]) == [none, 4]
}

test "a distant bill's discount is caught if another bill can use its grace, or has a worse rate" {
  distant = bill_of(with_discount(terms_of(200, 80), 5, 2))
  (near, day) = each(
    (Terms { ..terms_of(200, 5), grace_days: 18 }, 23),
    (with_discount(terms_of(200, 25), 1, 2), 25),
  )
  expect days_in_eight_weeks([distant, bill_of(near)]) == [2, day]
}

test "a distant bill's discount doesn't take the cash that another discount frees for a near bill" {
  critical = Bill { ..bill_of(with_discount(terms_of(700, 25), 2, 22)), is_critical: true }
  distant = bill_of(with_discount(terms_of(50, 80), 5, 22))
  expect days_in_eight_weeks([critical, distant, bill_of(terms_of(110, 25))]) == [22, none, 25]
}

test "with weeks, the end and the balances are the model's, and the next payroll is protected" (
  drawn: DrawnBooks,
) {
  books = drawn.books_in_weeks()
  plan = make_plan(books, today)
  (pay_days, last_day) = (plan.slots.map(slot => slot.day), model.last_day(books, today))
  expect plan.forecast.last_day() == last_day
  for row in plan.forecast.rows {
    expect row.balance.units == model.balance(books, pay_days, today, row.day)
  }

  paydays = books.payrolls.map(payroll => max(payroll.day, today))
  for slot in plan.slots {
    if slot.is_recommended() and slot.day is some(day) {
      expect (paydays.filter(payday => payday >= day).min() else day) <= last_day
      expect paydays.all(
        payday => payday > last_day or model.balance(books, pay_days, today, payday) >= 0
      )
    }
  }
}

test "no bill is late, or later than it would be, because of a distant bill's suggestion" (
  drawn: DrawnBooks,
) {
  expect_none_late_for_distant_bills(drawn.books_in_weeks())
}

test "no bill is late because of a distant bill's suggestion, even when cash is tight" (seed: u32) {
  set_time_limit(120s)
  for books in tight_books(seed, today) { expect_none_late_for_distant_bills(books) }
}

fn expect_none_late_for_distant_bills(take books: Books) {
  plan = make_plan(books, today)
  for edit bill in books.bills {
    if bill.verdict is none and is_distant(bill, plan.forecast) { bill.verdict = :hold }
  }

  for index, slot in make_plan(books, today).slots {
    day = slot.day else continue
    expect plan.slots[index].day is some(planned)
      and planned <= max(day, slot.bill.last_free_day(today))
  }
}
