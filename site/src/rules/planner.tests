import ./books { Payroll }
import ./fixtures { DrawnBooks, bill_of, books_with, terms_of, today }
import ./model

test "a payroll is protected to the cent, however far ahead it is" {
  var books = books_with([bill_of(terms_of(200, 5)), bill_of(terms_of(0.01, 6))])
  books.payrolls.push(Payroll { id: 99, day: today + each(56, 120, 366), amount: 600 })
  expect make_plan(books, today).slots.map(slot => slot.day) == [today + 4, none]
}

test "the cushion is kept" {
  books = Books { ..books_with([bill_of(terms_of(250, 5))]), cushion: 50.01 }
  expect make_plan(books, today).slots[0].day == today + 20
}

test "every balance is the model's, in which a recommendation leaves no payroll short" (
  drawn: DrawnBooks,
) {
  books = drawn.books()
  plan = make_plan(books, today)
  pay_days = plan.slots.map(slot => slot.day)
  for offset, row in plan.forecast.rows {
    expect row.balance.units == model.balance(books, pay_days, today, today + offset)
  }

  // Nothing moves after the forecast ends.
  expect plan.forecast.rows.last()?.balance.units
    == model.balance(books, pay_days, today, today + 9999)
  if plan.slots.any(slot => slot.is_recommended()) {
    for payroll in books.payrolls {
      expect model.balance(books, pay_days, today, max(payroll.day, today)) >= 0
    }
  }
}

test "a recommended date leaves the cushion from that day on" (drawn: DrawnBooks) {
  plan = make_plan(drawn.any_books(), today)
  for slot in plan.slots {
    if slot.is_recommended() and slot.day is some(day) {
      expect plan.forecast.risk(plan.books.cushion, day) is none
    }
  }
}

// A discount that's been taken frees cash for good, which may rightly let a more pressing bill in.
test "without discounts, taking a recommendation doesn't move the others" (drawn: DrawnBooks) {
  var plain = drawn.any_books()
  for edit bill in plain.bills { bill.terms.discount = none }
  plan = make_plan(plain, today)
  for index, slot in plan.slots {
    if slot.is_recommended() and slot.day is some(day) {
      var books = copy plan.books
      books.bills[index].verdict = :pay_on(day)
      expect make_plan(books, today).slots.map(other => other.day)
        == plan.slots.map(other => other.day)
    }
  }
}

test "with weeks, the end and the balances are the model's, and the next payroll is protected" (
  drawn: DrawnBooks,
) {
  books = drawn.books_in_weeks()
  plan = make_plan(books, today)
  (pay_days, last_day) = (plan.slots.map(slot => slot.day), model.last_day(books, today))
  expect plan.forecast.last_day() == last_day
  for row in plan.forecast.rows {
    expect row.balance.units == model.balance(books, pay_days, today, row.day)
  }

  paydays = books.payrolls.map(payroll => max(payroll.day, today))
  for slot in plan.slots {
    if slot.is_recommended() and slot.day is some(day) {
      expect (paydays.filter(payday => payday >= day).min() else day) <= last_day
      expect paydays.all(
        payday => payday > last_day or model.balance(books, pay_days, today, payday) >= 0
      )
    }
  }
}
