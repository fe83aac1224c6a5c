import ./books { Bill, Payroll }
import ./days { date_of, monday_of }
import ./fixtures {
  DrawnBooks, bill_of, books_with, decided, planned_days, terms_of, today, with_discount,
}
import ./model
import ./money { Usd }
import ./terms { Terms }
import ./wide_books { tight_books }

test "a payroll is protected to the cent, however far ahead it is" {
  var books = books_with([bill_of(terms_of(200, 5)), bill_of(terms_of(0.01, 6))])
  books.payrolls.push(Payroll { id: 99, day: today + each(56, 120, 366), amount: 600 })
  expect make_plan(books, today).slots.map(slot => slot.day) == [today + 4, none]
}

test "the cushion is kept" {
  books = Books { ..books_with([bill_of(terms_of(250, 5))]), cushion: 50.01 }
  expect make_plan(books, today).slots[0].day == today + 20
}

test "every balance is the model's, in which a recommendation leaves no payroll short" (
  drawn: DrawnBooks,
) {
  books = drawn.books()
  plan = make_plan(books, today)
  pay_days = plan.slots.map(slot => slot.day)
  for offset, row in plan.forecast.rows {
    expect row.balance.units == model.balance(books, pay_days, today, today + offset)
  }

  // Nothing moves after the forecast ends.
  expect plan.forecast.rows.last()?.balance.units
    == model.balance(books, pay_days, today, today + 9999)
  if plan.slots.any(slot => slot.is_recommended()) {
    for payroll in books.payrolls {
      expect model.balance(books, pay_days, today, max(payroll.day, today)) >= 0
    }
  }
}

test "a recommended date leaves the cushion from that day on" (drawn: DrawnBooks) {
  plan = make_plan(drawn.any_books(), today)
  for slot in plan.slots {
    if slot.is_recommended() and slot.day is some(day) {
      expect plan.forecast.risk(plan.books.cushion, day) is none
    }
  }
}

// A discount that's been taken frees cash for good, which may rightly let a more pressing bill in.
test "without discounts, taking a recommendation doesn't move the others" (drawn: DrawnBooks) {
  var plain = drawn.any_books()
  for edit bill in plain.bills { bill.terms.discount = none }
  plan = make_plan(plain, today)
  for index, slot in plan.slots {
    if slot.is_recommended() and slot.day is some(day) {
      var books = copy plan.books
      books.bills[index].verdict = :pay_on(day)
      expect make_plan(books, today).slots.map(other => other.day)
        == plan.slots.map(other => other.day)
    }
  }
}

// Eight weeks end on day 55, which is a Sunday.
fn days_in_eight_weeks(bills: [Bill]) -> List<Int?> {
  plan = make_plan(Books { ..books_with(bills), plan_ahead: :eight_weeks }, today)
  plan.slots.map(slot => slot.day.map(day => day - today))
}

fn with_long_grace(terms: Terms) -> Terms { Terms { ..terms, grace_days: 90 } }

test "a distant bill is suggested for its discount's last day or its due date, or not at all" {
  bills = [
    terms_of(10, 55),
    terms_of(10, 56),
    with_discount(terms_of(10, 80), 2, 55),
    with_discount(terms_of(10, 80), 2, 56),
    with_long_grace(terms_of(10, 5)),
    with_long_grace(terms_of(10, -1)),
    with_long_grace(terms_of(400, 5)),
    with_long_grace(with_discount(terms_of(400, 25), 2, 5)),
  ]
  expect days_in_eight_weeks(bills.map(bill_of)) == [53, none, 53, none, 4, none, none, 25]
}

test "a distant bill doesn't make another late, even if it's critical" {
  distant = each(with_discount(terms_of(200, 80), 5, 2), with_long_grace(terms_of(200, 2)))
  critical = Bill { ..bill_of(distant), is_critical: true }
  expect days_in_eight_weeks([critical, bill_of(terms_of(200, 5))]) == [none, 4]
}

test "a distant bill's discount is caught if another bill can use its grace, or has a worse rate" {
  distant = bill_of(with_discount(terms_of(200, 80), 5, 2))
  (near, day) = each(
    (Terms { ..terms_of(200, 5), grace_days: 18 }, 23),
    (with_discount(terms_of(200, 25), 1, 2), 25),
  )
  expect days_in_eight_weeks([distant, bill_of(near)]) == [2, day]
}

test "a distant bill's discount doesn't take the cash that another discount frees for a near bill" {
  critical = Bill { ..bill_of(with_discount(terms_of(700, 25), 2, 22)), is_critical: true }
  distant = bill_of(with_discount(terms_of(50, 80), 5, 22))
  expect days_in_eight_weeks([critical, distant, bill_of(terms_of(110, 25))]) == [22, none, 25]
}

test "with weeks, the end and the balances are the model's, and the next payroll is protected" (
  drawn: DrawnBooks,
) {
  books = drawn.books_in_weeks()
  plan = make_plan(books, today)
  (pay_days, last_day) = (plan.slots.map(slot => slot.day), model.last_day(books, today))
  expect plan.forecast.last_day() == last_day
  for row in plan.forecast.rows {
    expect row.balance.units == model.balance(books, pay_days, today, row.day)
  }

  paydays = books.payrolls.map(payroll => max(payroll.day, today))
  for slot in plan.slots {
    if slot.is_recommended() and slot.day is some(day) {
      expect (paydays.filter(payday => payday >= day).min() else day) <= last_day
      expect paydays.all(
        payday => payday > last_day or model.balance(books, pay_days, today, payday) >= 0
      )
    }
  }
}

test "no bill is late, or later than it would be, because of a distant bill's suggestion" (
  drawn: DrawnBooks,
) {
  expect_none_late_for_distant_bills(drawn.books_in_weeks())
}

test "no bill is late because of a distant bill's suggestion, even when cash is tight" (seed: u32) {
  set_time_limit(120s)
  for books in tight_books(seed, today) { expect_none_late_for_distant_bills(books) }
}

fn expect_none_late_for_distant_bills(take books: Books) {
  plan = make_plan(books, today)
  for edit bill in books.bills {
    if bill.verdict is none and is_distant(bill, plan.forecast) { bill.verdict = :hold }
  }

  for index, slot in make_plan(books, today).slots {
    day = slot.day else continue
    expect plan.slots[index].day is some(planned)
      and planned <= max(day, slot.bill.last_free_day(today))
  }
}

test "a weekend day moves to its Friday, whichever part of the terms it comes from" {
  bills = [
    with_discount(terms_of(10, 30), 2, 12),
    terms_of(10, 13),
    Terms { ..terms_of(400, 8), grace_days: 18 },
    Terms { ..terms_of(10, 9), grace_days: 3 },
  ]
  expect planned_days(bills.map(bill_of)) == [11, 11, 25, 9]
}

test "a weekend day stays once its Friday has passed" {
  (days_on, day) = each((4, 4), (5, 6), (6, 6), (12, 12))
  plan = make_plan(books_with([bill_of(terms_of(10, 6))]), today + days_on)
  expect plan.slots[0].day == today + day
}

// The customer pays on Sunday, day 20.
test "a weekend day stays if its Friday would be a cent short, of cash or of the cushion" {
  (amount, cushion, day) = each(
    (Usd(300), Usd(0), 18),
    (Usd(300.01), Usd(0), 20),
    (Usd(250), Usd(50), 18),
    (Usd(250), Usd(50.01), 20),
  )
  books = Books { ..books_with([bill_of(terms_of(amount, 20))]), cushion }
  expect make_plan(books, today).slots[0].day == today + day
}

test "a Friday takes no cash from a weekday suggestion, even for a critical bill" {
  critical = Bill { ..bill_of(terms_of(200, 20)), is_critical: true }
  other =
    each(Terms { ..terms_of(200, 17), grace_days: 7 }, with_discount(terms_of(200, 30), 2, 17))
  expect planned_days([critical, bill_of(other)]) == [20, 17]
}

test "when there's cash for one of two bills on a Friday, the more pressing gets it" {
  with_fee = Terms { ..terms_of(200, 20), flat_fee: 10 }
  expect planned_days([bill_of(terms_of(200, 20)), bill_of(with_fee)]) == [20, 18]
}

// Whether the model has no day overdrawn, and the cushion kept from `from` on.
fn is_safe_in_model(books: Books, pay_days: [Day?], from: Day) -> Bool {
  for day in today..=model.last_day(books, today) {
    needed = if day < from { 0 } else { books.cushion.units }
    if model.balance(books, pay_days, today, day) < needed { return false }
  }

  true
}

test "just the weekend suggestions with a safe Friday move, at the same price" (drawn: DrawnBooks) {
  books = drawn.any_books()
  pay_days = make_plan(books, today).slots.map(slot => slot.day)
  for index, was in plan_by_terms(books, today).slots {
    (terms, day) = (was.bill.terms, was.day else today)
    friday = monday_of(day) + 4
    is_wanted = was.is_recommended()
      and date_of(day).weekday() >= 6
      and day <= terms.due + terms.grace_days
      and friday >= today

    var tried = copy pay_days
    tried[index] = friday
    if is_wanted and is_safe_in_model(books, tried, friday) {
      expect pay_days[index] == friday and model.price(terms, friday) == model.price(terms, day)
      tried[index] = day
      expect is_safe_in_model(books, tried, day)
    } else {
      expect pay_days[index] == was.day
    }
  }
}

// Whether the model has a safe way to pay the bill at `late` in time, by moving just the one at
// `other` to a later day. One that's past the forecast's end is as good as no day.
fn could_make_way(books: Books, pay_days: [Day?], late: Size, other: Size) -> Bool {
  (bill, rival) = (books.bills[late], books.bills[other])
  from = pay_days[other] else return false
  if other == late or rival.verdict is not none { return false }
  latest = if bill.is_critical and not rival.is_critical {
    model.last_day(books, today) + 1
  } else {
    rival.terms.due + rival.terms.grace_days
  }

  var tried = copy pay_days
  for day in today..=max(today, bill.terms.due + bill.terms.grace_days) {
    (tried[late], tried[other]) = (some(day), none)
    if not is_safe_in_model(books, tried, day) { continue }
    for later in from + 1..=latest {
      tried[other] = later
      if is_safe_in_model(books, tried, min(day, later)) { return true }
    }
  }

  false
}

test "no bill is late if one other suggestion could make way for it" (seed: u32) {
  set_time_limit(120s)
  for books in tight_books(seed, today) { expect_none_kept_late(books) }
}

fn expect_none_kept_late(books: Books) {
  pay_days = make_plan(books, today).slots.map(slot => slot.day)
  for late, bill in books.bills {
    free_day = max(today, bill.terms.due + bill.terms.grace_days)

    // A bill whose terms run past the end needs no day yet.
    is_late = (pay_days[late] else model.last_day(books, today) + 1) > free_day
    if bill.verdict is none and is_late {
      for other in 0..books.bills.size { expect not could_make_way(books, pay_days, late, other) }
    }
  }
}

// The second bill is on time only with the $20 that the first saves, which leaves $10 for others.
fn days_with(others: [Bill], are_critical: Bool = false) -> List<Int?> {
  first = with_discount(Terms { ..terms_of(200, 8), flat_fee: 50 }, 10, 2)
  both = [first, Terms { ..terms_of(110, 9), flat_fee: 5 }]
  planned_days(both.map(terms => Bill { ..bill_of(terms), is_critical: are_critical }) + others)
}

test "the bill that loses least by waiting makes way, and only as far as it has to" {
  (small, large) = (with_discount(terms_of(8, 30), 5, 3), with_discount(terms_of(8, 30), 9, 3))
  expect days_with([large, small].map(bill_of)) == [2, 9, 3, 30]
  expect days_with([small, large].map(bill_of)) == [2, 9, 30, 3]
  expect days_with([bill_of(small), bill_of(Terms { ..terms_of(8, 7), grace_days: 14 })])
    == [2, 9, 3, 21]
}

test "a bill is put off only for a critical one, and only if none can wait within its terms" {
  (plain, discounted) = (bill_of(terms_of(8, 7)), bill_of(with_discount(terms_of(8, 30), 5, 3)))
  expect days_with([plain, discounted], are_critical: true) == [2, 9, 7, 30]
  expect days_with([plain, plain]) == [2, 20, 7, 7]
  expect days_with([bill_of(terms_of(11, 7))], are_critical: true) == [2, 9, 20]
}

test "a verdict doesn't make way" {
  early = decided(with_discount(terms_of(20, 30), 5, 3), 3)
  expect days_with([early], are_critical: true) == [2, 20, 3]
}

test "a Friday doesn't take back the cash that made way" {
  expect days_with([bill_of(Terms { ..terms_of(20, 7), grace_days: 13 })]) == [2, 9, 20]
}
