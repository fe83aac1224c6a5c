import ./books { Bill, Books }
import ./days { date_of, monday_of }
import ./fixtures { DrawnBooks, bill_of, books_with, planned_days, terms_of, today, with_discount }
import ./model
import ./money { Usd }
import ./planner { make_plan, plan_by_terms }
import ./terms { Terms }

test "a weekend day moves to its Friday, whichever part of the terms it comes from" {
  bills = [
    with_discount(terms_of(10, 30), 2, 12),
    terms_of(10, 13),
    Terms { ..terms_of(400, 8), grace_days: 18 },
    Terms { ..terms_of(10, 9), grace_days: 3 },
  ]
  expect planned_days(bills.map(bill_of)) == [11, 11, 25, 9]
}

test "a weekend day stays once its Friday has passed" {
  (days_on, day) = each((4, 4), (5, 6), (6, 6), (12, 12))
  plan = make_plan(books_with([bill_of(terms_of(10, 6))]), today + days_on)
  expect plan.slots[0].day == today + day
}

// The customer pays on Sunday, day 20.
test "a weekend day stays if its Friday would be a cent short, of cash or of the cushion" {
  (amount, cushion, day) = each(
    (Usd(300), Usd(0), 18),
    (Usd(300.01), Usd(0), 20),
    (Usd(250), Usd(50), 18),
    (Usd(250), Usd(50.01), 20),
  )
  books = Books { ..books_with([bill_of(terms_of(amount, 20))]), cushion }
  expect make_plan(books, today).slots[0].day == today + day
}

test "a Friday takes no cash from a weekday suggestion, even for a critical bill" {
  critical = Bill { ..bill_of(terms_of(200, 20)), is_critical: true }
  other =
    each(Terms { ..terms_of(200, 17), grace_days: 7 }, with_discount(terms_of(200, 30), 2, 17))
  expect planned_days([critical, bill_of(other)]) == [20, 17]
}

test "when there's cash for one of two bills on a Friday, the more pressing gets it" {
  with_fee = Terms { ..terms_of(200, 20), flat_fee: 10 }
  expect planned_days([bill_of(terms_of(200, 20)), bill_of(with_fee)]) == [20, 18]
}

test "just the weekend suggestions with a safe Friday move, at the same price" (drawn: DrawnBooks) {
  books = drawn.any_books()
  pay_days = make_plan(books, today).slots.map(slot => slot.day)
  for index, was in plan_by_terms(books, today).slots {
    (terms, day) = (was.bill.terms, was.day else today)
    friday = monday_of(day) + 4
    is_wanted = was.is_recommended()
      and date_of(day).weekday() >= 6
      and day <= terms.due + terms.grace_days
      and friday >= today

    var tried = copy pay_days
    tried[index] = friday
    if is_wanted and model.is_safe(books, tried, today, friday) {
      expect pay_days[index] == friday and model.price(terms, friday) == model.price(terms, day)
      tried[index] = day
      expect model.is_safe(books, tried, today, day)
    } else {
      expect pay_days[index] == was.day
    }
  }
}
