import ./books { Books }
import ./fixtures { bill_of, decided, planned_days, terms_of, today, with_discount }
import ./model
import ./planner { make_plan }
import ./terms { Terms }
import ./wide_books { tight_books }

// Whether the model has a safe way to pay the bill at `late` in time, by moving just the one at
// `other` to a later day. One that's past the forecast's end is as good as no day.
fn could_make_way(books: Books, pay_days: [Day?], late: Size, other: Size) -> Bool {
  (bill, rival) = (books.bills[late], books.bills[other])
  from = pay_days[other] else return false
  if other == late or rival.verdict is not none { return false }
  latest = if bill.is_critical and not rival.is_critical {
    model.last_day(books, today) + 1
  } else {
    rival.terms.due + rival.terms.grace_days
  }

  var tried = copy pay_days
  for day in today..=max(today, bill.terms.due + bill.terms.grace_days) {
    (tried[late], tried[other]) = (some(day), none)
    if not model.is_safe(books, tried, today, day) { continue }
    for later in from + 1..=latest {
      tried[other] = later
      if model.is_safe(books, tried, today, min(day, later)) { return true }
    }
  }

  false
}

test "no bill is late if one other suggestion could make way for it" (seed: u32) {
  set_time_limit(120s)
  for books in tight_books(seed, today) { expect_none_kept_late(books) }
}

fn expect_none_kept_late(books: Books) {
  pay_days = make_plan(books, today).slots.map(slot => slot.day)
  for late, bill in books.bills {
    free_day = max(today, bill.terms.due + bill.terms.grace_days)

    // A bill whose terms run past the end needs no day yet.
    is_late = (pay_days[late] else model.last_day(books, today) + 1) > free_day
    if bill.verdict is none and is_late {
      for other in 0..books.bills.size { expect not could_make_way(books, pay_days, late, other) }
    }
  }
}

// The second bill is on time only with the $20 that the first saves, which leaves $10 for others.
fn days_with(others: [Bill], are_critical: Bool = false) -> List<Int?> {
  first = with_discount(Terms { ..terms_of(200, 8), flat_fee: 50 }, 10, 2)
  both = [first, Terms { ..terms_of(110, 9), flat_fee: 5 }]
  planned_days(both.map(terms => Bill { ..bill_of(terms), is_critical: are_critical }) + others)
}

test "the bill that loses least by waiting makes way, and only as far as it has to" {
  (small, large) = (with_discount(terms_of(8, 30), 5, 3), with_discount(terms_of(8, 30), 9, 3))
  expect days_with([large, small].map(bill_of)) == [2, 9, 3, 30]
  expect days_with([small, large].map(bill_of)) == [2, 9, 30, 3]
  expect days_with([bill_of(small), bill_of(Terms { ..terms_of(8, 7), grace_days: 14 })])
    == [2, 9, 3, 21]
}

test "a bill is put off only for a critical one, and only if none can wait within its terms" {
  (plain, discounted) = (bill_of(terms_of(8, 7)), bill_of(with_discount(terms_of(8, 30), 5, 3)))
  expect days_with([plain, discounted], are_critical: true) == [2, 9, 7, 30]
  expect days_with([plain, plain]) == [2, 20, 7, 7]
  expect days_with([bill_of(terms_of(11, 7))], are_critical: true) == [2, 9, 20]
}

test "a verdict doesn't make way" {
  early = decided(with_discount(terms_of(20, 30), 5, 3), 3)
  expect days_with([early], are_critical: true) == [2, 20, 3]
}

test "a Friday doesn't take back the cash that made way" {
  expect days_with([bill_of(Terms { ..terms_of(20, 7), grace_days: 13 })]) == [2, 9, 20]
}
