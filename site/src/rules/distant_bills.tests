import ./books { Bill, Books }
import ./fixtures { DrawnBooks, bill_of, books_with, terms_of, today, with_discount }
import ./plan { is_distant }
import ./planner { make_plan }
import ./terms { Terms }
import ./wide_books { tight_books }

// Eight weeks end on day 55, which is a Sunday.
fn days_in_eight_weeks(bills: [Bill]) -> List<Int?> {
  plan = make_plan(Books { ..books_with(bills), plan_ahead: :eight_weeks }, today)
  plan.slots.map(slot => slot.day.map(day => day - today))
}

fn with_long_grace(terms: Terms) -> Terms { Terms { ..terms, grace_days: 90 } }

test "a distant bill is suggested for its discount's last day or its due date, or not at all" {
  bills = [
    terms_of(10, 55),
    terms_of(10, 56),
    with_discount(terms_of(10, 80), 2, 55),
    with_discount(terms_of(10, 80), 2, 56),
    with_long_grace(terms_of(10, 5)),
    with_long_grace(terms_of(10, -1)),
    with_long_grace(terms_of(400, 5)),
    with_long_grace(with_discount(terms_of(400, 25), 2, 5)),
  ]
  expect days_in_eight_weeks(bills.map(bill_of)) == [53, none, 53, none, 4, none, none, 25]
}

test "a distant bill doesn't make another late, even if it's critical" {
  distant = each(with_discount(terms_of(200, 80), 5, 2), with_long_grace(terms_of(200, 2)))
  critical = Bill { ..bill_of(distant), is_critical: true }
  expect days_in_eight_weeks([critical, bill_of(terms_of(200, 5))]) == [none, 4]
}

test "a distant bill's discount is caught if another bill can use its grace, or has a worse rate" {
  distant = bill_of(with_discount(terms_of(200, 80), 5, 2))
  (near, day) = each(
    (Terms { ..terms_of(200, 5), grace_days: 18 }, 23),
    (with_discount(terms_of(200, 25), 1, 2), 25),
  )
  expect days_in_eight_weeks([distant, bill_of(near)]) == [2, day]
}

test "a distant bill's discount doesn't take the cash that another discount frees for a near bill" {
  critical = Bill { ..bill_of(with_discount(terms_of(700, 25), 2, 22)), is_critical: true }
  distant = bill_of(with_discount(terms_of(50, 80), 5, 22))
  expect days_in_eight_weeks([critical, distant, bill_of(terms_of(110, 25))]) == [22, none, 25]
}

// The second bill is on time only with the $20 that the first saves, which leaves $10 for others.
test "a near bill doesn't make way so that a distant one can keep its better discount" {
  bills = [
    with_discount(Terms { ..terms_of(200, 8), flat_fee: 50 }, 10, 2),
    Terms { ..terms_of(110, 9), flat_fee: 5 },
    with_discount(terms_of(8, 30), 1, 3),
    with_discount(terms_of(8, 80), 5, 3),
  ]
  expect days_in_eight_weeks(bills.map(bill_of)) == [2, 9, 3, none]
}

test "no bill is late, or later than it would be, because of a distant bill's suggestion" (
  drawn: DrawnBooks,
) {
  expect_none_late_for_distant_bills(drawn.books_in_weeks())
}

test "no bill is late because of a distant bill's suggestion, even when cash is tight" (seed: u32) {
  set_time_limit(120s)
  for books in tight_books(seed, today) { expect_none_late_for_distant_bills(books) }
}

fn expect_none_late_for_distant_bills(take books: Books) {
  plan = make_plan(books, today)
  for edit bill in books.bills {
    if bill.verdict is none and is_distant(bill, plan.forecast) { bill.verdict = :hold }
  }

  for index, slot in make_plan(books, today).slots {
    day = slot.day else continue
    expect plan.slots[index].day is some(planned)
      and planned <= max(day, slot.bill.last_free_day(today))
  }
}
