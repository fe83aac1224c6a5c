import ./books { Bill, Books }
import ./planner { make_plan }
import ./fixtures { bill_of, books_with, decided, terms_of, today, with_discount }

const bills = books_with([
  bill_of(terms_of(10, 9)),
  bill_of(with_discount(terms_of(10, 30), 2, 3)),
  bill_of(with_discount(terms_of(10, 20), 2, -1)),
  decided(terms_of(10, -2), 0),
]).bills

fn plan_of(listed: [Bill]) -> Plan { make_plan(Books { ..books_with([]), bills: listed }, today) }

test "a discount brings a bill forward, unless it has expired" {
  expect queue_order(plan_of(bills)) == [3, 1, 0, 2]
}

test "the next bill is one with no verdict, going round at the end" {
  expect next_undecided(plan_of(bills), none) == 1
  expect next_undecided(plan_of(bills), 1) == 0
  expect next_undecided(plan_of(bills), 2) == 1
  expect next_undecided(plan_of(bills[3..]), 3) is none
}

test "a bill that reads Later comes last, and isn't put to the founder" {
  too_large = bill_of(with_discount(terms_of(5000, 80), 2, 3))
  books = books_with([too_large, bill_of(terms_of(10, 9)), decided(terms_of(10, 90), 90)])
  plan = make_plan(Books { ..books, plan_ahead: :eight_weeks }, today)
  expect queue_order(plan) == [1, 2, 0] and next_undecided(plan, 1) == 1
  expect undecided_count(plan) == 1 and later_count(plan) == 1
}
