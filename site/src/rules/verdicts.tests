import ./fixtures { DrawnBooks, bill_of, books_with, terms_of, today }
import ./planner { make_plan }

test "once all the suggestions are taken, each bill is on the day that it had" (drawn: DrawnBooks) {
  var books = drawn.any_books()
  plan = make_plan(books, today)
  expect accept_suggestions(edit books, plan)
  expect books.bills.map(bill => bill.verdict is none)
    == plan.slots.map(slot => slot.bill.verdict is none and slot.day is none)
  expect make_plan(books, today).forecast == plan.forecast
  expect make_plan(books, today).slots.map(slot => slot.day) == plan.slots.map(slot => slot.day)
}

test "no suggestion is taken once a bill has been decided, changed or deleted" {
  var books = books_with(List.filled(4, bill_of(terms_of(10, 5))))
  plan = make_plan(books, today)
  books.bills[1].verdict = :hold
  books.bills[2].terms.amount = 900
  books.bills.truncate(3)
  expect not accept_suggestions(edit books, plan)
  expect books.bills.map(bill => bill.verdict) == [none, some(:hold), none]
}
