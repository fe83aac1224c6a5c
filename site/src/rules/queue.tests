import ./fixtures { bill_of, books_with, decided, terms_of, today, with_discount }

const bills = books_with([
  bill_of(terms_of(10, 9)),
  bill_of(with_discount(terms_of(10, 30), 2, 3)),
  bill_of(with_discount(terms_of(10, 20), 2, -1)),
  decided(terms_of(10, -2), 0),
]).bills

test "a discount brings a bill forward, unless it has expired" {
  expect queue_order(bills, today) == [3, 1, 0, 2]
}

test "the next bill is one with no verdict, going round at the end" {
  expect next_undecided(bills, today, none) == 1
  expect next_undecided(bills, today, 1) == 0
  expect next_undecided(bills, today, 2) == 1
  expect next_undecided(bills[3..], today, 3) is none
}
