import ./fixtures { books_with, decided, terms_of, today }

test "an agreement moves the due date only if the day is past the grace period" {
  terms = Terms { ..terms_of(100, 5), grace_days: 4, flat_fee: 10 }
  (asked, due, grace_days) = each((6, 5, 4), (9, 5, 4), (10, 10, 0))
  var books = books_with([decided(terms, asked)])
  record_agreement(edit books, 0)
  expect books.bills[0].terms == Terms { ..terms, due: today + due, grace_days }
}
