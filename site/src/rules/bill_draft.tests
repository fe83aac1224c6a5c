import ./fixtures { DrawnBooks, bill_of, books_with, terms_of, today }

test "opening a bill's form and saving it changes nothing" (drawn: DrawnBooks) {
  original = drawn.books()
  var books = copy original
  for bill in original.bills {
    // The form has no way to enter a bill or a discount of zero.
    if bill.terms.amount == 0 or bill.terms.discount?.percent == 0 { continue }
    _ = BillDraft.of(bill).save(edit books, today)
  }

  expect books == original
}

test "a bill from books that have since been replaced doesn't take a later bill's id" {
  var books = Books { cash: 0, cash_day: today }
  draft = BillDraft { supplier: "Acme", amount: "5", due: "2027-03-09" }
  stale = BillDraft { ..draft, original: Bill { ..bill_of(terms_of(5, 8)), id: 2 } }
  expect stale.save(edit books, today) fails entry.Problem { .. }
  _ = draft.save(edit books, today)
  _ = draft.save(edit books, today)
  expect books.bills.map(bill => bill.id) == [1, 2]
}

test "an edit keeps a verdict or a refusal that was given while the form was open" {
  var books = books_with([bill_of(terms_of(5, 8))])
  draft = BillDraft { ..BillDraft.of(books.bills[0]), note: "Nuts" }
  (books.bills[0].verdict, books.bills[0].is_refused) = (:hold, true)
  _ = draft.save(edit books, today)
  expect books.bills
    == [Bill { ..bill_of(terms_of(5, 8)), note: "Nuts", verdict: :hold, is_refused: true }]
}

test "saving gives the id of the bill, or of the first in a new run" {
  var books = books_with([bill_of(terms_of(5, 8))])
  draft = BillDraft { supplier: "Acme", amount: "5", due: "2027-03-09" }
  expect draft.save(edit books, today) == 103
  expect BillDraft { ..draft, rhythm: :weekly }.save(edit books, today) == 104
  expect BillDraft.of(books.bills[3]).save(edit books, today) == 105
  expect books.bills.map(bill => bill.id) == [0, 103, 104, 105, 106, 107]
}
