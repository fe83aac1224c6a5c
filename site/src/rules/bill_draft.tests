import ./fixtures { DrawnBooks, today }

test "opening a bill's form and saving it changes nothing" (drawn: DrawnBooks) {
  var books = drawn.books()
  for bill in drawn.books().bills {
    // The form has no way to enter a bill or a discount of zero.
    if bill.terms.amount == 0 or bill.terms.discount?.percent == 0 { continue }
    BillDraft.of(bill).save(edit books, today)
  }

  expect books == drawn.books()
}
