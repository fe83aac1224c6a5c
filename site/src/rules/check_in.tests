import ./fixtures { DrawnBooks, books_with, decided, terms_of, today }
import ./model
import ./settling { mark_paid }

test "a bill that's marked paid twice, and ticked off as well, is paid once" {
  var books = books_with([decided(terms_of(100, 5), 5), decided(terms_of(30, 5), 5)])
  draft = CheckInDraft { ..CheckInDraft.of(books, today), ticked: [0, 101, 101] }
  mark_paid(edit books, 0, today)
  mark_paid(edit books, 0, today)
  draft.save(edit books, today)
  expect books.cash == 200 and books.bills.map(bill => bill.id) == [1]
}

test "a payroll starts out ticked only once its day is over" {
  expect CheckInDraft.of(books_with([]), today + 10).ticked == []
  expect CheckInDraft.of(books_with([decided(terms_of(100, 5), 5)]), today + 11).ticked == [101]
}

test "a typed balance is asked about just if it's higher, with each payment that counts" (
  drawn: DrawnBooks,
) {
  var books = drawn.books()
  ticked = open_items(books, today).map(item => item.id).filter(id => (id + drawn.seed) % 3 == 0)
  var settled = copy books
  settle(edit settled, ticked, today) catch _ { return }
  excess = Usd.units(each(-1, 0, 1))
  typed = settled.cash + excess

  // The form takes no more than this.
  if typed.units.abs() > 100_000_000_000 { return }

  unpaid = Books { ..settled, cash: 0, bills: [], payrolls: [] }
  cents_to_come = model.balance(unpaid, [], today, today + 9999)
  draft = CheckInDraft { ..CheckInDraft.of(books, today), ticked, balance: "{typed}" }
  var is_asked = false
  draft.save(edit books, today) catch Question(question) {
    is_asked = true
    answer = question.answer_needed(settled.cash)
    expect answer.excess == excess
    expect answer.not_received.sum(invoice => invoice.amount).units == cents_to_come
    draft.save(edit books, today, answer: answer)
  }

  expect books.cash == typed and books.customers == settled.customers
  expect is_asked == (excess > 0)
}

test "a cushion is changed by clearing it or typing another sum, but not by rewriting it" {
  opened = CheckInDraft.of(Books { ..books_with([]), cushion: 1000 }, today)
  var books = Books { ..books_with([]), cushion: 50 }
  (cushion, saved) = each(("1000.00", Usd(50)), ("$1,000", Usd(50)), ("", Usd(0)), ("7", Usd(7)))
  CheckInDraft { ..opened, cushion }.save(edit books, today)
  expect books.cushion == saved
}
