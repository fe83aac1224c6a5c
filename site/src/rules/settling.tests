import ./fixtures { DrawnBooks, today }
import ./plan { Plan }

test "ticking off just what was forecast leaves the later balances as they were" (
  drawn: DrawnBooks,
) {
  var books = Books { ..drawn.books(), extra_delay: 0 }
  books.bills.retain(bill => bill.verdict is some(:pay_on(day)) and day >= today)
  before = Plan(books, today).forecast

  next_monday = today + 7
  happened = open_items(books, next_monday)
    .filter(item => item.is_expected and (item.flow != :receipt or item.day >= today))
  settle(edit books, happened.map(item => item.id), next_monday)
  after = Plan(books, next_monday).forecast
  for day in next_monday..=min(before.last_day(), after.last_day()) {
    expect after.row_on(day).balance == before.row_on(day).balance
  }
}
