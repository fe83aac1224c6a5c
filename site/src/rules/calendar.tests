import ./fixtures { DrawnBooks, today }
import ./planner { make_plan }

test "each day's events take the last balance to that day's, to the cent" (drawn: DrawnBooks) {
  plan = make_plan(drawn.any_books(), today)
  all = events(plan)
  var balance: Usd = plan.books.cash
  for row in plan.forecast.rows {
    balance += all.filter(event => event.day == row.day).sum(event => event.change)
    expect row.balance == balance
  }

  expect all.all(event => plan.forecast.covers(event.day))
  days = calendar_days(all, today)
  expect all.all(event => days.has(event.day)) and days.size % 7 == 0
}
