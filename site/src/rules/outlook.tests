const today = 20_829

fn books() -> Books {
  Books {
    cash: 1000,
    cash_day: today,
    payrolls: [Payroll { id: 1, day: today + 4, amount: 700 }],
    customers: [
      Customer {
        id: 2,
        name: "Slow Co",
        days_late: 10,
        invoices: [
          Invoice { id: 3, due: today - 10, amount: 5 },
          Invoice { id: 4, due: today - 11, amount: 60 },
          Invoice { id: 5, due: today - 3, amount: 200.25 },
        ],
      },
    ],
  }
}

fn receipts(forecast: Forecast) -> List<(Int, Usd)> {
  forecast.rows.filter(row => row.receipts > 0).map(row => (row.day - today, row.receipts))
}

test "a customer pays as late as usual, and one who is later still isn't counted" {
  forecast = before_bills(books(), today)
  expect receipts(forecast) == [(0, 5), (7, 200.25)]
  expect forecast.rows[3..8].map(row => row.balance) == [1005, 305, 305, 305, 505.25]
}

test "an extra delay moves the receipts, and doesn't bring back the overdue one" {
  expect receipts(before_bills(Books { ..books(), extra_delay: 7 }, today))
    == [(7, 5), (14, 200.25)]
}

test "a payroll that has passed without being ticked off comes out today" {
  expect before_bills(books(), today + 6).rows[0].payroll == 700
}

test "the forecast lasts eight weeks, or else until the last payroll" {
  expect before_bills(books(), today).last_day() == today + 55

  far_off = Books { ..books(), payrolls: [Payroll { id: 1, day: today + 300, amount: 700 }] }
  expect before_bills(far_off, today).rows.last()?.balance == 505.25
  expect before_bills(far_off, today).last_day() == today + 300
}
