import ./fixtures { today }
import ./terms { Terms }

fn books() -> Books {
  Books {
    cash: 1000,
    cash_day: today,
    payrolls: [Payroll { id: 1, day: today + 4, amount: 700 }],
    customers: [
      Customer {
        id: 2,
        name: "Slow Co",
        days_late: 10,
        invoices: [
          Invoice { id: 3, due: today - 10, amount: 5 },
          Invoice { id: 4, due: today - 11, amount: 60 },
          Invoice { id: 5, due: today - 3, amount: 200.25 },
        ],
      },
    ],
  }
}

fn receipts(forecast: Forecast) -> List<(Int, Usd)> {
  forecast.rows.filter(row => row.receipts > 0).map(row => (row.day - today, row.receipts))
}

test "a customer pays as late as usual, and one who is later still isn't counted" {
  forecast = before_bills(books(), today)
  expect receipts(forecast) == [(0, 5), (7, 200.25)]
  expect forecast.rows[3..8].map(row => row.balance) == [1005, 305, 305, 305, 505.25]
}

test "an extra delay moves the receipts, and doesn't bring back the overdue one" {
  expect receipts(before_bills(Books { ..books(), extra_delay: 7 }, today))
    == [(7, 5), (14, 200.25)]
}

test "a payroll that has passed without being ticked off comes out today" {
  expect before_bills(books(), today + 6).rows[0].payroll == 700
}

test "the forecast lasts eight weeks, or else until the last payroll" {
  expect before_bills(books(), today).last_day() == today + 55

  far_off = Books { ..books(), payrolls: [Payroll { id: 1, day: today + 300, amount: 700 }] }
  expect before_bills(far_off, today).rows.last()?.balance == 505.25
  expect before_bills(far_off, today).last_day() == today + 300
}

fn end_with(ahead: PlanAhead, paydays: [Int]) -> Int {
  payrolls = paydays.map(day => Payroll { id: day, day: today + day, amount: 700 })
  bill = Bill { id: 0, supplier: "Acme", terms: Terms { amount: 5, due: today + 100 } }
  forecast_end(Books { ..books(), payrolls, bills: [bill] }, today, ahead) - today
}

test "weeks end on the first payroll on or after their last day, or else on that day" {
  expect end_with(:eight_weeks, [54]) == 55 and end_with(:thirteen_weeks, []) == 90
  expect end_with(:eight_weeks, [70, 55, 54]) == 55 and end_with(:eight_weeks, [70, 56, 54]) == 56
  expect end_with(:twenty_six_weeks, [300, 180, 181]) == 181
}

test "weeks never end later than Everything does" {
  expect end_with(:everything, [54]) == 114 and end_with(:twenty_six_weeks, [54]) == 114
}
