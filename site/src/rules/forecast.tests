// The balances are 100, 100, 30, 30 and 80.01.
fn five_days() -> Forecast {
  var forecast = Forecast(100, 10, 14)
  forecast.enter(:payroll, 12, 70)
  forecast.enter(:receipt, 14, 50.01)
  forecast
}

fn after_paying(day: Day, price: Usd) -> Forecast {
  var forecast = five_days()
  forecast.enter(:bill, day, price)
  forecast
}

test "an entry moves its own day's balance and every later one" {
  forecast = after_paying(11, 0.99)
  expect forecast.rows.map(row => row.balance) == [100, 99.01, 29.01, 29.01, 79.02]
  expect forecast.row_on(11)
    == Row { day: 11, receipts: 0, payroll: 0, bills: 0.99, balance: 99.01 }
  expect forecast.lowest().day == 12
}

test "a negative entry takes a payment back" {
  var forecast = after_paying(11, 20)
  forecast.enter(:bill, 11, -20)
  expect forecast == five_days()
}

test "a payment can use the last cent, and no more" {
  expect five_days().can_afford(10, 30, 0)
  expect not five_days().can_afford(10, 30.01, 0)
  expect five_days().can_afford(14, 80.01, 0)
}

test "the cushion counts only from the day of the payment" {
  expect not five_days().can_afford(13, 1, 40)
  expect five_days().can_afford(14, 40.01, 40)
}

test "nothing is affordable after a payroll that's already short" {
  expect not after_paying(10, 30.01).can_afford(14, 1, 0)
}

test "the gravest risk is the one that's reported" {
  expect after_paying(10, 101).risk(0, 10) == some(:payroll_short(12, 71))
  expect after_paying(13, 31).risk(0, 13) == some(:overdrawn(13, 1))
  expect after_paying(13, 5).risk(40, 13) == some(:under_cushion(13, 15))
  expect after_paying(14, 5).risk(40, 14) is none
}
