import ../rules/fixtures { today }

test "the line steps on the day that the money moves" {
  var forecast = Forecast(80, today, today + 3)
  forecast.enter(:payroll, today + 1, 100)
  forecast.enter(:receipt, today + 3, 45)
  scale = Scale { first_day: today, day_count: 4, bottom: -100, top: 100, step: 50 }
  expect scale.line(forecast) == "M0 10.00 H25.00 V60.00 H75.00 V37.50 H100"
  expect scale.gridlines() == [-100, -50, 0, 50, 100]
  expect [0.0, 0.26, 1.0].map(fraction => scale.day_at(fraction) - today) == [0, 1, 3]
}

test "any balance is on the chart, along with zero and a few gridlines" (cents: i32) {
  balance = Usd.units(cents)
  scale = scale_for([Forecast(balance, today, today + 400)])
  expect 0.0 < scale.y(balance) < 100.0 and 0.0 < scale.y(0) < 100.0
  expect 2 <= scale.gridlines().size <= 8
  expect scale.labeled_days().size <= 9
}

test "a payday is labeled only if there's room since the last one that was" {
  scale = Scale { first_day: 0, day_count: 100, bottom: -100, top: 100, step: 50 }
  expect scale.labeled_paydays([0, 1, 15, 16, 31, 33, 99]) == [0, 16, 33, 99]
}
