import ./fixtures { bill_of, books_with, decided, terms_of, today }
import ./terms { Terms }

test "a date is recommended only if the payroll is still covered, to the cent" {
  var plan = Plan(books_with([bill_of(terms_of(300, 5)), bill_of(terms_of(0.01, 5))]), today)
  expect plan.recommend(0, today + 5)
  expect not plan.recommend(1, today + 5)
  expect not plan.recommend(1, today + 19)
  expect plan.recommend(1, today + 20)
  expect plan.forecast.lowest().balance == 0
}

test "a bill that's moved is counted once, at its new day's price" {
  var plan = Plan(books_with([bill_of(Terms { ..terms_of(200, 5), flat_fee: 15 })]), today)
  expect plan.recommend(0, today + 6)
  expect plan.forecast.lowest().balance == 85
  expect plan.recommend(0, today + 5)
  expect plan.forecast.lowest().balance == 100
}

test "a verdict stands even if it leaves payroll short, and then nothing is recommended" {
  var plan = Plan(books_with([decided(terms_of(301, 5), 5), bill_of(terms_of(1, 30))]), today)
  expect plan.forecast.risk(0, today) == some(:payroll_short(today + 10, 1))
  expect not plan.recommend(1, today + 30)
}

test "a payment that was missed counts today, at today's price" {
  missed = decided(Terms { ..terms_of(100, -2), flat_fee: 15 }, -2)
  expect Plan(books_with([missed]), today).forecast.rows[0].bills == 115
}
