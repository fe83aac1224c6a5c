import ./books { Bill }
import ./fixtures { DrawnBooks, bill_of, books_with, decided, terms_of, today, with_discount }
import ./model
import ./money { Usd }
import ./planner { make_plan }
import ./terms { Terms }

// Each choice for the first bill, as its timing, its day and its lowest balance.
fn outline(bills: [Bill]) -> List<Text> {
  choices_for(make_plan(books_with(bills), today), 0).map(choice => {
    day = if choice.day is some(day) { "{day - today}" } else { "never" }
    "{choice.timing.name} {day} {choice.lowest.balance}"
  })
}

const generous = Terms { ..with_discount(terms_of(400, 8), 5, 2), grace_days: 14, flat_fee: 150 }

test "each choice has the lowest balance ahead, at that day's price" {
  expect outline([bill_of(generous)])
    == ["today 0 -80.00", "discount 2 -80.00", "due 8 -100.00", "grace 22 300.00", "ask 36 250.00"]
}

test "days that have passed or that coincide are left out" {
  expect outline([bill_of(terms_of(100, 0))]) == ["today 0 200.00", "ask 14 200.00"]
  expect outline([bill_of(terms_of(400, -3))]) == ["today 0 -100.00", "ask 20 300.00"]
}

test "a bill that never fits can be held" {
  expect outline([bill_of(terms_of(900, 4))])
    == ["today 0 -600.00", "due 4 -600.00", "ask never 300.00"]
}

test "a day of the founder's own is among the choices" {
  expect outline([decided(terms_of(100, 8), 3)])[1] == "other 3 200.00"
  expect outline([decided(terms_of(100, 8), 30)])[2] == "ask 30 300.00"
}

// Days 4 and 11 are Fridays.
test "the Friday before a weekend day of the terms is named, unless it has a name already" {
  (terms, listed) = each(
    (terms_of(100, 5), "today friday due ask"),
    (terms_of(100, 6), "today friday due ask"),
    (with_discount(terms_of(100, 9), 2, 6), "today friday discount due ask"),
    (Terms { ..terms_of(100, 2), grace_days: 3 }, "today due friday grace ask"),
    (Terms { ..terms_of(100, 4), grace_days: 2 }, "today due grace ask"),
    (with_discount(terms_of(100, 6), 2, 4), "today discount due ask"),
    (terms_of(100, 7), "today other due ask"),
    (terms_of(100, 12), "today other due ask"),
  )
  choices = choices_for(make_plan(books_with([decided(terms, 4)]), today), 0)
  expect choices.map(choice => choice.timing.name).join(" ") == listed
}

test "every day has an outcome" {
  plan =
    make_plan(books_with([bill_of(generous), bill_of(with_discount(terms_of(10, 8), 5, 2))]), today)
  expect outcomes_by_day(plan, 0)[19..=23] == [:unsafe, :on_time, :on_time, :on_time, :late]
  expect outcomes_by_day(plan, 1)[2..=3] == [:discount, :on_time]
}

test "the planned day is a choice just once, and it's safe if it's recommended" (
  drawn: DrawnBooks,
) {
  plan = make_plan(drawn.any_books(), today)
  for index, slot in plan.slots {
    planned = choices_for(plan, index).filter(choice => choice.day == slot.day)
    past_the_end = days_past_the_end(plan, index).count(entry => entry.1 == slot.day)
    is_past = slot.day is some(day) and day > plan.forecast.last_day()
    expect (planned.size, past_the_end) == if is_past { (0, 1) } else { (1, 0) }
    if slot.is_recommended() { expect planned[0].risk is none }
  }
}

test "a day's outcome agrees with weighing that day" (drawn: DrawnBooks) {
  plan = make_plan(drawn.any_books(), today)
  if plan.slots.is_empty() { return }
  for offset, outcome in outcomes_by_day(plan, 0) {
    expect (outcome == :unsafe) == (weigh(plan, 0, :other, today + offset).risk is not none)
  }
}

test "each choice's low, and the day and the sum of a short payroll, are the model's" (
  drawn: DrawnBooks,
) {
  books = drawn.any_books()
  plan = make_plan(books, today)
  if books.bills.is_empty() { return }
  index = drawn.seed % books.bills.size
  var pay_days = plan.slots.map(slot => slot.day)
  payroll_days = books.payrolls
    .filter(payroll => payroll.amount > 0 and payroll.day <= model.last_day(books, today))
    .map(payroll => max(payroll.day, today))
  for choice in choices_for(plan, index) {
    pay_days[index] = choice.day
    balances = plan.forecast.rows.map(row => model.balance(books, pay_days, today, row.day))
    expect choice.lowest.balance.units == balances.min()
    if choice.day is none {
      // Holding a bill pays nothing, so there's no payment to warn against.
      expect choice.risk is none
    } else if payroll_days.filter(day => balances[day - today] < 0).min() is some(day) {
      expect choice.risk == some(:payroll_short(day, Usd.units(-balances[day - today])))
    } else {
      expect choice.risk is not some(:payroll_short(_, _))
    }
  }
}
