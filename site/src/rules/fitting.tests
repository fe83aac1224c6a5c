import ./fixtures { DrawnBooks, bill_of, planned_days, terms_of, today, with_discount }
import ./planner { make_plan }
import ./terms { Terms }

test "with cash to spare, a bill is paid on its discount's last day, or else when it's due" {
  with_grace = Terms { ..terms_of(50, 6), grace_days: 20 }
  expired = with_discount(terms_of(50, 7), 2, -1)
  bills =
    [with_discount(terms_of(50, 30), 2, 3), with_grace, expired, terms_of(50, -4)].map(bill_of)
  expect planned_days(bills) == [3, 4, 7, 0]
}

test "a grace period carries a bill past payroll" {
  expect planned_days([bill_of(Terms { ..terms_of(400, 5), grace_days: 18 })]) == [23]
}

test "a bill that can't be paid in time waits for the customer, and one that's too large has no day" {
  expect planned_days([bill_of(terms_of(400, 5)), bill_of(terms_of(401, 6))]) == [20, none]
}

test "the bill with a late fee is paid on time, and the one without waits" {
  with_fee = Terms { ..terms_of(200, 6), flat_fee: 10 }
  expect planned_days([bill_of(terms_of(200, 5)), bill_of(with_fee)]) == [20, 4]
}

test "a critical bill goes ahead of one with a late fee" {
  critical = Bill { ..bill_of(terms_of(200, 5)), is_critical: true }
  expect planned_days([bill_of(Terms { ..terms_of(200, 6), flat_fee: 10 }), critical]) == [20, 4]
}

test "a discount is let go if it would make another bill late" {
  tempting = with_discount(terms_of(200, 30), 5, 2)
  expect planned_days([bill_of(tempting), bill_of(terms_of(200, 5))]) == [30, 4]
}

test "when there's cash for one of two discounts, the better rate gets it" {
  bills =
    [with_discount(terms_of(200, 25), 1, 2), with_discount(terms_of(200, 30), 3, 2)].map(bill_of)
  expect planned_days(bills) == [25, 2]
}

test "a bill that's affordable only at its discount is paid early" {
  expect planned_days([bill_of(with_discount(terms_of(310, 8), 5, 2))]) == [2]
}

test "cash that a discount frees goes to the most pressing bill" {
  critical = Bill { ..bill_of(with_discount(terms_of(700, 25), 2, 22)), is_critical: true }
  with_fee = Terms { ..terms_of(110, 25), flat_fee: 1 }
  bills = [critical, bill_of(with_discount(terms_of(110, 25), 1, 22)), bill_of(with_fee)]
  expect planned_days(bills) == [22, none, 25]
}

test "no bill has a safe day that's cheaper, or that would save asking for time" (
  drawn: DrawnBooks,
) {
  plan = make_plan(drawn.any_books(), today)
  for index, slot in plan.slots {
    if slot.bill.verdict is not none or is_distant(slot.bill, plan.forecast) { continue }
    (terms, free_day) = (slot.bill.terms, slot.bill.last_free_day(today))
    for day in today..=plan.forecast.last_day() {
      if not plan.can_pay(index, day) { continue }
      planned = slot.day else panic("there's a safe day, but none was recommended")
      expect terms.price_on(planned) <= terms.price_on(day)
      expect planned <= max(free_day, day)
    }
  }
}
