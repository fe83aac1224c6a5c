const due = 20_850

const terms = Terms {
  amount: 1000.50,
  due,
  discount: Discount { percent: 2, last_day: due - 20 },
  grace_days: 5,
  flat_fee: 25,
  monthly_interest: 1.5,
}

test "the discount is given up to its last day, and not a day longer" {
  expect terms.price_on(due - 21) == 980.49
  expect terms.price_on(due - 20) == 980.49
  expect terms.price_on(due - 19) == 1000.50
}

test "the fee starts the day after the grace period" {
  expect terms.price_on(due + 5) == 1000.50
  expect terms.price_on(due + 6) == 1040.51
}

test "without a grace period, the fee starts the day after the due date" {
  strict = Terms { ..terms, grace_days: 0 }
  expect strict.fee_on(due) == 0
  expect strict.fee_on(due + 1) == 40.01
}

test "interest is added again for each 30 days since the due date" {
  expect terms.fee_on(due + 30) == 40.01
  expect terms.fee_on(due + 31) == 55.02
  expect terms.fee_on(due + 61) == 70.03
}
