// The forecast before any bill is paid, which has just the customers' payments and the payrolls.
import ./books { Bill, Books, Customer, Invoice, Payroll, PlanAhead }
import ./days { Day }
import ./forecast { Forecast }
import ./money { Usd }

const shortest_forecast_days = 56

// A supplier who is asked for time by choice, and not from need, is asked for this much.
pub const usual_extension_days = 14

// What the books say comes in, and goes out as payroll, from the day `from` to the day `to`.
pub spec fn received(books: Books, today: Day, from: Day, to: Day) -> Usd {
  books.customers.sum(
    customer => received_from(books, customer, customer.invoices, today, from, to)
  )
}

spec fn received_from(
  books: Books,
  customer: Customer,
  invoices: [Invoice],
  today: Day,
  from: Day,
  to: Day,
) -> Usd {
  invoices.sum(invoice => {
    if books.arrival(customer, invoice, today) is some(day) and from <= day <= to {
      invoice.amount
    } else {
      Usd(0)
    }
  })
}

pub spec fn wages(payrolls: [Payroll], today: Day, from: Day, to: Day) -> Usd {
  payrolls.sum(payroll => if from <= payroll.forecast_day(today) <= to {
    payroll.amount
  } else {
    Usd(0)
  })
}

// Whether a forecast that ended on `last` would be long enough.
spec fn is_far_enough(books: Books, today: Day, last: Day) -> Bool {
  last >= today + shortest_forecast_days - 1
    and books.payrolls.all(payroll => payroll.day <= last)
    and books.bills.all(bill => has_room_for(bill, today, last))
    and books.customers.all(customer => arrive_by(books, customer, customer.invoices, today, last))
}

spec fn has_room_for(bill: Bill, today: Day, last: Day) -> Bool {
  bill.last_free_day(today) + usual_extension_days <= last
    and (bill.decided_day(today) else today) <= last
}

spec fn arrive_by(
  books: Books,
  customer: Customer,
  invoices: [Invoice],
  today: Day,
  last: Day,
) -> Bool {
  invoices.all(invoice => (books.arrival(customer, invoice, today) else today) <= last)
}

// With Everything, the forecast runs to this day, which is past everything in the books.
pub fn last_day_needed(books: Books, today: Day) -> Day {
  claim every day: Day { (result <= day) == is_far_enough(books, today, day) }
  claim is_far_enough(books, today, result)

  var last = today + shortest_forecast_days - 1
  for payroll in books.payrolls { last = max(last, payroll.day) }
  for bill in books.bills {
    last = max(last, bill.last_free_day(today) + usual_extension_days)
    last = max(last, bill.decided_day(today) else today)
  }

  for customer in books.customers {
    spec so_far = last
    for seen, invoice in customer.invoices {
      invariant every day: Day {
        (last <= day)
          == (so_far <= day and arrive_by(books, customer, customer.invoices[..seen], today, day))
      }

      last = max(last, books.arrival(customer, invoice, today) else today)
    }
  }

  last
}

// Weeks run on to the next payroll. If they didn't, a bill could be put off to their last day and
// leave a payroll short on the next.
pub fn forecast_end(books: Books, today: Day, ahead: PlanAhead) -> Day {
  spec everything = last_day_needed(books, today)
  claim today <= result <= everything
  claim if ahead.weeks is some(weeks) {
    last = today + 7 * weeks - 1
    if books.payrolls.any(payroll => payroll.day >= last) {
      result >= last
        and books.payrolls.any(payroll => payroll.day == result)
        and books.payrolls.all(payroll => payroll.day < last or payroll.day >= result)
    } else {
      result == min(last, everything)
    }
  } else {
    result == everything
  }

  // A payroll is left out only if the forecast ends on another.
  claim books.payrolls.all(payroll => payroll.day <= result)
    or books.payrolls.any(payroll => payroll.day == result)

  needed = last_day_needed(books, today)
  last_of_weeks = today + 7 * (ahead.weeks else return needed) - 1
  next =
    books.payrolls.filter(payroll => payroll.day >= last_of_weeks).min_by(payroll => payroll.day)
  min(next?.day else last_of_weeks, needed)
}

// Which payrolls are in the forecast doesn't depend on the bills.
pub proof fn has_the_same_payrolls(after: Books, before: Books, today: Day, payroll: Payroll) {
  require after == Books { ..before, bills: after.bills } and before.payrolls.has(payroll)
  require payroll.day <= forecast_end(after, today, after.plan_ahead)
  claim payroll.day <= forecast_end(before, today, before.plan_ahead)
}

// Verdicts whose days are within the forecast don't make it any longer.
pub proof fn needs_no_more_days(after: Books, before: Books, today: Day) {
  require after == Books { ..before, bills: after.bills } and after.bills.size == before.bills.size
  require every i, bill in after.bills {
    bill.terms == before.bills[i].terms
      and (bill.decided_day(today) else today) <= last_day_needed(before, today)
  }

  claim last_day_needed(after, today) <= last_day_needed(before, today)
}

pub fn before_bills(books: Books, today: Day) -> Forecast {
  before_bills_through(books, today, forecast_end(books, today, books.plan_ahead))
}

pub fn before_bills_through(books: Books, today: Day, last_day: Day) -> Forecast {
  claim result.first_day == today and result.opening == books.cash
  claim result.last_day() == last_day
  claim every row in result.rows {
    row.receipts == received(books, today, row.day, row.day)
      and row.payroll == wages(books.payrolls, today, row.day, row.day)
      and row.bills == 0
      and row.balance
        == books.cash
          + received(books, today, today, row.day)
          - wages(books.payrolls, today, today, row.day)
  }

  var forecast = Forecast(books.cash, today, last_day)
  enter_payrolls(edit forecast, books.payrolls, today)
  enter_receipts(edit forecast, books, today)
  forecast
}

fn enter_payrolls(edit forecast: Forecast, payrolls: [Payroll], today: Day) {
  claim forecast.has_gained(old forecast, :payroll, (from, to) => wages(payrolls, today, from, to))

  for done, payroll in payrolls {
    invariant forecast.has_gained(
      old forecast,
      :payroll,
      (from, to) => wages(payrolls[..done], today, from, to),
    )

    forecast.enter(:payroll, payroll.forecast_day(today), payroll.amount)
  }
}

fn enter_receipts(edit forecast: Forecast, books: Books, today: Day) {
  claim forecast.has_gained(old forecast, :receipt, (from, to) => received(books, today, from, to))

  for customer in books.customers { enter_invoices(edit forecast, books, customer, today) }
}

fn enter_invoices(edit forecast: Forecast, books: Books, customer: Customer, today: Day) {
  claim forecast.has_gained(
    old forecast,
    :receipt,
    (from, to) => received_from(books, customer, customer.invoices, today, from, to),
  )

  for invoice in customer.invoices {
    day = books.arrival(customer, invoice, today) else continue
    forecast.enter(:receipt, day, invoice.amount)
  }
}
