// The totals of a plan, and how it stands.
import ./books { Payroll, PlanAhead }
import ./days { Day }
import ./forecast { Row }
import ./money { Usd }
import ./outlook { before_bills, forecast_end }
import ./plan { Plan, Slot, cash_left }
import ./status { status_of }

// A plan that looks no further than this says little about payroll.
const days_of_payroll_wanted = 21

// The day on which the forecast counts a bill, if it does.
fn counted_day(plan: Plan, slot: Slot) -> Day? {
  day = try slot.day
  if plan.forecast.covers(day) { day } else { none }
}

pub fn discounts_caught(plan: Plan) -> Usd {
  plan.slots.sum(
    slot => counted_day(plan, slot).map(day => slot.bill.terms.discount_on(day)) else 0
  )
}

pub fn late_fees(plan: Plan) -> Usd {
  plan.slots.sum(slot => counted_day(plan, slot).map(day => slot.bill.terms.fee_on(day)) else 0)
}

// The bills that the forecast leaves out, because they need a day and have none.
pub fn undated(plan: Plan) -> List<Slot> {
  plan.slots.filter(slot => status_of(plan, slot) is :ask_for_time | :leave_unpaid)
}

// What those bills would cost today.
pub fn undated_total(plan: Plan) -> Usd {
  undated(plan).sum(slot => slot.bill.terms.price_on(plan.today))
}

// What customers owe that the forecast doesn't count, because they're later than usual.
pub fn overdue_receipts(plan: Plan) -> Usd {
  plan.books.customers.sum(customer => {
    customer.invoices
      .filter(invoice => plan.books.arrival(customer, invoice, plan.today) is none)
      .sum(invoice => invoice.amount)
  })
}

pub fn needs_more_payrolls(plan: Plan) -> Bool {
  plan.books.payrolls.all(payroll => payroll.day < plan.today + days_of_payroll_wanted)
}

// The payments that come after the last payroll, which no payroll has been able to test.
pub fn untested_count(plan: Plan) -> Size {
  last = plan.books.payrolls.map(payroll => payroll.day).max() else return 0
  plan.slots.count(slot => slot.day is some(day) and day > last)
}

// Each case has the day that shows it best. `covered` has the payroll that leaves the least.
pub type Standing =
  | short_without_bills(Row)
  | short_by_verdicts(Row)
  | overdrawn(Row)
  | covered(Row)
  | no_payroll

spec fn left_without_bills(plan: Plan, day: Day) -> Usd {
  cash_left(plan.books, [], plan.today, day)
}

pub fn standing(plan: Plan) -> Standing {
  spec forecast = plan.forecast
  claim if result is :covered(_) | :no_payroll {
    every row in forecast.rows { row.balance >= 0 }
  }

  // A short payroll is always reported, and is only blamed on the verdicts if they cause it.
  claim (result is :short_without_bills(_))
    == any row in forecast.rows { row.payroll > 0 and left_without_bills(plan, row.day) < 0 }
  claim (result is :short_without_bills(_) | :short_by_verdicts(_))
    == any row in forecast.rows { row.payroll > 0 and row.balance < 0 }

  // Each case has the right day, and that day's balance.
  claim match result {
    :short_without_bills(shown) => shown.balance == left_without_bills(plan, shown.day)
      and forecast.is_first(
        shown.day,
        row => row.payroll > 0 and left_without_bills(plan, row.day) < 0,
      )
    :short_by_verdicts(shown) => forecast.rows.has(shown)
      and forecast.is_first(shown.day, row => row.payroll > 0 and row.balance < 0)
    :overdrawn(shown) =>
      forecast.rows.has(shown) and forecast.is_first(shown.day, row => row.balance < 0)
    :covered(shown) => forecast.rows.has(shown)
      and shown.payroll > 0
      and every row in forecast.rows { row.payroll <= 0 or shown.balance <= row.balance }
    :no_payroll => every row in forecast.rows { row.payroll <= 0 }
  }

  if before_bills(plan.books, plan.today).rows.first_where(is_short) is some(row) {
    return :short_without_bills(row)
  }

  rows = plan.forecast.rows
  if rows.first_where(is_short) is some(row) { return :short_by_verdicts(row) }
  if rows.first_where(row => row.balance < 0) is some(row) { return :overdrawn(row) }
  tightest = rows.filter(row => row.payroll > 0).min_by(row => row.balance)
  if tightest is some(row) { :covered(row) } else { :no_payroll }
}

fn is_short(row: Row) -> Bool { row.payroll > 0 and row.balance < 0 }

// The longest setting whose forecast would end before this day, if any would.
pub fn setting_that_leaves_out(plan: Plan, day: Day) -> PlanAhead? {
  PlanAhead.all.last_where(ahead => forecast_end(plan.books, plan.today, ahead) < day)
}

spec fn would_be_short(plan: Plan, payroll: Payroll) -> Bool {
  payroll.amount > 0 and plan.left_if_carried_on(payroll.forecast_day(plan.today)) < 0
}

// The day of the first payroll past the end of the forecast that would be short, if any would.
pub fn short_past_the_end(plan: Plan) -> Row? {
  claim if result is some(shown) {
    shown.day > plan.forecast.last_day()
      and shown.balance == plan.left_if_carried_on(shown.day)
      and any payroll in plan.books.payrolls {
        payroll.day == shown.day and would_be_short(plan, payroll)
      }
  }

  claim every payroll in plan.books.payrolls {
    if payroll.day > plan.forecast.last_day() and would_be_short(plan, payroll) {
      result is some(shown) and shown.day <= payroll.day
    }
  }

  last_day = plan.forecast.last_day()
  if plan.books.payrolls.all(payroll => payroll.day <= last_day) { return none }
  carried = plan.carried_on()
  prove every payroll in plan.books.payrolls {
    if payroll.day > last_day and would_be_short(plan, payroll) {
      carried.covers(payroll.day) and is_short(carried.rows[payroll.day - plan.today])
    }
  }

  carried.rows.first_where(row => row.day > last_day and is_short(row))
}

// Whatever the setting, there's a warning if the plan would leave any payroll short.
pub proof fn no_short_payroll_goes_unreported(plan: Plan, payroll: Payroll) {
  require plan.books.payrolls.has(payroll) and would_be_short(plan, payroll)
  claim if standing(plan) returns headline {
    if short_past_the_end(plan) returns warning {
      headline is :short_without_bills(_) | :short_by_verdicts(_) or warning is not none
    }
  }

  if payroll.day <= plan.forecast.last_day() {
    row = plan.forecast.rows[payroll.forecast_day(plan.today) - plan.today]
    prove plan.left_if_carried_on(row.day) == row.balance
    prove row.day == payroll.forecast_day(plan.today) and row.payroll > 0 and row.balance < 0
  }
}
