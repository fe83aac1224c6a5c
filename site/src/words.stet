// Phrases that several screens use.
import ./rules/books { Bill }
import ./rules/choices { Timing }
import ./rules/days { Day, short_date }
import ./rules/deletion { Target }
import ./rules/forecast { Risk }
import ./rules/money { Usd, dollars, plain_number }
import ./rules/plan { Plan, Slot }
import ./rules/status { Status, status_of, status_on }
import ./rules/terms { Terms }

// What putting a bill off is called once its supplier has refused. It's none for any other status.
pub fn refusal_title(status: Status) -> Str? {
  match status {
    :pay_late(_) => "Pay late"
    :leave_unpaid => "Leave unpaid"
    else => none
  }
}

pub fn choice_title(bill: Bill, timing: Timing, day: Day?, today: Day) -> Str {
  refusal_title(status_on(bill, day, today)) else timing.title
}

// As in "Pay Jan 27" or "Ask for Feb 17".
pub fn describe_status(status: Status, today: Day) -> Text {
  match status {
    :later => "Later"
    :on_time(day) if day == today => "Pay today"
    :on_time(day) => "Pay {short_date(day, today)}"
    :ask_for(day) => "Ask for {short_date(day, today)}"
    :ask_for_time => "Ask for time"
    :pay_late(day) => "Pay late {short_date(day, today)}"
    :leave_unpaid => "Leave unpaid"
  }
}

// What's planned for a bill, for where its name is beside it.
pub fn describe_slot(plan: Plan, slot: Slot) -> Text {
  describe_status(status_of(plan, slot), plan.today)
}

// The same with its name, as in "Pay Acme on Jan 27".
pub fn instruction(plan: Plan, slot: Slot) -> Text {
  (status, name, today) = (status_of(plan, slot), slot.bill.title(plan.today), plan.today)
  match status {
    :later => "Leave {name} until later"
    :on_time(day) if day == today => "Pay {name} today"
    :on_time(day) => "Pay {name} on {short_date(day, today)}"
    :ask_for(day) => "Ask {name} for {short_date(day, today)}"
    :ask_for_time => "Ask {name} for more time"
    :pay_late(_) | :leave_unpaid => "{describe_status(status, today)} ({name})"
  }
}

pub fn describe_target(target: Target, today: Day) -> Text {
  match target {
    :bill(bill) => "the bill from {bill.title(today)}"
    :payroll(payroll) => "the payroll on {short_date(payroll.day, today)}"
    :invoice(customer, invoice) => if invoice.run is none {
      "a payment from {customer.name}"
    } else {
      "the payment from {customer.name} (due {short_date(invoice.due, today)})"
    }
  }
}

pub fn describe_risk(risk: Risk, today: Day) -> Text {
  match risk {
    :payroll_short(day, missing) => "{short_date(day, today)} payroll {dollars(missing)} short"
    :overdrawn(day, missing) => "{dollars(missing)} overdrawn on {short_date(day, today)}"
    :under_cushion(day, missing) =>
      "{dollars(missing)} under your cushion on {short_date(day, today)}"
  }
}

// How a day's price differs from the bill's amount, as in "saves $20.00". It's none if it doesn't.
pub fn describe_adjustment(terms: Terms, day: Day) -> Text? {
  if terms.discount_on(day) > 0 { return "saves {dollars(terms.discount_on(day))}" }
  if terms.fee_on(day) > 0 { "with {dollars(terms.fee_on(day))} late fee" } else { none }
}

// A phrase for each part of a bill's terms.
pub fn describe_terms(terms: Terms, today: Day) -> List<Text> {
  var parts = List<Text>()
  if terms.discount is some(offer) {
    ending = if offer.last_day < today { "ended" } else { "through" }
    parts.push("{plain_number(offer.percent)}% off {ending} {short_date(offer.last_day, today)}")
  }

  parts.push("{if terms.due < today { "Was due" } else { "Due" }} {short_date(terms.due, today)}")
  if terms.grace_days > 0 {
    parts.push("{terms.grace_days.with_noun("day", "days")} of grace")
  }

  parts.push(describe_fee(terms))
  parts
}

fn describe_fee(terms: Terms) -> Text {
  var charges = List<Text>()
  if terms.flat_fee > 0 { charges.push(dollars(terms.flat_fee)) }
  if terms.monthly_interest > 0 {
    charges.push("{plain_number(terms.monthly_interest)}% a month")
  }

  if charges.is_empty() { "No late fee" } else { "{charges.join(" + ")} if late" }
}

// An amount that's coming in or going out, as in "+$5.00" or "−$5.00".
pub fn signed_dollars(change: Usd) -> Text {
  if change > 0 { "+{dollars(change)}" } else { dollars(change) }
}
