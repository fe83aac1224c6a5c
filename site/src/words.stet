// Phrases that several screens use.
import ./rules/asks { needs_asking }
import ./rules/books { Bill }
import ./rules/choices { Timing }
import ./rules/days { Day, short_date }
import ./rules/deletion { Target }
import ./rules/forecast { Risk }
import ./rules/money { Usd, dollars, plain_number }
import ./rules/plan { Plan, Slot }
import ./rules/terms { Terms }

// What it's called to put a bill off to this day, or to none. Nobody is asked twice.
pub fn putting_off(bill: Bill, day: Day?) -> Str {
  if not bill.is_refused { return "Ask for" }
  if day is none { "Leave unpaid" } else { "Pay late" }
}

pub fn choice_title(bill: Bill, timing: Timing, day: Day?) -> Str {
  if bill.is_refused and timing == :ask { putting_off(bill, day) } else { timing.title }
}

// What's planned for a bill, as in "Pay Jan 27" or "Ask for Feb 17".
pub fn describe_slot(plan: Plan, slot: Slot) -> Text {
  if plan.is_later(slot) { return "Later" }
  (delay, today) = (putting_off(slot.bill, slot.day), plan.today)
  day = slot.day else return if slot.bill.is_refused { delay } else { "Ask for time" }
  if needs_asking(slot, today) { return "{delay} {short_date(day, today)}" }
  if day == today { "Pay today" } else { "Pay {short_date(day, today)}" }
}

pub fn describe_target(target: Target, today: Day) -> Text {
  match target {
    :bill(bill) => "the bill from {bill.title(today)}"
    :payroll(payroll) => "the payroll on {short_date(payroll.day, today)}"
    :invoice(customer, invoice) => if invoice.run is none {
      "a payment from {customer.name}"
    } else {
      "the payment from {customer.name} (due {short_date(invoice.due, today)})"
    }
  }
}

pub fn describe_risk(risk: Risk, today: Day) -> Text {
  match risk {
    :payroll_short(day, missing) => "{short_date(day, today)} payroll {dollars(missing)} short"
    :overdrawn(day, missing) => "{dollars(missing)} overdrawn on {short_date(day, today)}"
    :under_cushion(day, missing) =>
      "{dollars(missing)} under your cushion on {short_date(day, today)}"
  }
}

// How a day's price differs from the bill's amount, as in "saves $20.00". It's none if it doesn't.
pub fn describe_adjustment(terms: Terms, day: Day) -> Text? {
  if terms.discount_on(day) > 0 { return "saves {dollars(terms.discount_on(day))}" }
  if terms.fee_on(day) > 0 { "with {dollars(terms.fee_on(day))} late fee" } else { none }
}

// A phrase for each part of a bill's terms.
pub fn describe_terms(terms: Terms, today: Day) -> List<Text> {
  var parts = List<Text>()
  if terms.discount is some(offer) {
    ending = if offer.last_day < today { "ended" } else { "through" }
    parts.push("{plain_number(offer.percent)}% off {ending} {short_date(offer.last_day, today)}")
  }

  parts.push("{if terms.due < today { "Was due" } else { "Due" }} {short_date(terms.due, today)}")
  if terms.grace_days > 0 {
    parts.push("{terms.grace_days.with_noun("day", "days")} of grace")
  }

  parts.push(describe_fee(terms))
  parts
}

fn describe_fee(terms: Terms) -> Text {
  var charges = List<Text>()
  if terms.flat_fee > 0 { charges.push(dollars(terms.flat_fee)) }
  if terms.monthly_interest > 0 {
    charges.push("{plain_number(terms.monthly_interest)}% a month")
  }

  if charges.is_empty() { "No late fee" } else { "{charges.join(" + ")} if late" }
}

// An amount that's coming in or going out, as in "+$5.00" or "−$5.00".
pub fn signed_dollars(change: Usd) -> Text {
  if change > 0 { "+{dollars(change)}" } else { dollars(change) }
}
