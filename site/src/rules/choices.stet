// The ways to deal with one bill, each tested against the forecast.
import ./books { Verdict }
import ./days { Day, friday_before }
import ./forecast { Forecast, Risk, Row }
import ./outlook { usual_extension_days }
import ./plan { Plan, Slot }
import ./safe_days { first_safe_day_from, is_first_safe_day }
import ./status { status_of }

pub table Timing | title: Str {
  today          | "Pay today"
  discount       | "Last discount day"
  due            | "On the due date"
  grace          | "After the grace period"
  friday         | "The Friday before"
  other          | "On your own date"
  ask            | "Ask for more time"
}

// `lowest` is the low point of the forecast if this is chosen. A choice with no day is to hold the
// bill.
pub data Choice { key timing: Timing, day: Day?, lowest: Row, risk: Risk? }

pub fn Choice.verdict(self) -> Verdict {
  claim if result is :pay_on(day) { @day == day } else { @day is none }

  if @day is some(day) { :pay_on(day) } else { :hold }
}

// Tests one day for a bill, with every other bill left where it is.
pub fn weigh(plan: Plan, index: Size, timing: Timing, day: Day) -> Choice {
  require plan.forecast.covers(day)
  spec rows = plan.with_payment(index, day).rows
  claim result.day == day and result.timing == timing
  claim rows.has(result.lowest) and every row in rows { result.lowest.balance <= row.balance }
  claim result.risk == plan.with_payment(index, day).risk(plan.books.cushion, day)
  claim (result.risk is none) == plan.is_safe_day(plan.slots[index], day)

  // A day that's shown as safe overdraws nothing.
  claim if result.risk is none {
    every row in rows { row.balance >= 0 }
  }

  forecast = plan.with_payment(index, day)
  Choice { timing, day, lowest: forecast.lowest(), risk: forecast.risk(plan.books.cushion, day) }
}

// The choices in order of date. The day that the bill has in the plan is among them, unless it's
// past the end.
pub fn choices_for(plan: Plan, index: Size) -> List<Choice> {
  claim every choice in result {
    if choice.day is some(day) { plan.forecast.covers(day) }
  }

  var choices = named_days(plan, index)
    .filter(entry => plan.forecast.covers(entry.1))
    .map(((timing, day)) => weigh(plan, index, timing, day))
  if ask_for_time(plan, index) is some(choice) { choices.push(choice) }
  choices
}

// The days that would be choices too, if the forecast went that far.
pub fn days_past_the_end(plan: Plan, index: Size) -> List<(Timing, Day)> {
  var days = named_days(plan, index)
  if status_of(plan, plan.slots[index]).day_past_terms() is some(day) { days.push((:ask, day)) }
  days.filter(entry => not plan.forecast.covers(entry.1))
}

fn named_days(plan: Plan, index: Size) -> List<(Timing, Day)> {
  slot = plan.slots[index]
  candidates: List<(Timing, Day?)> = [
    (:today, plan.today),
    (:due, slot.bill.terms.due),
    (:grace, slot.bill.terms.last_grace_day()),
    (:discount, slot.bill.discount_day(plan.today)),
    (:friday, planned_friday(slot)),
    (:other, slot.day),
  ]

  var named = List<(Timing, Day)>()
  for (timing, candidate) in candidates {
    day = candidate else continue
    is_free = plan.today <= day <= slot.bill.last_free_day(plan.today)
    if is_free and not named.any(other => other.1 == day) { named.push((timing, day)) }
  }

  named.sorted_by(entry => entry.1)
}

// The bill's day, if that's the Friday before a weekend day that its terms name. It goes by the
// date alone, so that a suggestion keeps its name as a verdict.
fn planned_friday(slot: Slot) -> Day? {
  (planned, terms) = (try slot.day, slot.bill.terms)
  named: List<Day> = [terms.discount?.last_day else terms.due, terms.due, terms.last_grace_day()]
  if named.any(day => friday_before(day) == planned) { planned } else { none }
}

// A bill that's held, or is planned past its terms, keeps what it has. Any other is offered the
// first safe day past its terms, or two weeks past if it could be paid on its last free day.
pub spec fn is_day_to_ask_for(plan: Plan, slot: Slot, offered: Day?) -> Bool {
  free_day = max(slot.bill.terms.due + slot.bill.terms.grace_days, plan.today)
  if slot.bill.verdict == some(:hold) or (slot.day is some(day) and day > free_day) {
    return offered == slot.day
  }

  first = free_day + (if plan.is_safe_day(slot, free_day) { 14 } else { 1 })
  is_first_safe_day(plan, slot, first, offered)
}

// There's nothing to offer if the founder has already asked for a day past the end.
fn ask_for_time(plan: Plan, index: Size) -> Choice? {
  spec slot = plan.slots[index]
  claim if result is some(choice) {
    choice.timing == :ask and is_day_to_ask_for(plan, slot, choice.day)
  } else {
    is_day_to_ask_for(plan, slot, slot.day)
      and slot.day is some(day)
      and not plan.forecast.covers(day)
  }

  if day_to_ask_for(plan, index) is some(day) {
    return if plan.forecast.covers(day) { weigh(plan, index, :ask, day) } else { none }
  }

  Choice { timing: :ask, day: none, lowest: plan.without(index).lowest(), risk: none }
}

fn day_to_ask_for(plan: Plan, index: Size) -> Day? {
  claim is_day_to_ask_for(plan, plan.slots[index], result)

  slot = plan.slots[index]

  // Keep this a pattern. In a page built by Stet 56, `== some(:hold)` is true of `:pay_on` too.
  if slot.bill.verdict is some(:hold) { return none }
  if status_of(plan, slot).day_past_terms() is some(day) { return day }

  free_day = slot.bill.last_free_day(plan.today)
  extension = if plan.can_pay(index, free_day) { usual_extension_days } else { 1 }
  first_safe_day_from(plan, index, free_day + extension)
}

// The forecast that goes with a choice's day.
pub fn forecast_for(plan: Plan, index: Size, day: Day?) -> Forecast {
  if day is some(chosen) and plan.forecast.covers(chosen) {
    plan.with_payment(index, chosen)
  } else {
    plan.without(index)
  }
}

// How a bill would fare if it were paid on a certain day.
pub type Outcome = discount | on_time | late | unsafe

// The outcome for each day of the forecast, beginning with today.
pub fn outcomes_by_day(plan: Plan, index: Size) -> List<Outcome> {
  (others, bill) = (plan.without(index), plan.slots[index].bill)
  others.rows.map(row => {
    if not others.can_afford(row.day, bill.terms.price_on(row.day), plan.books.cushion) {
      Outcome.unsafe
    } else if bill.terms.discount_on(row.day) > 0 {
      Outcome.discount
    } else if row.day > bill.terms.last_grace_day() {
      Outcome.late
    } else {
      Outcome.on_time
    }
  })
}
