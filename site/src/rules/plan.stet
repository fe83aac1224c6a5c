// A day for each bill, and the forecast that follows. A bill's day comes from the founder's
// verdict, or else from `Plan.recommend`, which is the only way in which a date is ever
// recommended.
import ./books { Bill, Books, Payroll }
import ./days { Day, friday_before }
import ./forecast { Forecast, Row }
import ./money { Usd }
import ./outlook {
  before_bills, before_bills_through, forecast_end, last_day_needed, received, wages,
}

// A bill with no day is left out of the forecast, and so is one whose verdict is past its end.
pub data Slot { bill: Bill, day: Day? }

pub fn Slot.is_recommended(self) -> Bool { @bill.verdict is none and @day is not none }

// A bill is distant if it can be paid without asking after the forecast's last day.
pub fn is_distant(bill: Bill, forecast: Forecast) -> Bool {
  claim result == (bill.terms.due + bill.terms.grace_days > forecast.last_day())

  bill.terms.last_grace_day() > forecast.last_day()
}

// A distant bill needs no day yet, so it's suggested only for one that its terms name, or for the
// Friday before that.
pub fn may_suggest(bill: Bill, forecast: Forecast, day: Day) -> Bool {
  spec terms = bill.terms
  claim if not forecast.covers(day) {
    not result
  } else if terms.due + terms.grace_days <= forecast.last_day() {
    result
  } else {
    result == any named in [terms.due, terms.discount?.last_day else terms.due] {
      named <= forecast.last_day() and (day == named or day == friday_before(named))
    }
  }

  forecast.covers(day)
    and (not is_distant(bill, forecast)
      or stands_for(day, bill.terms.due, forecast)
      or (bill.terms.discount is some(offer) and stands_for(day, offer.last_day, forecast)))
}

// A weekend day that's past the end doesn't bring its bill into the forecast.
fn stands_for(day: Day, named: Day, forecast: Forecast) -> Bool {
  day == named or (forecast.covers(named) and friday_before(named) == day)
}

pub spec fn paid(slots: [Slot], from: Day, to: Day) -> Usd {
  slots.sum(slot => paid_for(slot, from, to))
}

spec fn paid_for(slot: Slot, from: Day, to: Day) -> Usd {
  if slot.day is some(day) and from <= day <= to {
    Usd.units(1) * slot.bill.terms.cents_on(day)
  } else {
    0
  }
}

// Leaving some payments out never costs more.
pub proof fn pays_no_more(fewer: [Slot], all: [Slot], from: Day, to: Day) {
  require fewer.size == all.size
  require every i, slot in fewer {
    slot.day is none or (slot.day == all[i].day and slot.bill.terms == all[i].bill.terms)
  }

  claim paid(fewer, from, to) <= paid(all, from, to)

  if all.size > 0 {
    pays_no_more(fewer[..all.size - 1], all[..all.size - 1], from, to)
  }
}

// What's left at the end of a day, worked out from the books and not from a forecast.
pub spec fn cash_left(books: Books, slots: [Slot], today: Day, day: Day) -> Usd {
  books.cash
    + received(books, today, today, day)
    - wages(books.payrolls, today, today, day)
    - paid(slots, today, day)
}

pub type Plan {
  pub readonly books: Books,
  pub readonly today: Day,
  pub readonly slots: List<Slot>,
  pub readonly forecast: Forecast,
}
  // Every bill has a slot, and a verdict is never overruled.
  claim @slots.size == @books.bills.size
  claim every i, slot in @slots { slot.bill == @books.bills[i] }
  claim every slot in @slots {
    slot.bill.verdict is none or slot.day == slot.bill.decided_day(@today)
  }
  // The forecast ends where Plan ahead says, and has just what the books and the slots say.
  claim @forecast.first_day == @today and @forecast.opening == @books.cash
  claim @forecast.last_day() == forecast_end(@books, @today, @books.plan_ahead)
  claim if @books.plan_ahead == :everything {
    every payroll in @books.payrolls { @forecast.covers(payroll.forecast_day(@today)) }
  }
  claim every row in @forecast.rows {
    row.receipts == received(@books, @today, row.day, row.day)
      and row.payroll == wages(@books.payrolls, @today, row.day, row.day)
      and row.bills == paid(@slots, row.day, row.day)
      and row.balance == cash_left(@books, @slots, @today, row.day)
  }
  // Only a verdict can be past the end.
  claim every slot in @slots {
    if slot.bill.verdict is none and slot.day is some(day) {
      may_suggest(slot.bill, @forecast, day)
    }
  }
  // While any date is recommended, no day is overdrawn.
  claim if @slots.any(slot => slot.is_recommended()) {
    every row in @forecast.rows { row.balance >= 0 }
  }
  // From a recommended date on, the cushion is kept too.
  claim every slot in @slots {
    if slot.bill.verdict is none and slot.day is some(day) {
      every row in @forecast.rows { row.day < day or row.balance >= @books.cushion }
    }
  }

// Whether a bill reads "Later", which means that it has no day and doesn't need one yet.
pub fn Plan.is_later(self, slot: Slot) -> Bool {
  slot.bill.verdict is none and slot.day is none and is_distant(slot.bill, @forecast)
}

pub spec fn Plan.covers_forecast_payrolls(self) -> Bool {
  every payroll in @books.payrolls {
    payroll.day > @forecast.last_day()
      or cash_left(@books, @slots, @today, payroll.forecast_day(@today)) >= 0
  }
}

pub proof fn recommendations_leave_no_payroll_short(plan: Plan) {
  require plan.slots.any(slot => slot.is_recommended())
  claim plan.covers_forecast_payrolls()

  prove every payroll in plan.books.payrolls {
    payroll.day > plan.forecast.last_day()
      or cash_left(plan.books, plan.slots, plan.today, payroll.forecast_day(plan.today)) >= 0
  } by {
    if payroll.day <= plan.forecast.last_day() {
      row = plan.forecast.rows[payroll.forecast_day(plan.today) - plan.today]
      prove row.day == payroll.forecast_day(plan.today) and row.balance >= 0
    }
  }
}

// Whatever the setting, the forecast has the first payroll on or after a recommended day.
pub proof fn next_payroll_is_in_the_forecast(plan: Plan, index: Size, day: Day, next: Payroll) {
  require index < plan.slots.size and plan.slots[index].is_recommended()
  require plan.slots[index].day == day and plan.books.payrolls.has(next)
  require every payroll in plan.books.payrolls { payroll.day < day or payroll.day >= next.day }
  claim plan.forecast.covers(day) and next.day <= plan.forecast.last_day()
}

// A plan that has the founder's verdicts, and no recommendations yet.
pub fn Plan.new(books: Books, today: Day) -> Plan {
  claim result.books == books and result.today == today

  slots = books.bills.map(bill => Slot { bill, day: bill.decided_day(today) })
  var forecast = before_bills(books, today)
  enter_bills(edit forecast, slots)
  Plan { books, today, slots, forecast }
}

fn enter_bills(edit forecast: Forecast, slots: [Slot]) {
  claim forecast.has_gained(old forecast, :bill, (from, to) => paid(slots, from, to))

  for slot in slots {
    day = slot.day else continue
    forecast.enter(:bill, day, slot.bill.terms.price_on(day))
  }
}

// What's left at the end of a day, if each bill that reads "Later" is paid on its last free day.
pub spec fn Plan.left_if_carried_on(self, day: Day) -> Usd {
  cash_left(@books, @slots, @today, day) - @slots.sum(slot => @owed_later(slot, day))
}

spec fn Plan.owed_later(self, slot: Slot, day: Day) -> Usd {
  free_day = slot.bill.terms.due + slot.bill.terms.grace_days
  if slot.bill.verdict is none
      and slot.day is none
      and @today + @forecast.rows.size <= free_day <= day {
    Usd.units(1) * slot.bill.terms.cents_on(free_day)
  } else {
    0
  }
}

// The balance, carried on past the end through everything that's been entered.
pub fn Plan.carried_on(self) -> Forecast {
  claim result.first_day == @today and result.last_day() == last_day_needed(@books, @today)
  claim every row in result.rows {
    row.payroll == wages(@books.payrolls, @today, row.day, row.day)
      and row.balance == @left_if_carried_on(row.day)
  }

  var forecast = before_bills_through(@books, @today, last_day_needed(@books, @today))
  enter_bills(edit forecast, @slots)
  enter_bills(edit forecast, @later_payments())
  forecast
}

fn Plan.later_payments(self) -> List<Slot> {
  claim every day: Day {
    paid(result, @today, day) == @slots.sum(slot => @owed_later(slot, day))
  }

  var payments = List<Slot>()
  for slot in @slots {
    if @is_later(slot) {
      payments.push(Slot { ..slot, day: slot.bill.last_free_day(@today) })
    }
  }

  payments
}

// The forecast if one bill weren't paid at all.
pub fn Plan.without(self, index: Size) -> Forecast {
  claim result.has_gained(@forecast, :bill, (from, to) => -paid_for(@slots[index], from, to))

  slot = @slots[index]
  var forecast = @forecast
  if slot.day is some(day) { forecast.enter(:bill, day, -slot.bill.terms.price_on(day)) }
  forecast
}

// The forecast if one bill were paid on this day, and every other stayed where it is.
pub fn Plan.with_payment(self, index: Size, day: Day) -> Forecast {
  require @forecast.covers(day)
  claim result.has_gained(@forecast, :bill, (from, to) => {
    paid_for(Slot { ..@slots[index], day }, from, to) - paid_for(@slots[index], from, to)
  })

  var forecast = @without(index)
  forecast.enter(:bill, day, @slots[index].bill.terms.price_on(day))
  forecast
}

// Recommends this day for a bill that has no verdict, if the forecast and the cash allow. Returns
// whether it did.
pub fn Plan.recommend(edit self, index: Size, day: Day) -> Bool {
  require @slots[index].bill.verdict is none
  claim @books == old @books and @today == old @today
  claim result
    == (may_suggest(@slots[index].bill, old @forecast, day) and (old self).can_pay(index, day))
  claim if result { @slots[index].day == day } else { identical(self, old self) }
  claim every other, slot in @slots { other == index or slot == (old @slots)[other] }

  if not (may_suggest(@slots[index].bill, @forecast, day) and @can_pay(index, day)) { return false }
  @forecast = @with_payment(index, day)
  @slots[index].day = day

  true
}

// Takes back a bill's suggestion, which leaves it with no day.
pub fn Plan.withdraw(edit self, index: Size) {
  require @slots[index].bill.verdict is none
  claim @books == old @books and @today == old @today
  claim @slots == (old @slots).with_item_at(index, Slot { ..(old @slots)[index], day: none })

  @forecast = @without(index)
  @slots[index].day = none
}

// The cents that a day of the forecast would end with, if this slot's bill weren't paid.
pub spec fn Plan.left_without(self, slot: Slot, row: Row) -> Int {
  row.balance.units
    + (if slot.day is some(day) and @today <= day <= row.day {
      slot.bill.terms.cents_on(day)
    } else {
      0
    })
}

// Whether moving a bill to this day would overdraw no day, and keep the cushion from then on.
pub spec fn Plan.is_safe_day(self, slot: Slot, day: Day) -> Bool {
  every row in @forecast.rows {
    needed = if row.day < day { 0 } else { slot.bill.terms.cents_on(day) + @books.cushion.units }
    @left_without(slot, row) >= needed
  }
}

// Waiting a day only helps if money comes in.
pub proof fn waiting_needs_a_receipt(plan: Plan, index: Size, at: Size) {
  require index < plan.slots.size and 0 < at < plan.forecast.rows.size
  require plan.forecast.rows[at].receipts <= 0
  require plan.is_safe_day(plan.slots[index], plan.forecast.rows[at].day)
  claim plan.is_safe_day(plan.slots[index], plan.forecast.rows[at - 1].day)

  (slot, before, row) = (plan.slots[index], plan.forecast.rows[at - 1], plan.forecast.rows[at])
  prove row.payroll >= 0 and row.bills >= paid_for(slot, row.day, row.day)

  // The day before, the bill cost no more.
  prove slot.bill.terms.cents_on(before.day) <= slot.bill.terms.cents_on(row.day)

  // And there was no less cash to pay it with.
  prove plan.left_without(slot, row) <= plan.left_without(slot, before)
}

pub fn Plan.can_pay(self, index: Size, day: Day) -> Bool {
  claim result == @is_safe_day(@slots[index], day)

  @without(index).can_afford(day, @slots[index].bill.terms.price_on(day), @books.cushion)
}
