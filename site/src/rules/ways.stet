// Looks for a way to bring a late bill within its terms, by having one other suggestion wait.
import ./books { Bill }
import ./days { Day }
import ./forecast { Row }
import ./money { Usd }
import ./plan { Plan, Slot }
import ./status { status_of }

// Whether an undecided bill is suggested past its terms, or has no day though it needs one.
pub fn is_late(plan: Plan, slot: Slot) -> Bool {
  spec last_grace_day = slot.bill.terms.due + slot.bill.terms.grace_days
  claim result
    == (slot.bill.verdict is none
      and if slot.day is some(day) {
        day > plan.today and day > last_grace_day
      } else {
        last_grace_day <= plan.forecast.last_day()
      })

  slot.bill.verdict is none and status_of(plan, slot).misses_terms()
}

// Whether a late bill could safely be on time on `day`, if one other suggestion waited until
// `later`. That has to be within its terms, unless only the late bill is critical. A day past the
// forecast's end stands for none.
spec fn is_way(plan: Plan, late: Size, day: Day, other: Size, later: Day) -> Bool {
  (slot, rival) = (plan.slots[late], plan.slots[other])
  late != other
    and is_late(plan, slot)
    and plan.today <= day <= max(plan.today, slot.bill.terms.due + slot.bill.terms.grace_days)
    and rival.bill.verdict is none
    and rival.day is some(from)
    and later >= from
    and (later <= rival.bill.terms.due + rival.bill.terms.grace_days
      or (slot.bill.is_critical and not rival.bill.is_critical))
    and are_safe_together(plan, slot, day, rival, later)
}

pub spec fn is_kept_late(plan: Plan, late: Size, other: Size) -> Bool {
  any day: Day {
    any later: Day { is_way(plan, late, day, other, later) }
  }
}

// Whether moving both bills would overdraw no day, and keep the cushion from the first one on.
pub spec fn are_safe_together(plan: Plan, slot: Slot, day: Day, rival: Slot, later: Day) -> Bool {
  every row in plan.forecast.rows {
    needed = (if row.day < day { 0 } else { slot.bill.terms.cents_on(day) })
      + (if row.day < later { 0 } else { rival.bill.terms.cents_on(later) })
      + (if row.day < day and row.day < later { 0 } else { plan.books.cushion.units })
    plan.left_without(slot, row) + plan.left_without(rival, row) - row.balance.units >= needed
  }
}

pub spec fn has_no_way(plan: Plan, late: Size) -> Bool {
  late < plan.slots.size
    and every other in 0..plan.slots.size { not is_kept_late(plan, late, other) }
}

pub spec fn keeps_no_bill_late(plan: Plan) -> Bool {
  every late in 0..plan.slots.size { has_no_way(plan, late) }
}

// The bill at `index` could wait, and not be paid `freed` on `from`, but `price` on `to`.
pub data Wait { index: Size, from: Day, freed: Usd, to: Day, price: Usd, is_past_terms: Bool }

pub spec fn has_all_waits(plan: Plan, waits: [Wait]) -> Bool {
  every index, slot in plan.slots {
    slot.bill.verdict is not none or has_waits_of(plan, index, waits)
  }
}

spec fn has_waits_of(plan: Plan, index: Size, waits: [Wait]) -> Bool {
  bill = plan.slots[index].bill
  has_wait(plan, index, bill.last_free_day(plan.today), waits)
    and (if bill.terms.discount is some(offer) { has_wait(plan, index, offer.last_day, waits) })
    and (bill.is_critical or has_wait(plan, index, plan.forecast.last_day() + 1, waits))
}

spec fn has_wait(plan: Plan, index: Size, to: Day, waits: [Wait]) -> Bool {
  if plan.slots[index].day is some(from) and to >= from {
    any wait in waits {
      wait.index == index and wait.to == to and wait.is_current(plan)
    }
  }
}

spec fn Wait.is_current(self, plan: Plan) -> Bool {
  @index < plan.slots.size
    and plan.slots[@index].day == @from
    and @from >= plan.today
    and @freed.units == plan.slots[@index].bill.terms.cents_on(@from)
    and @price.units == plan.slots[@index].bill.terms.cents_on(@to)
    and @is_past_terms == (@to > plan.slots[@index].bill.last_free_day(plan.today))
}

// Those that do the least harm come first: within a bill's terms, or else of one that's already
// late, and then the cheapest and the smallest.
pub fn possible_waits(plan: Plan) -> List<Wait> {
  claim has_all_waits(plan, result)

  var waits = List<Wait>()
  for index, slot in plan.slots {
    invariant every i, earlier in plan.slots[..index] {
      earlier.bill.verdict is not none or has_waits_of(plan, i, waits)
    }

    if slot.bill.verdict is none { waits += waits_of(plan, index) }
  }

  waits.sorted_by(wait => {
    is_on_time = not is_late(plan, plan.slots[wait.index])
    (wait.is_past_terms, is_on_time, wait.price - wait.freed, wait.freed)
  })
}

// To wait until past the forecast's end is to be put off for as long as it takes.
fn waits_of(plan: Plan, index: Size) -> List<Wait> {
  claim plan.slots[index].bill.verdict is not none or has_waits_of(plan, index, result)

  bill = plan.slots[index].bill
  from = plan.slots[index].day else return []
  var days = last_days_at_each_price(bill, plan.today)
  if not bill.is_critical { days.push(plan.forecast.last_day() + 1) }
  days.filter(to => to >= from).map(to => Wait {
    index,
    from,
    freed: bill.terms.price_on(from),
    to,
    price: bill.terms.price_on(to),
    is_past_terms: to > bill.last_free_day(plan.today),
  })
}

// Within a bill's terms, no other day leaves more cash than one of these.
fn last_days_at_each_price(bill: Bill, today: Day) -> List<Day> {
  free_day = bill.last_free_day(today)
  if bill.discount_day(today) is some(day) { [day, free_day] } else { [free_day] }
}

// The first bill whose wait would let this one be on time, and the day that this one would have.
pub fn find_way(plan: Plan, late: Size, waits: [Wait]) -> (Size, Day)? {
  claim if result is none and has_all_waits(plan, waits) { has_no_way(plan, late) }

  bill = plan.slots[late].bill
  days = last_days_at_each_price(bill, plan.today)
  found = days.filter_map(day => first_wait(plan, late, day, waits).map(at => (at, day)))

  prove every other in 0..plan.slots.size {
    every day: Day {
      every later: Day {
        not (found.is_empty()
          and has_all_waits(plan, waits)
          and is_way(plan, late, day, other, later))
      }
    }
  } by {
    last_days_will_do(plan, late, day, other, later)
  }

  (at, day) = try found.min()
  (waits[at].index, day)
}

// Where the first wait is that would make this day safe for the late bill.
fn first_wait(plan: Plan, late: Size, day: Day, waits: [Wait]) -> Size? {
  claim result is not none or every wait in waits {
    not (wait.is_open_to(late, plan.slots[late].bill)
      and wait.is_current(plan)
      and are_safe_together(plan, plan.slots[late], day, plan.slots[wait.index], wait.to))
  }

  (bill, cushion) = (plan.slots[late].bill, plan.books.cushion)
  forecast = plan.with_payment(late, day)

  prove every i, row in forecast.rows {
    row.day == plan.forecast.rows[i].day
      and row.balance.units
        == plan.left_without(plan.slots[late], plan.forecast.rows[i])
          - (if row.day < day { 0 } else { bill.terms.cents_on(day) })
  }

  // The lowest row rules out most waits, which saves going through the rest.
  lowest = forecast.lowest()
  waits.find_where(wait => {
    wait.is_open_to(late, bill)
      and wait.makes_safe(lowest, day, cushion)
      and forecast.rows.all(row => wait.makes_safe(row, day, cushion))
  })
}

fn Wait.is_open_to(self, late: Size, bill: Bill) -> Bool {
  @index != late and (bill.is_critical or not @is_past_terms)
}

spec fn last_day_at_same_price(plan: Plan, bill: Bill, day: Day) -> Day {
  if bill.terms.discount is some(offer) and day <= offer.last_day {
    offer.last_day
  } else {
    bill.last_free_day(plan.today)
  }
}

// If any two days will do, so will the last ones at their prices. A bill that's put off needs none.
proof fn last_days_will_do(plan: Plan, late: Size, day: Day, other: Size, later: Day) {
  require late < plan.slots.size and other < plan.slots.size

  spec slot = plan.slots[late]
  spec rival = plan.slots[other]
  spec latest = if later <= rival.bill.last_free_day(plan.today) {
    last_day_at_same_price(plan, rival.bill, later)
  } else {
    plan.forecast.last_day() + 1
  }

  claim if is_way(plan, late, day, other, later) {
    are_safe_together(plan, slot, last_day_at_same_price(plan, slot.bill, day), rival, latest)
  }
}

// Whether this wait leaves enough on one row of a forecast that has another bill moved to `day`.
fn Wait.makes_safe(self, row: Row, day: Day, cushion: Usd) -> Bool {
  var balance = row.balance
  if row.day >= @from { balance += @freed }
  if row.day >= @to { balance -= @price }
  balance >= if row.day >= min(day, @to) { cushion } else { 0 }
}
