// Finds the first day that's safe for one bill, with every other left where it is.
import ./days { Day }
import ./plan { Plan, Slot, waiting_needs_a_receipt }

pub fn first_safe_day(plan: Plan, index: Size, days: [Day]) -> Day? {
  claim result == days.first_where(day => plan.is_safe_day(plan.slots[index], day))

  if days.is_empty() { return none }
  (others, terms) = (plan.without(index), plan.slots[index].bill.terms)

  // This step keeps the proof quick.
  prove every i, row in others.rows {
    row.day == plan.forecast.rows[i].day
      and row.balance.units == plan.left_without(plan.slots[index], plan.forecast.rows[i])
  }

  days.first_where(day => others.can_afford(day, terms.price_on(day), plan.books.cushion))
}

// This day, and each later one on which a customer pays. Waiting only helps when money comes in,
// so the first safe day is always one of these.
pub fn days_from(plan: Plan, first: Day) -> List<Day> {
  claim every day in result { day >= first and plan.forecast.covers(day) }
  claim every row in plan.forecast.rows {
    if row.day == first or (row.day > first and row.receipts > 0) { result.has(row.day) }
  }

  claim every later in 0..result.size {
    every earlier in 0..later { result[earlier] < result[later] }
  }

  plan.forecast.rows
    .filter(row => row.day == first or (row.day > first and row.receipts > 0))
    .map(row => row.day)
}

// Whether `found` is the forecast's first safe day from `first` on, or is none if it has none.
pub spec fn is_first_safe_day(plan: Plan, slot: Slot, first: Day, found: Day?) -> Bool {
  (if found is some(day) {
    day >= first and plan.forecast.covers(day) and plan.is_safe_day(slot, day)
  })
    and every row in plan.forecast.rows {
      if row.day >= first and plan.is_safe_day(slot, row.day) {
        found is some(day) and day <= row.day
      }
    }
}

pub fn first_safe_day_from(plan: Plan, index: Size, first: Day) -> Day? {
  require first >= plan.today and index < plan.slots.size
  claim is_first_safe_day(plan, plan.slots[index], first, result)

  days = days_from(plan, first)
  found = first_safe_day(plan, index, days)

  prove every row in plan.forecast.rows {
    if row.day >= first and not (found is some(day) and day <= row.day) {
      not plan.is_safe_day(plan.slots[index], row.day)
    }
  } by {
    stays_unsafe(plan, index, first, row.day)
  }

  found
}

// If the days that `days_from` gives are unsafe, so are the days between them.
pub proof fn stays_unsafe(plan: Plan, index: Size, first: Day, last: Day) {
  require index < plan.slots.size
    and plan.today <= first <= last < plan.today + plan.forecast.rows.size
  require every row in plan.forecast.rows {
    if row.day == first or (first < row.day <= last and row.receipts > 0) {
      not plan.is_safe_day(plan.slots[index], row.day)
    }
  }

  claim not plan.is_safe_day(plan.slots[index], last)
  decreases last - first

  at = last - plan.today
  prove plan.forecast.rows[at].day == last
  if last > first and plan.forecast.rows[at].receipts <= 0 {
    stays_unsafe(plan, index, first, last - 1)
    if plan.is_safe_day(plan.slots[index], last) { waiting_needs_a_receipt(plan, index, at) }
  }
}
