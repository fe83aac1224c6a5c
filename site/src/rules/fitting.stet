// Fits bills into a plan, each on the best day that there's cash for. A `queue` is the positions of
// the bills to fit in, with the most pressing first.
import ./books { Bill }
import ./days { Day }
import ./plan { Plan, Slot, is_distant, may_suggest }
import ./safe_days { days_from, first_safe_day, stays_unsafe }
import ./ways { find_way, has_all_waits, has_no_way, is_late, possible_waits }

// Whether a bill that has no verdict is left with no day only if it fits on none that it may have.
pub spec fn is_dated_if_it_fits(plan: Plan, index: Size) -> Bool {
  slot = plan.slots[index]
  slot.bill.verdict is not none or slot.day is not none or fits_on_no_day(plan, slot)
}

spec fn fits_on_no_day(plan: Plan, slot: Slot) -> Bool {
  every row in plan.forecast.rows {
    not (may_suggest(slot.bill, plan.forecast, row.day) and plan.is_safe_day(slot, row.day))
  }
}

// Whether a bill is suggested for a day past its discount only if the discount's last isn't safe.
spec fn misses_no_discount(plan: Plan, index: Size) -> Bool {
  slot = plan.slots[index]
  if slot.bill.verdict is none
      and slot.day is some(day)
      and slot.bill.terms.discount is some(offer) {
    not (plan.today <= offer.last_day < day and plan.is_safe_day(slot, offer.last_day))
  }
}

// What holds of each bill once `improve` has nothing left to move.
pub spec fn is_well_placed(plan: Plan, index: Size) -> Bool {
  index < plan.slots.size and is_dated_if_it_fits(plan, index) and misses_no_discount(plan, index)
}

// The bills that have no verdict. Those whose lateness costs the most per dollar come first.
pub fn by_priority(bills: [Bill], today: Day) -> List<Size> {
  claim every index, bill in bills { bill.verdict is not none or result.has(index) }

  var queue = List<Size>()
  for index, bill in bills {
    if bill.verdict is none { queue.push(index) }
  }

  queue.sorted_by(index => {
    bill = bills[index]
    (
      not bill.is_critical,
      -cost_of_delay(bill, today),
      bill.last_free_day(today),
      bill.terms.amount.units,
    )
  })
}

// What a month past its last free day would add to a bill, in millionths of its amount.
fn cost_of_delay(bill: Bill, today: Day) -> Int {
  free_day = bill.last_free_day(today)
  added = bill.terms.fee_on(free_day + 30) - bill.terms.fee_on(free_day)
  added.units * 1_000_000 / max(bill.terms.amount.units, 1)
}

// Fits in as many bills as it can without asking for time, each as late as it can go for free. The
// rest then get the first day that there's cash for.
pub fn find_room(edit plan: Plan, queue: [Size]) {
  for index in queue {
    _ = recommend_first(edit plan, index, free_days(plan.slots[index].bill, plan.today).reversed())
  }

  for index in queue {
    if plan.slots[index].day is none {
      _ = recommend_first(edit plan, index, days_to_try(plan, index))
    }
  }
}

// The best rates come first.
pub fn take_discounts(edit plan: Plan, queue: [Size]) {
  for index in queue.sorted_by(index => -discount_percent(plan.slots[index].bill)) {
    slot = plan.slots[index]
    day = slot.bill.discount_day(plan.today) else continue
    if slot.day is not none or plan.is_later(slot) { _ = plan.recommend(index, day) }
  }
}

fn discount_percent(bill: Bill) -> Int { bill.terms.discount?.percent.units else 0 }

// A saving on one bill can make room for another, though a third may have to wait for that. Each
// move is to a better day, or leaves fewer bills late, counting critical ones first. So this ends.
pub fn keep_improving(edit plan: Plan, queue: [Size]) {
  claim plan.books == old plan.books and plan.today == old plan.today
  claim every index in queue { is_well_placed(plan, index) and has_no_way(plan, index) }

  while improve(edit plan, queue) or make_way(edit plan, queue) {}
}

// Moves each bill to a better day, if there's cash for one. Returns whether any moved.
pub fn improve(edit plan: Plan, queue: [Size]) -> Bool {
  claim result or every index in queue { is_well_placed(plan, index) }

  var has_moved = false
  for done, index in queue {
    invariant has_moved or every earlier in queue[..done] { is_well_placed(plan, earlier) }

    days = days_to_try(plan, index)
    better_days = days[..(days.find_where(day => day == plan.slots[index].day) else days.size)]
    if recommend_first(edit plan, index, better_days) { has_moved = true }
  }

  has_moved
}

// Brings each late bill within its terms, if it can by having one other suggestion wait. Returns
// whether any moved.
fn make_way(edit plan: Plan, queue: [Size]) -> Bool {
  claim plan.books == old plan.books and plan.today == old plan.today
  claim result or identical(plan, old plan)
  claim result or every late in queue { has_no_way(plan, late) }

  var waits = possible_waits(plan), has_moved = false
  for done, late in queue {
    invariant plan.books == old plan.books and plan.today == old plan.today
    invariant has_moved or (identical(plan, old plan) and has_all_waits(plan, waits))
    invariant has_moved or every earlier in queue[..done] { has_no_way(plan, earlier) }

    if not is_late(plan, plan.slots[late]) { continue }
    (other, day) = find_way(plan, late, waits) else continue
    plan.withdraw(other)
    if not plan.recommend(late, day) { panic("find_way gives only a safe day") }

    // A distant bill reads "Later" for now, since it gets only the cash that's left.
    if not is_distant(plan.slots[other].bill, plan.forecast) {
      _ = recommend_first(edit plan, other, days_to_try(plan, other))
    }

    waits.retain(wait => wait.index != late and wait.index != other)
    has_moved = true
  }

  has_moved
}

fn recommend_first(edit plan: Plan, index: Size, days: [Day]) -> Bool {
  claim result or identical(plan, old plan)
  claim result
    or days.all(day => not plan.is_safe_day(plan.slots[index], day))
    or days.any(day => not may_suggest(plan.slots[index].bill, plan.forecast, day))

  day = first_safe_day(plan, index, days) else return false
  plan.recommend(index, day)
}

// The days that are worth trying, best first.
fn days_to_try(plan: Plan, index: Size) -> List<Day> {
  spec slot = plan.slots[index]
  claim every day in result { may_suggest(slot.bill, plan.forecast, day) }
  claim if every day in result { not plan.is_safe_day(slot, day) } { fits_on_no_day(plan, slot) }
  claim if slot.bill.terms.discount is some(offer) and plan.forecast.covers(offer.last_day) {
    result.first() == offer.last_day
  }

  bill = plan.slots[index].bill
  if is_distant(bill, plan.forecast) {
    return free_days(bill, plan.today).filter(day => may_suggest(bill, plan.forecast, day))
  }

  first_late_day = bill.last_free_day(plan.today) + 1
  days = free_days(bill, plan.today) + days_from(plan, first_late_day)

  spec has_none = every day in days { not plan.is_safe_day(slot, day) }
  prove every row in plan.forecast.rows { not (has_none and plan.is_safe_day(slot, row.day)) } by {
    if has_none and row.day >= first_late_day { stays_unsafe(plan, index, first_late_day, row.day) }
  }

  days
}

fn free_days(bill: Bill, today: Day) -> List<Day> {
  var days: List<Day> = [max(bill.terms.due, today), bill.last_free_day(today)]
  if bill.discount_day(today) is some(day) { days.insert(0, day) }
  days
}
