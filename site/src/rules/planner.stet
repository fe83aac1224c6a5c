// Looks for good dates for the bills that have no verdict. It only proposes them, and
// `Plan.recommend` decides, so a mistake here can cost a discount but can't cost a payroll.
import ./books { Bill, Books }
import ./days { Day, friday_before }
import ./plan { Plan, Slot, is_distant, may_suggest }
import ./safe_days { days_from, first_safe_day, stays_unsafe }
import ./ways {
  find_way, has_all_waits, has_no_way, is_kept_late, is_late, keeps_no_bill_late,
  paying_sooner_opens_no_way, possible_waits,
}

// Whether a bill that has no verdict is left with no day only if it fits on none that it may have.
pub spec fn is_dated_if_it_fits(plan: Plan, index: Size) -> Bool {
  slot = plan.slots[index]
  slot.bill.verdict is not none or slot.day is not none or fits_on_no_day(plan, slot)
}

spec fn fits_on_no_day(plan: Plan, slot: Slot) -> Bool {
  every row in plan.forecast.rows {
    not (may_suggest(slot.bill, plan.forecast, row.day) and plan.is_safe_day(slot, row.day))
  }
}

// Whether a bill is suggested for a day past its discount only if the discount's last isn't safe.
spec fn misses_no_discount(plan: Plan, index: Size) -> Bool {
  slot = plan.slots[index]
  if slot.bill.verdict is none
      and slot.day is some(day)
      and slot.bill.terms.discount is some(offer) {
    not (plan.today <= offer.last_day < day and plan.is_safe_day(slot, offer.last_day))
  }
}

// What holds of each bill once `improve` has nothing left to move.
spec fn is_settled(plan: Plan, index: Size) -> Bool {
  index < plan.slots.size and is_dated_if_it_fits(plan, index) and misses_no_discount(plan, index)
}

// Whether a bill is suggested for a weekend within its terms only if that Friday won't do.
spec fn misses_no_friday(plan: Plan, index: Size) -> Bool {
  slot = plan.slots[index]
  if slot.bill.verdict is none and slot.day is some(day) and friday_before(day) is some(friday) {
    day > slot.bill.terms.due + slot.bill.terms.grace_days
      or friday < plan.today
      or not plan.is_safe_day(slot, friday)
  }
}

// Whether a slot is as it was, or has had its suggestion moved from a weekend within its terms to
// the Friday before, at the same price.
spec fn is_same_or_on_friday(slot: Slot, was: Slot) -> Bool {
  terms = was.bill.terms
  slot == was
    or (slot.bill == was.bill
      and was.bill.verdict is none
      and was.day is some(day)
      and day <= terms.due + terms.grace_days
      and friday_before(day) is some(friday)
      and slot.day == friday
      and terms.cents_on(friday) == terms.cents_on(day))
}

pub fn make_plan(books: Books, today: Day) -> Plan {
  // All that's claimed of a Plan is about its own books and day, so they have to be these.
  claim result.books == books and result.today == today
  claim every index in 0..result.slots.size { is_dated_if_it_fits(result, index) }
  claim keeps_no_bill_late(result)
  claim every index in 0..result.slots.size { misses_no_friday(result, index) }
  claim every index, slot in result.slots {
    is_same_or_on_friday(slot, plan_by_terms(books, today).slots[index])
  }

  // Fridays come last, so that they get only the cash that no other bill needs.
  var plan = plan_by_terms(books, today)
  move_to_fridays(edit plan)
  plan
}

// The plan for a bank that sent payments on every day of the week.
fn plan_by_terms(books: Books, today: Day) -> Plan {
  claim result.books == books and result.today == today
  claim every index in 0..result.slots.size { is_settled(result, index) }
  claim keeps_no_bill_late(result)

  var plan = Plan(books, today)
  queue = by_priority(books.bills, today)
  near = queue.filter(index => not is_distant(books.bills[index], plan.forecast))
  find_room(edit plan, near.filter(index => books.bills[index].is_critical))
  find_room(edit plan, near.filter(index => not books.bills[index].is_critical))

  // Discounts come after that, so that they get the cash that's left.
  if near.size < queue.size { settle_near_bills(edit plan, near, queue) }
  take_discounts(edit plan, queue)
  settle(edit plan, queue)
  plan
}

// A saving on one bill can make room for another, though a third may have to wait for that. Each
// move is to a better day, or leaves fewer bills late, counting critical ones first. So this ends.
fn settle(edit plan: Plan, queue: [Size]) {
  claim plan.books == old plan.books and plan.today == old plan.today
  claim every index in queue { is_settled(plan, index) and has_no_way(plan, index) }

  while improve(edit plan, queue) or make_way(edit plan, queue) {}
}

// A payment that's set for a weekend goes out on Monday, which may be too late for its terms. It
// stays there only if `Plan.recommend` refuses its Friday, which has then passed or isn't safe.
fn move_to_fridays(edit plan: Plan) {
  proved require keeps_no_bill_late(plan)
  proved require every index in 0..plan.slots.size { is_settled(plan, index) }
  claim plan.books == old plan.books and plan.today == old plan.today
  claim every index, slot in plan.slots { is_same_or_on_friday(slot, (old plan).slots[index]) }
  claim every index in 0..plan.slots.size { is_settled(plan, index) }
  claim every index in 0..plan.slots.size { misses_no_friday(plan, index) }
  claim keeps_no_bill_late(plan)

  queue = by_priority(plan.books.bills, plan.today)
  for done, index in queue {
    invariant plan.books == old plan.books and plan.today == old plan.today
    invariant every i, slot in plan.slots { is_same_or_on_friday(slot, (old plan).slots[i]) }
    invariant every i in 0..plan.slots.size { is_settled(plan, i) }
    invariant every earlier in queue[..done] { misses_no_friday(plan, earlier) }
    invariant keeps_no_bill_late(plan)

    move_to_friday(edit plan, index)
  }
}

fn move_to_friday(edit plan: Plan, index: Size) {
  proved require keeps_no_bill_late(plan)
  proved require every i in 0..plan.slots.size { is_settled(plan, i) }
  claim plan.books == old plan.books and plan.today == old plan.today
  claim every i, slot in plan.slots { is_same_or_on_friday(slot, (old plan).slots[i]) }
  claim every i in 0..plan.slots.size { is_settled(plan, i) }
  claim misses_no_friday(plan, index)
  claim keeps_no_bill_late(plan)
  claim every i in 0..plan.slots.size {
    if misses_no_friday(old plan, i) { misses_no_friday(plan, i) }
  }

  slot = plan.slots[index]
  day = slot.day else return
  if day <= slot.bill.terms.last_grace_day() and friday_before(day) is some(friday) {
    spec before = plan
    if plan.recommend(index, friday) {
      // If Friday were cheaper, the bill would have been given its discount's last day.
      spec terms = before.slots[index].bill.terms
      prove terms.cents_on(friday) == terms.cents_on(day)
      prove every i in 0..plan.slots.size { has_no_new_safe_day(plan, before, i) } by {
        paying_sooner_makes_no_room(plan, before, index, day, friday, i)
      }

      prove every late in 0..plan.slots.size {
        every other in 0..plan.slots.size { not is_kept_late(plan, late, other) }
      } by {
        paying_sooner_opens_no_way(plan, before, index, day, friday, late, other)
      }
    }
  }
}

spec fn has_no_new_safe_day(plan: Plan, before: Plan, index: Size) -> Bool {
  every day: Day {
    if plan.is_safe_day(plan.slots[index], day) { before.is_safe_day(before.slots[index], day) }
  }
}

proof fn paying_sooner_makes_no_room(
  plan: Plan,
  before: Plan,
  moved: Size,
  from: Day,
  to: Day,
  index: Size,
) {
  require plan.books == before.books and plan.today == before.today
  require index < plan.slots.size and moved < plan.slots.size and plan.today <= to <= from
  require before.slots[moved].day == from and plan.slots[moved].day == to
  require every i, slot in plan.slots { i == moved or slot == before.slots[i] }
  require plan.slots[moved].bill.terms.cents_on(to) == plan.slots[moved].bill.terms.cents_on(from)
  claim has_no_new_safe_day(plan, before, index)

  prove plan.slots == before.slots.with_item_at(moved, plan.slots[moved])
  prove every at, row in before.forecast.rows {
    plan.forecast.rows[at].day == row.day
      and plan.left_without(plan.slots[index], plan.forecast.rows[at])
        <= before.left_without(before.slots[index], row)
  }
}

// Gives the near bills their final days, so that the distant ones get only the cash that's left.
// A distant bill's discount can compete with theirs, unless one of them would be late for it.
fn settle_near_bills(edit plan: Plan, near: [Size], queue: [Size]) {
  var shared = copy plan
  take_discounts(edit shared, queue)
  while improve(edit shared, near) {}

  take_discounts(edit plan, near)
  settle(edit plan, near)
  if near.any(index => is_put_off(shared, plan, index)) { return }

  // Making way for a critical bill can put another off, so they're compared again.
  settle(edit shared, near)
  if not near.any(index => is_put_off(shared, plan, index)) { plan = shared }
}

// Whether a bill is late in `plan`, and later than it is in `other`.
fn is_put_off(plan: Plan, other: Plan, index: Size) -> Bool {
  slot = plan.slots[index]
  other_day = other.slots[index].day else return false
  (slot.day else return true) > max(other_day, slot.bill.last_free_day(plan.today))
}

// The best rates come first.
fn take_discounts(edit plan: Plan, queue: [Size]) {
  for index in queue.sorted_by(index => -discount_percent(plan.slots[index].bill)) {
    slot = plan.slots[index]
    day = slot.bill.discount_day(plan.today) else continue
    if slot.day is not none or plan.is_later(slot) { _ = plan.recommend(index, day) }
  }
}

// The bills that have no verdict. Those whose lateness costs the most per dollar come first.
fn by_priority(bills: [Bill], today: Day) -> List<Size> {
  claim every index, bill in bills { bill.verdict is not none or result.has(index) }

  var queue = List<Size>()
  for index, bill in bills {
    if bill.verdict is none { queue.push(index) }
  }

  queue.sorted_by(index => {
    bill = bills[index]
    (
      not bill.is_critical,
      -cost_of_delay(bill, today),
      bill.last_free_day(today),
      bill.terms.amount.units,
    )
  })
}

// What a month past its last free day would add to a bill, in millionths of its amount.
fn cost_of_delay(bill: Bill, today: Day) -> Int {
  free_day = bill.last_free_day(today)
  added = bill.terms.fee_on(free_day + 30) - bill.terms.fee_on(free_day)
  added.units * 1_000_000 / max(bill.terms.amount.units, 1)
}

fn discount_percent(bill: Bill) -> Int { bill.terms.discount?.percent.units else 0 }

// Fits in as many bills as it can without asking for time, each as late as it can go for free. The
// rest then get the first day that there's cash for.
fn find_room(edit plan: Plan, queue: [Size]) {
  for index in queue {
    _ = recommend_first(edit plan, index, free_days(plan.slots[index].bill, plan.today).reversed())
  }

  for index in queue {
    if plan.slots[index].day is none {
      _ = recommend_first(edit plan, index, all_days(plan, index))
    }
  }
}

// Moves each bill to a better day, if there's cash for one. Returns whether any moved.
fn improve(edit plan: Plan, queue: [Size]) -> Bool {
  claim result or every index in queue { is_settled(plan, index) }

  var has_moved = false
  for done, index in queue {
    invariant has_moved or every earlier in queue[..done] { is_settled(plan, earlier) }

    days = all_days(plan, index)
    better_days = days[..(days.find_where(day => day == plan.slots[index].day) else days.size)]
    if recommend_first(edit plan, index, better_days) { has_moved = true }
  }

  has_moved
}

// Brings each late bill within its terms, if it can by having one other suggestion wait. Returns
// whether any moved.
fn make_way(edit plan: Plan, queue: [Size]) -> Bool {
  claim plan.books == old plan.books and plan.today == old plan.today
  claim result or identical(plan, old plan)
  claim result or every late in queue { has_no_way(plan, late) }

  var waits = possible_waits(plan), has_moved = false
  for done, late in queue {
    invariant plan.books == old plan.books and plan.today == old plan.today
    invariant has_moved or (identical(plan, old plan) and has_all_waits(plan, waits))
    invariant has_moved or every earlier in queue[..done] { has_no_way(plan, earlier) }

    if not is_late(plan, plan.slots[late]) { continue }
    (other, day) = find_way(plan, late, waits) else continue
    plan.withdraw(other)
    if not plan.recommend(late, day) { panic("find_way gives only a safe day") }

    // A distant bill reads "Later" for now, since it gets only the cash that's left.
    if not is_distant(plan.slots[other].bill, plan.forecast) {
      _ = recommend_first(edit plan, other, all_days(plan, other))
    }

    waits.retain(wait => wait.index != late and wait.index != other)
    has_moved = true
  }

  has_moved
}

fn recommend_first(edit plan: Plan, index: Size, days: [Day]) -> Bool {
  claim result or identical(plan, old plan)
  claim result
    or days.all(day => not plan.is_safe_day(plan.slots[index], day))
    or days.any(day => not may_suggest(plan.slots[index].bill, plan.forecast, day))

  day = first_safe_day(plan, index, days) else return false
  plan.recommend(index, day)
}

// The days that are worth trying, best first.
fn all_days(plan: Plan, index: Size) -> List<Day> {
  spec slot = plan.slots[index]
  claim every day in result { may_suggest(slot.bill, plan.forecast, day) }
  claim if every day in result { not plan.is_safe_day(slot, day) } { fits_on_no_day(plan, slot) }
  claim if slot.bill.terms.discount is some(offer) and plan.forecast.covers(offer.last_day) {
    result.first() == offer.last_day
  }

  bill = plan.slots[index].bill
  if is_distant(bill, plan.forecast) {
    return free_days(bill, plan.today).filter(day => may_suggest(bill, plan.forecast, day))
  }

  first_late_day = bill.last_free_day(plan.today) + 1
  days = free_days(bill, plan.today) + days_from(plan, first_late_day)

  spec has_none = every day in days { not plan.is_safe_day(slot, day) }
  prove every row in plan.forecast.rows { not (has_none and plan.is_safe_day(slot, row.day)) } by {
    if has_none and row.day >= first_late_day { stays_unsafe(plan, index, first_late_day, row.day) }
  }

  days
}

fn free_days(bill: Bill, today: Day) -> List<Day> {
  var days: List<Day> = [max(bill.terms.due, today), bill.last_free_day(today)]
  if bill.discount_day(today) is some(day) { days.insert(0, day) }
  days
}
