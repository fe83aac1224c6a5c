// Looks for good dates for the bills that have no verdict. It only proposes them, and
// `Plan.recommend` decides, so a mistake here can cost a discount but can't cost a payroll.
import ./books { Books }
import ./days { Day, friday_before }
import ./fitting {
  by_priority, find_room, improve, is_dated_if_it_fits, is_well_placed, keep_improving,
  take_discounts,
}
import ./plan { Plan, Slot, is_distant }
import ./ways { is_kept_late, keeps_no_bill_late, paying_sooner_opens_no_way }

// Whether a bill is suggested for a weekend within its terms only if that Friday won't do.
spec fn misses_no_friday(plan: Plan, index: Size) -> Bool {
  slot = plan.slots[index]
  if slot.bill.verdict is none and slot.day is some(day) and friday_before(day) is some(friday) {
    day > slot.bill.terms.due + slot.bill.terms.grace_days
      or friday < plan.today
      or not plan.is_safe_day(slot, friday)
  }
}

// Whether a slot is as it was, or has had its suggestion moved from a weekend within its terms to
// the Friday before, at the same price.
spec fn is_same_or_on_friday(slot: Slot, was: Slot) -> Bool {
  terms = was.bill.terms
  slot == was
    or (slot.bill == was.bill
      and was.bill.verdict is none
      and was.day is some(day)
      and day <= terms.due + terms.grace_days
      and friday_before(day) is some(friday)
      and slot.day == friday
      and terms.cents_on(friday) == terms.cents_on(day))
}

pub fn make_plan(books: Books, today: Day) -> Plan {
  // All that's claimed of a Plan is about its own books and day, so they have to be these.
  claim result.books == books and result.today == today
  claim every index in 0..result.slots.size { is_dated_if_it_fits(result, index) }
  claim keeps_no_bill_late(result)
  claim every index in 0..result.slots.size { misses_no_friday(result, index) }
  claim every index, slot in result.slots {
    is_same_or_on_friday(slot, plan_by_terms(books, today).slots[index])
  }

  // Fridays come last, so that they get only the cash that no other bill needs.
  var plan = plan_by_terms(books, today)
  move_to_fridays(edit plan)
  plan
}

// The plan for a bank that sent payments on every day of the week.
fn plan_by_terms(books: Books, today: Day) -> Plan {
  claim result.books == books and result.today == today
  claim every index in 0..result.slots.size { is_well_placed(result, index) }
  claim keeps_no_bill_late(result)

  var plan = Plan(books, today)
  queue = by_priority(books.bills, today)
  near = queue.filter(index => not is_distant(books.bills[index], plan.forecast))
  find_room(edit plan, near.filter(index => books.bills[index].is_critical))
  find_room(edit plan, near.filter(index => not books.bills[index].is_critical))

  // Discounts come after that, so that they get the cash that's left.
  if near.size < queue.size { settle_near_bills(edit plan, near, queue) }
  take_discounts(edit plan, queue)
  keep_improving(edit plan, queue)
  plan
}

// A payment that's set for a weekend goes out on Monday, which may be too late for its terms. It
// stays there only if `Plan.recommend` refuses its Friday, which has then passed or isn't safe.
fn move_to_fridays(edit plan: Plan) {
  proved require keeps_no_bill_late(plan)
  proved require every index in 0..plan.slots.size { is_well_placed(plan, index) }
  claim plan.books == old plan.books and plan.today == old plan.today
  claim every index, slot in plan.slots { is_same_or_on_friday(slot, (old plan).slots[index]) }
  claim every index in 0..plan.slots.size { is_well_placed(plan, index) }
  claim every index in 0..plan.slots.size { misses_no_friday(plan, index) }
  claim keeps_no_bill_late(plan)

  queue = by_priority(plan.books.bills, plan.today)
  for done, index in queue {
    invariant plan.books == old plan.books and plan.today == old plan.today
    invariant every i, slot in plan.slots { is_same_or_on_friday(slot, (old plan).slots[i]) }
    invariant every i in 0..plan.slots.size { is_well_placed(plan, i) }
    invariant every earlier in queue[..done] { misses_no_friday(plan, earlier) }
    invariant keeps_no_bill_late(plan)

    move_to_friday(edit plan, index)
  }
}

fn move_to_friday(edit plan: Plan, index: Size) {
  proved require keeps_no_bill_late(plan)
  proved require every i in 0..plan.slots.size { is_well_placed(plan, i) }
  claim plan.books == old plan.books and plan.today == old plan.today
  claim every i, slot in plan.slots { is_same_or_on_friday(slot, (old plan).slots[i]) }
  claim every i in 0..plan.slots.size { is_well_placed(plan, i) }
  claim misses_no_friday(plan, index)
  claim keeps_no_bill_late(plan)
  claim every i in 0..plan.slots.size {
    if misses_no_friday(old plan, i) { misses_no_friday(plan, i) }
  }

  slot = plan.slots[index]
  day = slot.day else return
  if day <= slot.bill.terms.last_grace_day() and friday_before(day) is some(friday) {
    spec before = plan
    if plan.recommend(index, friday) {
      // If Friday were cheaper, the bill would have been given its discount's last day.
      spec terms = before.slots[index].bill.terms
      prove terms.cents_on(friday) == terms.cents_on(day)
      prove every i in 0..plan.slots.size { has_no_new_safe_day(plan, before, i) } by {
        paying_sooner_makes_no_room(plan, before, index, day, friday, i)
      }

      prove every late in 0..plan.slots.size {
        every other in 0..plan.slots.size { not is_kept_late(plan, late, other) }
      } by {
        paying_sooner_opens_no_way(plan, before, index, day, friday, late, other)
      }
    }
  }
}

spec fn has_no_new_safe_day(plan: Plan, before: Plan, index: Size) -> Bool {
  every day: Day {
    if plan.is_safe_day(plan.slots[index], day) { before.is_safe_day(before.slots[index], day) }
  }
}

proof fn paying_sooner_makes_no_room(
  plan: Plan,
  before: Plan,
  moved: Size,
  from: Day,
  to: Day,
  index: Size,
) {
  require plan.books == before.books and plan.today == before.today
  require index < plan.slots.size and moved < plan.slots.size and plan.today <= to <= from
  require before.slots[moved].day == from and plan.slots[moved].day == to
  require every i, slot in plan.slots { i == moved or slot == before.slots[i] }
  require plan.slots[moved].bill.terms.cents_on(to) == plan.slots[moved].bill.terms.cents_on(from)
  claim has_no_new_safe_day(plan, before, index)

  prove plan.slots == before.slots.with_item_at(moved, plan.slots[moved])
  prove every at, row in before.forecast.rows {
    plan.forecast.rows[at].day == row.day
      and plan.left_without(plan.slots[index], plan.forecast.rows[at])
        <= before.left_without(before.slots[index], row)
  }
}

// Gives the near bills their final days, so that the distant ones get only the cash that's left.
// A distant bill's discount can compete with theirs, unless one of them would be late for it.
fn settle_near_bills(edit plan: Plan, near: [Size], queue: [Size]) {
  var shared = copy plan
  take_discounts(edit shared, queue)
  while improve(edit shared, near) {}

  take_discounts(edit plan, near)
  keep_improving(edit plan, near)
  if near.any(index => is_put_off(shared, plan, index)) { return }

  // Making way for a critical bill can put another off, so they're compared again.
  keep_improving(edit shared, near)
  if not near.any(index => is_put_off(shared, plan, index)) { plan = shared }
}

// Whether a bill is late in `plan`, and later than it is in `other`.
fn is_put_off(plan: Plan, other: Plan, index: Size) -> Bool {
  slot = plan.slots[index]
  other_day = other.slots[index].day else return false
  (slot.day else return true) > max(other_day, slot.bill.last_free_day(plan.today))
}
