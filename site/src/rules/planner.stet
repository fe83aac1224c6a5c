// Looks for good dates for the bills that have no verdict. It only proposes them, and
// `Plan.recommend` decides, so a mistake here can cost a discount but can't cost a payroll.
import ./books { Books }
import ./days { Day }
import ./fitting {
  by_priority, find_room, improve, is_dated_if_it_fits, is_well_placed, keep_improving,
  take_discounts,
}
import ./fridays { is_same_or_on_friday, misses_no_friday, move_to_fridays }
import ./plan { Plan, is_distant }
import ./ways { keeps_no_bill_late }

pub fn make_plan(books: Books, today: Day) -> Plan {
  // All that's claimed of a Plan is about its own books and day, so they have to be these.
  claim result.books == books and result.today == today
  claim every index in 0..result.slots.size { is_dated_if_it_fits(result, index) }
  claim keeps_no_bill_late(result)
  claim every index in 0..result.slots.size { misses_no_friday(result, index) }
  claim every index, slot in result.slots {
    is_same_or_on_friday(slot, plan_by_terms(books, today).slots[index])
  }

  // Fridays come last, so that they get only the cash that no other bill needs.
  var plan = plan_by_terms(books, today)
  move_to_fridays(edit plan)
  plan
}

// The plan for a bank that sent payments on every day of the week.
pub fn plan_by_terms(books: Books, today: Day) -> Plan {
  claim result.books == books and result.today == today
  claim every index in 0..result.slots.size { is_well_placed(result, index) }
  claim keeps_no_bill_late(result)

  var plan = Plan(books, today)
  queue = by_priority(books.bills, today)
  near = queue.filter(index => not is_distant(books.bills[index], plan.forecast))
  find_room(edit plan, near.filter(index => books.bills[index].is_critical))
  find_room(edit plan, near.filter(index => not books.bills[index].is_critical))

  // Discounts come after that, so that they get the cash that's left.
  if near.size < queue.size { settle_near_bills(edit plan, near, queue) }
  take_discounts(edit plan, queue)
  keep_improving(edit plan, queue)
  plan
}

// Gives the near bills their final days, so that the distant ones get only the cash that's left.
// A distant bill's discount can compete with theirs, unless one of them would be late for it.
fn settle_near_bills(edit plan: Plan, near: [Size], queue: [Size]) {
  var shared = copy plan
  take_discounts(edit shared, queue)
  while improve(edit shared, near) {}

  take_discounts(edit plan, near)
  keep_improving(edit plan, near)
  if near.any(index => is_put_off(shared, plan, index)) { return }

  // Making way for a critical bill can put another off, so they're compared again.
  keep_improving(edit shared, near)
  if not near.any(index => is_put_off(shared, plan, index)) { plan = shared }
}

// Whether a bill is late in `plan`, and later than it is in `other`.
fn is_put_off(plan: Plan, other: Plan, index: Size) -> Bool {
  slot = plan.slots[index]
  other_day = other.slots[index].day else return false
  (slot.day else return true) > max(other_day, slot.bill.last_free_day(plan.today))
}
