// With weeks chosen, a distant bill is one whose terms run past the forecast's end, and the others
// are near. This decides whether the distant bills' discounts may compete for the near ones' cash.
import ./fitting { improve, keep_improving, take_discounts }
import ./plan { Plan }

// Gives the near bills their final days. The plan with every bill's discount wins, unless it puts a
// near bill off. Then the near bills go first, and the distant ones get only the cash that's left.
pub fn place_near_bills(take start: Plan, near: [Size], queue: [Size]) -> Plan {
  near_first = with_near_discounts(start, near)
  with_all_discounts(start, near, queue, near_first) else near_first
}

fn with_near_discounts(take plan: Plan, near: [Size]) -> Plan {
  take_discounts(edit plan, near)
  keep_improving(edit plan, near)
  plan
}

// This is none if it puts any near bill off, compared with `near_first`.
fn with_all_discounts(take plan: Plan, near: [Size], queue: [Size], near_first: Plan) -> Plan? {
  take_discounts(edit plan, queue)
  while improve(edit plan, near) {}

  // It has to do as well before any bill makes way, so that none makes way for a distant discount.
  if near.any(index => is_put_off(plan, near_first, index)) { return none }

  // It has to afterward too, since making way for a critical bill can put another off.
  keep_improving(edit plan, near)
  if near.any(index => is_put_off(plan, near_first, index)) { none } else { plan }
}

// Whether a bill is late in `plan`, and later than it is in `other`.
fn is_put_off(plan: Plan, other: Plan, index: Size) -> Bool {
  slot = plan.slots[index]
  other_day = other.slots[index].day else return false
  (slot.day else return true) > max(other_day, slot.bill.last_free_day(plan.today))
}
