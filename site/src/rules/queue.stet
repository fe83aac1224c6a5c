// The order in which the bills are put to the founder.
import ./books { Id }
import ./plan { Plan, Slot }

// The bills' positions, by the next date on which each has something to lose. Those that read
// "Later" come last.
pub fn queue_order(plan: Plan) -> List<Size> {
  List.filled_by(plan.slots.size, index => Size(index)).sorted_by(index => {
    slot = plan.slots[index]
    (plan.is_later(slot), slot.bill.discount_day(plan.today) else slot.bill.terms.due)
  })
}

fn needs_verdict(plan: Plan, slot: Slot) -> Bool {
  slot.bill.verdict is none and not plan.is_later(slot)
}

pub fn undecided_count(plan: Plan) -> Size { plan.slots.count(slot => needs_verdict(plan, slot)) }

pub fn later_count(plan: Plan) -> Size { plan.slots.count(slot => plan.is_later(slot)) }

// The first bill that needs a verdict, starting after the given one and going round to the top.
pub fn next_undecided(plan: Plan, after: Id?) -> Id? {
  (slots, order) = (plan.slots, queue_order(plan))
  start = order.find_where(index => slots[index].bill.id == after).map(place => place + 1) else 0
  index =
    try (order[start..] + order[..start]).first_where(index => needs_verdict(plan, slots[index]))
  slots[index].bill.id
}
