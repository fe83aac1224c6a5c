// Looks for good dates for the bills that have no verdict. It only proposes them, and
// `Plan.recommend` decides, so a mistake here can cost a discount but can't cost a payroll.
import ./books { Books }
import ./days { Day }
import ./distant_bills { place_near_bills }
import ./fitting {
  by_priority, find_room, is_dated_if_it_fits, is_well_placed, keep_improving, take_discounts,
}
import ./fridays { is_same_or_on_friday, misses_no_friday, move_to_fridays }
import ./plan { Plan, is_distant }
import ./ways { keeps_no_bill_late }

pub fn make_plan(books: Books, today: Day) -> Plan {
  // All that's claimed of a Plan is about its own books and day, so they have to be these.
  claim result.books == books and result.today == today
  claim every index in 0..result.slots.size { is_dated_if_it_fits(result, index) }
  claim keeps_no_bill_late(result)
  claim every index in 0..result.slots.size { misses_no_friday(result, index) }
  claim every index, slot in result.slots {
    is_same_or_on_friday(slot, plan_by_terms(books, today).slots[index])
  }

  // Fridays come last, so that they get only the cash that no other bill needs.
  var plan = plan_by_terms(books, today)
  move_to_fridays(edit plan)
  plan
}

// The plan for a bank that sent payments on every day of the week.
pub fn plan_by_terms(books: Books, today: Day) -> Plan {
  claim result.books == books and result.today == today
  claim every index in 0..result.slots.size { is_well_placed(result, index) }
  claim keeps_no_bill_late(result)

  var plan = Plan(books, today)
  queue = by_priority(books.bills, today)
  near = queue.filter(index => not is_distant(books.bills[index], plan.forecast))
  find_room(edit plan, near.filter(index => books.bills[index].is_critical))
  find_room(edit plan, near.filter(index => not books.bills[index].is_critical))

  // Discounts come after that, so that they get the cash that's left.
  if near.size < queue.size { plan = place_near_bills(plan, near, queue) }
  take_discounts(edit plan, queue)
  keep_improving(edit plan, queue)
  plan
}
