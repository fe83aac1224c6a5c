// Moves suggestions off weekends, to the Friday before.
import ./days { Day, friday_before }
import ./fitting { by_priority, is_well_placed }
import ./plan { Plan, Slot }
import ./ways { are_safe_together, is_kept_late, keeps_no_bill_late }

// Whether a bill is suggested for a weekend within its terms only if that Friday won't do.
pub spec fn misses_no_friday(plan: Plan, index: Size) -> Bool {
  slot = plan.slots[index]
  if slot.bill.verdict is none and slot.day is some(day) and friday_before(day) is some(friday) {
    day > slot.bill.terms.due + slot.bill.terms.grace_days
      or friday < plan.today
      or not plan.is_safe_day(slot, friday)
  }
}

// Whether a slot is as it was, or has had its suggestion moved from a weekend within its terms to
// the Friday before, at the same price.
pub spec fn is_same_or_on_friday(slot: Slot, was: Slot) -> Bool {
  terms = was.bill.terms
  slot == was
    or (slot.bill == was.bill
      and was.bill.verdict is none
      and was.day is some(day)
      and day <= terms.due + terms.grace_days
      and friday_before(day) is some(friday)
      and slot.day == friday
      and terms.cents_on(friday) == terms.cents_on(day))
}

// A payment that's set for a weekend goes out on Monday, which may be too late for its terms. It
// stays there only if `Plan.recommend` refuses its Friday, which has then passed or isn't safe.
pub fn move_to_fridays(edit plan: Plan) {
  proved require keeps_no_bill_late(plan)
  proved require every index in 0..plan.slots.size { is_well_placed(plan, index) }
  claim plan.books == old plan.books and plan.today == old plan.today
  claim every index, slot in plan.slots { is_same_or_on_friday(slot, (old plan).slots[index]) }
  claim every index in 0..plan.slots.size { is_well_placed(plan, index) }
  claim every index in 0..plan.slots.size { misses_no_friday(plan, index) }
  claim keeps_no_bill_late(plan)

  queue = by_priority(plan.books.bills, plan.today)
  for done, index in queue {
    invariant plan.books == old plan.books and plan.today == old plan.today
    invariant every i, slot in plan.slots { is_same_or_on_friday(slot, (old plan).slots[i]) }
    invariant every i in 0..plan.slots.size { is_well_placed(plan, i) }
    invariant every earlier in queue[..done] { misses_no_friday(plan, earlier) }
    invariant keeps_no_bill_late(plan)

    move_to_friday(edit plan, index)
  }
}

fn move_to_friday(edit plan: Plan, index: Size) {
  proved require keeps_no_bill_late(plan)
  proved require every i in 0..plan.slots.size { is_well_placed(plan, i) }
  claim plan.books == old plan.books and plan.today == old plan.today
  claim every i, slot in plan.slots { is_same_or_on_friday(slot, (old plan).slots[i]) }
  claim every i in 0..plan.slots.size { is_well_placed(plan, i) }
  claim misses_no_friday(plan, index)
  claim keeps_no_bill_late(plan)
  claim every i in 0..plan.slots.size {
    if misses_no_friday(old plan, i) { misses_no_friday(plan, i) }
  }

  slot = plan.slots[index]
  day = slot.day else return
  if day <= slot.bill.terms.last_grace_day() and friday_before(day) is some(friday) {
    spec before = plan
    if plan.recommend(index, friday) {
      // If Friday were cheaper, the bill would have been given its discount's last day.
      spec terms = before.slots[index].bill.terms
      prove terms.cents_on(friday) == terms.cents_on(day)
      proof paying_sooner_makes_no_room(plan, before, index, day, friday)
    }
  }
}

spec fn has_no_new_safe_day(plan: Plan, before: Plan, index: Size) -> Bool {
  every day: Day {
    if plan.is_safe_day(plan.slots[index], day) { before.is_safe_day(before.slots[index], day) }
  }
}

// Paying a bill sooner at the same price leaves no more cash on any day. So no bill gains a safe
// day, or a way to be on time.
proof fn paying_sooner_makes_no_room(plan: Plan, before: Plan, moved: Size, from: Day, to: Day) {
  require plan.books == before.books and plan.today == before.today and moved < plan.slots.size
  require plan.today <= to <= from <= plan.slots[moved].bill.terms.last_grace_day()
  require before.slots[moved].day == from and plan.slots[moved].day == to
  require every i, slot in plan.slots { i == moved or slot == before.slots[i] }
  require plan.slots[moved].bill.terms.cents_on(to) == plan.slots[moved].bill.terms.cents_on(from)
  claim every index in 0..plan.slots.size { has_no_new_safe_day(plan, before, index) }
  claim every late in 0..plan.slots.size {
    every other in 0..plan.slots.size {
      if is_kept_late(plan, late, other) { is_kept_late(before, late, other) }
    }
  }

  prove plan.slots == before.slots.with_item_at(moved, plan.slots[moved])
  prove every index, slot in plan.slots {
    every at, row in before.forecast.rows {
      plan.forecast.rows[at].day == row.day
        and plan.left_without(slot, plan.forecast.rows[at])
          <= before.left_without(before.slots[index], row)
    }
  }

  prove every late, slot in plan.slots {
    every other, rival in plan.slots {
      every day: Day {
        every later: Day {
          if late != moved
              and rival.day is some(first)
              and later >= first
              and are_safe_together(plan, slot, day, rival, later) {
            are_safe_together(
              before,
              before.slots[late],
              day,
              before.slots[other],
              if other == moved { max(later, from) } else { later },
            )
          }
        }
      }
    }
  }
}
