// The order in which the bills are put to the founder.
import ./books { Bill, Id }
import ./days { Day }
import ./planner { discount_day }

// The bills' positions, by the next date on which each has something to lose.
pub fn queue_order(bills: [Bill], today: Day) -> List<Size> {
  List
    .filled_by(bills.size, index => Size(index))
    .sorted_by(index => discount_day(bills[index], today) else bills[index].terms.due)
}

// The first bill that needs a verdict, starting after the given one and going round to the top.
pub fn next_undecided(bills: [Bill], today: Day, after: Id?) -> Id? {
  order = queue_order(bills, today)
  start = order.find_where(index => bills[index].id == after).map(place => place + 1) else 0
  index = try (order[start..] + order[..start]).first_where(index => bills[index].verdict is none)
  bills[index].id
}
