// Runs of bills, payrolls or payments, which are entered once and repeat.
import ./books { Books, Place, Run }
import ./days { Day, date_of }
import ./entry { most_days_ahead, refuse }

pub table Rhythm  | label: Str {
  once            | "Just once"
  weekly          | "Every week"
  every_two_weeks | "Every two weeks"
  twice_a_month   | "On the 15th and the last day"
  monthly         | "Every month"
}

// The days of a run, in order. Fails if the count that was typed is out of bounds.
pub fn run_days(first: Day, rhythm: Rhythm, typed_count: Str, today: Day) -> List<Day> {
  if rhythm == :once { return [first] }

  count = typed_count.trim().to_int() else 0
  if not (1 <= count <= 53) { fail refuse("count", "Enter a number from 1 to 53.") }
  var days: List<Day> = [first]
  while days.size < count { days.push(next_day(rhythm, days)) }
  if days.any(day => day > today + most_days_ahead) {
    fail refuse("count", "That runs past a year from now. Enter fewer.")
  }

  days
}

// Months are counted from the first date, so that a run on the 31st returns to it after February.
fn next_day(rhythm: Rhythm, days: [Day]) -> Day {
  (first, last) = (days[0], days[days.size - 1])
  match rhythm {
    :once => panic("what happens just once has no next day")
    :weekly => last + 7
    :every_two_weeks => last + 14
    :twice_a_month => next_half_month(last)
    :monthly => (date_of(first).plus_months(days.size) else panic("it's within years")).day_number()
  }
}

fn next_half_month(day: Day) -> Day {
  next = date_of(day + 1)
  (if next.day <= 15 { next.with_day(15) } else { next.year_month().last_day() }).day_number()
}

// The run of the items that are about to be added on these days. One item alone makes no run.
pub fn new_run(books: Books, days: [Day]) -> Run {
  if days.size > 1 { books.next_id } else { none }
}

// How much of a run an edit or a deletion is for.
pub table Reach  | label: Str {
  just_this      | "Just this one"
  this_and_later | "This and later ones"
}

// Whether what's done to the item at `chosen` is done to the one at `other` too.
pub fn Reach.goes_on_to(self, chosen: Place, other: Place) -> Bool {
  // It never reaches an earlier item, one of another run, or one that's in no run.
  claim if result {
    other.id > chosen.id and other.run is some(run) and chosen.run == run
  }

  claim if self == :just_this { not result }

  self == :this_and_later
    and chosen.run is not none
    and other.run == chosen.run
    and other.id > chosen.id
}

// A field of a later item, once the form has taken that field from `was` to `now`.
pub fn passed_on<T: Equal + Copy>(own: T, was: T, now: T) -> T {
  if now == was { own } else { now }
}
