import ./fixtures { today }
import ./planner { make_plan }

test "the sample tells the same story on any day of the week" {
  first_visit = today - each(0..7)
  plan = make_plan(sample_books(first_visit), first_visit)
  expect plan.slots.map(slot => slot.day.map(day => day - today)) == [16, 2, 3, 7, 37, 10, 25]
}
