import ./fixtures { DrawnBooks, today }
import ./sample { sample_books }

test "a backup reads back as it was" (drawn: DrawnBooks) {
  books = drawn.any_books()
  expect read_backup(write_backup(books), today) == books
}

test "a file that's damaged, or that breaks a rule, is refused" {
  sound = json.encode(sample_books(today))
  (part, damaged) = each(
    (`"cash"`, `"money"`),
    (`"id":2,`, `"id":1,`),
    (`"next_id":30`, `"next_id":28`),
    (`"amount":6200.00`, `"amount":-6200.00`),
    ("\"last_day\":{today + 1}", "\"last_day\":{today + 17}"),
  )
  expect read_backup(sound, today) is not none and sound.contains(part)
  expect read_backup(sound.replace(part, damaged), today) is none
}
