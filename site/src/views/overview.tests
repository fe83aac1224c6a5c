import test_tabs
import ../rules/books { Books }
import ../rules/fixtures { bill_of, books_with, decided, terms_of, today }
import ../rules/sample { sample_books }
import ../rules/terms { Terms }
import ../visits { open_sample, open_with, texts }

with test_tabs

test "the overview has the sample's figures" {
  tab = open_sample()
  expect texts(tab, ".headline h2, .headline p") == [
    "Every payroll is covered",
    "The tightest is on Fri, Mar 19, and leaves $4,874.19. The plan needs more time on 1 bill.",
  ]
  expect texts(tab, ".figures dt") == ["In the bank", "Lowest, Mar 19", "Discounts", "Late fees"]
  expect texts(tab, ".figures dd") == ["$41,250.80", "$4,874.19", "$173.31", "$0.00"]
}

test "fees are added up, and a bill with no date is owned up to" {
  late = bill_of(Terms { ..terms_of(400, 5), flat_fee: 12.50 })
  too_large = bill_of(Terms { ..terms_of(5000, -1), flat_fee: 30 })
  tab = open_with(books_with([late, too_large]))
  expect texts(tab, ".figures dd") == ["$1,000.00", "$300.00", "$0.00", "$12.50"]
  expect texts(tab, ".caveat") == [
    "The forecast leaves out 1 bill with no date, for $5,030.00.",
    "Your payroll dates run out within three weeks. Add the next ones.",
  ]
}

test "the headline says what's wrong, and whose doing it is" {
  (books, title) = each(
    (
      Books { ..books_with([]), cash: 650 },
      "Payroll on Mar 11 is $50.00 short, even with no bills paid",
    ),
    (
      books_with([decided(terms_of(320, 5), 5)]),
      "Your verdicts leave payroll on Mar 11 $20.00 short",
    ),
    (books_with([decided(terms_of(320, 12), 12)]), "The account is $20.00 overdrawn on Mar 13"),
    (Books { ..books_with([]), payrolls: [] }, "There's no payroll to protect yet"),
  )
  expect texts(open_with(books), ".headline h2") == [title]
}

test "a payment that's put off past the last payroll comes with a warning" {
  var books = sample_books(today)
  books.payrolls.truncate(3)
  expect texts(open_with(books), ".caveat")
    == ["The plan has 1 payment after your last payroll date. Add the next payrolls to be sure."]
}
