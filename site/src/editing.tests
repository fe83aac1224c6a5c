// A form can stay open while another tab changes the books under it.
import test_tabs { css, open_tab }
import ./rules/books { Bill, Books, Payroll }
import ./rules/fixtures { bill_of, books_with, decided, terms_of, today }
import ./visits { open_check_in, open_sample, open_with, texts }

with test_tabs

const out_of_date =
  "This has been changed or removed since the form was opened, so it wasn't saved."

test "a payment that another tab ticked off isn't expected again" {
  first = open_with(books_with([bill_of(terms_of(1200, 25))]))
  first.click("Cash")
  first.click("Edit Slow Co payment due Mar 16")
  second = open_tab("/")
  open_check_in(second)
  second.click(css("summary"))
  second.click("Slow Co, Mar 21")
  second.click("Save balance")
  first.click("Save payment")

  // Payroll leaves $800 of the $1,500, so the bill would only fit if the $500 came twice.
  expect texts(second, ".cash, .bills .plan") == ["$1,500.00", "Ask for time Suggested"]
  expect texts(first, "dialog [role=alert]") == [out_of_date]
}

test "a bill that another tab marked paid isn't owed again" {
  first = open_with(books_with([decided(terms_of(100, 0), 0)]))
  first.click("Open Acme")
  first.click("Edit")
  second = open_tab("/")
  second.click("Calendar")
  second.click("Mark Acme paid")
  first.click("Save bill")
  expect texts(first, ".cash, .bills .plan") == ["$900.00"]
  expect texts(first, "dialog [role=alert]") == [out_of_date]
}

// Its bill has the same id as the sample's first.
fn other_books() -> Books {
  Books { ..books_with([]), bills: [Bill { ..bill_of(terms_of(50, 3)), id: 1 }] }
}

test "a bill from books that have been replaced isn't saved over another" {
  first = open_sample()
  first.click("Edit")
  first.type("Amount ($)", "12,000")
  second = open_with(other_books())
  first.click("Save bill")
  expect texts(second, ".bill-card h3, .bill-card .amount") == ["Acme", "$50.00"]
  expect texts(first, "dialog [role=alert]") == [out_of_date]
  expect first.value("Amount ($)") == "12,000"
}

test "a tick from books that have been replaced doesn't strike off something else" {
  payroll = Payroll { id: 1, day: today - 3, amount: 700 }
  first = open_with(Books { ..books_with([]), payrolls: [payroll] })
  open_check_in(first)
  expect first.is_checked("Payroll, Feb 26")
  second = open_with(other_books())
  first.click("Save balance")
  expect texts(second, ".cash, .bill-card h3") == ["$1,000.00", "Acme"]
}
