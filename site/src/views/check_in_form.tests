import test_tabs { BrowserTab, css, open_tab, wait }
import ../rules/books { Books }
import ../rules/fixtures {
  bill_of, books_with, decided, ruinous_books, terms_of, today, with_discount,
}
import ../rules/sample { sample_books }
import ../visits { open_with, texts }

with test_tabs

// The sample as it was left last Monday, when Paper Kite was to be paid at its discount.
fn a_week_later() -> BrowserTab {
  var books = Books { ..sample_books(today - 7), is_sample: false }
  books.bills[1].verdict = :pay_on(today - 5)
  open_with(books)
}

test "a week later, the page asks what happened, and works out the balance" {
  tab = a_week_later()
  expect tab.is_visible(
    "You last checked the balance 7 days ago. Tick off what has happened since."
  )
  tab.click("Check in")
  expect texts(tab, "form > .tick")
    == ["Paper Kite Design Feb 24 −$4,656.00", "Payroll Feb 26 −$18,400.00"]
  expect tab.is_checked("Payroll, Feb 26") and not tab.is_checked("Paper Kite Design, Feb 24")
  tab.click("Paper Kite Design, Feb 24")
  tab.click(css("summary"))
  tab.click("Northwind Clinics, Mar 3")
  expect tab.is_visible("Leave it blank if $39,694.80 is right.")
  tab.click("Save balance")
  expect texts(tab, ".cash") == ["$39,694.80"] and not tab.is_visible("Check in")
  expect tab.count(css(".bills .plan")) == 6
  tab.click("Cash")
  expect tab.count(css(".payrolls li")) == 3 and tab.count(css(".invoices li")) == 4
}

test "the bank's own figure and a cushion can be typed in" {
  tab = open_with(books_with([bill_of(terms_of(250, 5))]))
  tab.click(css(".cash"))
  tab.type("In the bank now ($)", "a lot")
  tab.type("Cushion ($)", "100")
  tab.click("Save balance")
  expect texts(tab, "dialog [role=alert]") == ["Enter an amount such as 1,250.00."]
  tab.type("In the bank now ($)", "1,040.10")
  tab.click("Save balance")
  expect texts(tab, ".cash") == ["$1,040.10"]
  expect texts(tab, ".choice .outcome")[1] == "$9.90 under your cushion on Mar 11"
}

test "a tab that's left open overnight drops yesterday's discount" {
  tab = open_with(books_with([decided(with_discount(terms_of(100, 9), 2, 0), 0)]))
  expect texts(tab, ".figures dd")[1..3] == ["$202.00", "$2.00"]
  wait(15h + 1m)
  expect texts(tab, ".figures dd")[1..3] == ["$200.00", "$0.00"] and tab.is_visible("Check in")
}

test "ticks that would take the balance past its limit need the bank's own figure" {
  tab = open_with(ruinous_books())
  tab.click(css(".cash"))
  for number in 1..=4 { tab.click("Lender {number}, Mar 1") }
  tab.click("Save balance")
  expect texts(tab, "dialog [role=alert]")
    == ["That would take the balance past $1 trillion, so nothing was changed."]
  expect tab.count(css(".bills .plan")) == 5
  tab.type("In the bank now ($)", "-20")
  tab.click("Save balance")
  expect texts(tab, ".cash") == ["−$20.00"] and tab.count(css(".bills .plan")) == 1
}

test "a bill that's ticked here while another tab marks it paid is paid once" {
  first = open_with(books_with([decided(terms_of(100, 0), 0)]))
  first.click(css(".cash"))
  first.click("Acme, Mar 1")
  second = open_tab("/")
  second.click("Calendar")
  second.click("Mark Acme paid")
  first.click("Save balance")
  expect texts(first, ".cash") == ["$900.00"] and texts(second, ".cash") == ["$900.00"]
}
