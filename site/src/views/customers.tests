import test_tabs { css }
import ../rules/books { Books }
import ../rules/fixtures { books_with }
import ../visits { open_with, texts }

with test_tabs

test "a new customer's payment counts as late as they usually are" {
  tab = open_with(Books { ..books_with([]), cash: 600, customers: [] })
  tab.click("Cash")
  tab.click("Add customer")
  tab.type("Name", "Orbit")
  tab.type("Days late, usually", "9")
  tab.click("Save customer")
  tab.type("Amount ($)", "150.25")
  tab.type("Due date", "2027-03-02")
  tab.click("Save payment")
  expect texts(tab, ".invoices li") == ["Expected Thu, Mar 11 Due Mar 2 $150.25"]
  expect texts(tab, ".payrolls .figure small") == ["leaves $50.25"]

  tab.click("Edit Orbit")
  tab.type("Days late, usually", "10")
  tab.click("Save customer")
  expect texts(tab, ".customer .badge") == ["Usually 10 days late"]
  expect texts(tab, ".payrolls .figure small") == ["$100.00 short"]
}

test "a payment that's later than usual is left out, and the page says so" {
  tab = open_with(books_with([]))
  tab.click("Cash")
  tab.click("Edit Slow Co payment due Mar 16")
  tab.type("Due date", "2027-02-23")
  tab.click("Save payment")
  expect texts(tab, ".invoices li") == ["Later than usual, so not counted Due Feb 23 $500.00"]
  expect texts(tab, ".caveat")
    .has("The forecast doesn't count $500.00 from customers who are later than usual.")
  expect texts(tab, ".payrolls .figure small") == ["leaves $300.00"]
}

test "a customer can't be entered twice" {
  tab = open_with(books_with([]))
  tab.click("Cash")
  tab.click("Add customer")
  tab.type("Name", "slow co")
  tab.press("enter")
  expect texts(tab, "dialog [role=alert]") == ["There's already a customer with that name."]
}

test "a payment or a whole customer can be deleted" {
  tab = open_with(books_with([]))
  tab.click("Cash")
  tab.click("Delete Slow Co payment due Mar 16")
  expect tab.count(css(".invoices li")) == 0 and tab.count(css(".customer")) == 1
  tab.click("Delete Slow Co")
  expect tab.count(css(".customer")) == 0
}
