import test_tabs { BrowserTab, css }
import ../rules/fixtures { bill_of, books_with, terms_of, with_cash }
import ../visits { open_sample, open_with, plans, start_bill, texts, verdicts }

with test_tabs

fn start_bolt(tab: BrowserTab) { start_bill(tab, " Bolt Supply ", "$250", "2027-03-08") }

test "a new bill is opened, and tested with all its terms" {
  tab = open_with(books_with([]))
  expect tab.is_visible("No unpaid bills")
  start_bolt(tab)
  tab.type("Discount (%)", "2%")
  tab.type("Its last day", "2027-03-03")
  tab.type("Days of grace", "14")
  tab.type("Late fee ($)", "10")
  tab.type("Interest a month (%)", "1.5")
  tab.click("Critical: pay this ahead of other bills")
  tab.click("Save bill")
  expect texts(tab, ".bill-card h3") == ["Bolt Supply"]
  expect texts(tab, ".terms li") == [
    "Critical",
    "2% off through Mar 3",
    "Due Mar 8",
    "14 days of grace",
    "$10.00 + 1.5% a month if late",
  ]
  expect texts(tab, ".choice .lowest") == ["$55.00", "$55.00", "$50.00", "$300.00", "$300.00"]
}

test "a mistake is explained at its field, and nothing is saved" {
  mistakes: List<(Str, Str, Str, Str)> = [
    ("Supplier", "  ", "Supplier", "Enter a name."),
    ("Amount ($)", "0", "Amount ($)", "Enter an amount above zero."),
    ("Amount ($)", "12,50", "Amount ($)", "Enter an amount such as 1,250.00."),
    ("Amount ($)", "-5", "Amount ($)", "Enter an amount from $0 to $1 billion."),
    ("Due date", "2072-03-08", "Due date", "Enter a date within the next year."),
    ("Discount (%)", "2", "Its last day", "Enter a whole date, and check its year."),
    ("Discount (%)", "101", "Discount (%)", "Enter a percentage from 0 to 100."),
    ("Its last day", "2027-03-02", "Discount (%)", "Enter the discount, or clear its last day."),
    ("Days of grace", "1.5", "Days of grace", "Enter a whole number of days, from 0 to 365."),
  ]

  set_time_limit(120s)
  tab = open_with(books_with([]))
  start_bolt(tab)
  for (label, typed, at_fault, message) in mistakes {
    sound = tab.value(label)
    tab.type(label, typed)
    tab.click("Save bill")
    expect texts(tab, "dialog [role=alert]") == [message] and tab.is_focused(at_fault)
    tab.type(label, sound)
  }

  tab.type("Supplier", "")
  tab.click("Save bill")
  tab.press("escape")
  expect tab.is_visible("No unpaid bills")
  tab.click("Add a bill")
  expect tab.value("Amount ($)") == "" and texts(tab, "dialog [role=alert]") == []
}

test "a verdict survives a new name, but not new terms" {
  tab = open_sample()
  tab.click(css(".choice.planned"))
  tab.click("Open Kestrel Circuits")
  tab.click("Edit")
  tab.type("Supplier", "Kestrel")
  tab.click("Save bill")
  expect verdicts(tab) == ["Pay Mar 17"]
  tab.click("Edit")
  tab.type("Due date", "2027-03-01")
  tab.click("Save bill")
  expect texts(tab, "dialog [role=alert]") == ["A discount has to end by the due date."]
  tab.type("Due date", "2027-03-12")
  tab.click("Save bill")
  expect verdicts(tab) == [] and tab.count(css(".bills .plan")) == 7
}

test "a deleted bill can be brought back" {
  tab = open_sample()
  tab.click("Delete")
  expect texts(tab, ".bill-card h3") == ["Paper Kite Design"]
    and tab.count(css(".bills .plan")) == 6
  tab.click("Undo")
  expect texts(tab, ".bill-card h3") == ["Kestrel Circuits"]
}

test "a date that a supplier agreed to can be over a year ahead, but one that's typed can't" {
  tab = open_with(with_cash(10_000, [bill_of(terms_of(1000, 360))]))
  tab.click(css(".choice[data-timing=ask]"))
  expect plans(tab) == ["Ask for Mar 9, 2028"]
  tab.click("See who to ask")
  tab.click("They agreed, with no fee")
  tab.click("Bills")
  tab.click("Open Acme")
  tab.click("Edit")
  tab.type("What it's for", "Patent")
  tab.click("Save bill")
  expect texts(tab, "dialog [role=alert]") == []
  expect texts(tab, ".row-link, .bills .plan.badge") == ["Acme Patent", "Pay Mar 9, 2028"]
  tab.click("Edit")
  tab.type("Due date", "2028-03-10")
  tab.click("Save bill")
  expect texts(tab, "dialog [role=alert]") == ["Enter a date within the next year."]
}
