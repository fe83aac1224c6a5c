import test_tabs { BrowserTab, css }
import ../rules/books { Books, Payroll }
import ../rules/fixtures { bill_of, books_with, terms_of, today, with_cash }
import ../visits { open_sample, open_with, show, texts }

with test_tabs

test "each payroll shows what it leaves in the bank" {
  tab = open_sample()
  tab.click("Cash")
  expect texts(tab, ".payrolls .figure small")
    == ["leaves $11,994.80", "leaves $4,874.19", "leaves $9,134.19", "leaves $7,284.19"]
}

test "a run of payrolls is added in order, and can't be added twice" {
  tab = open_with(books_with([]))
  tab.click("Cash")
  for _ in 0..2 {
    tab.click("Add payroll")
    tab.type("Amount ($)", "200")
    tab.type("Date", "2027-03-05")
    tab.type(css("dialog select"), "every_two_weeks")
    tab.type("Payrolls in all", "3")
    tab.click("Save payroll")
  }

  expect texts(tab, "dialog [role=alert]") == ["That payroll is already entered for Mar 5."]
  tab.click("Cancel")
  expect texts(tab, ".payrolls li") == [
    "Fri, Mar 5 in 4 days $200.00 leaves $800.00",
    "Thu, Mar 11 in 10 days $700.00 leaves $100.00",
    "Fri, Mar 19 in 18 days $200.00 $100.00 short",
    "Fri, Apr 2 in 32 days $200.00 leaves $200.00",
  ]
}

test "a payroll can be changed and deleted" {
  tab = open_with(books_with([]))
  tab.click("Cash")
  tab.click("Edit payroll on Mar 11")
  tab.type("Date", "2027-03-25")
  tab.click("Save payroll")
  expect texts(tab, ".payrolls li") == ["Thu, Mar 25 in 24 days $700.00 leaves $800.00"]
  tab.click("Delete payroll on Mar 25")
  expect texts(tab, ".headline h2") == ["There's no payroll to protect yet"]
}

test "a payroll on the last day that the form allows is protected too" {
  tab = open_with(books_with([bill_of(terms_of(200.01, 5))]))
  tab.click("Cash")
  tab.click("Add payroll")
  tab.type("Amount ($)", "600")
  tab.type("Date", "2028-03-02")
  tab.click("Save payroll")
  expect texts(tab, "dialog [role=alert]") == ["Enter a date within the next year."]
  tab.type("Date", "2028-03-01")
  tab.click("Save payroll")
  show(tab, "Bills")
  short = "Mar 1, 2028 payroll $0.01 short"
  expect texts(tab, ".choice .outcome") == [short, short, "without this bill"]
  expect texts(tab, ".choice.planned .when") == ["With no date promised"]
}

fn with_one_passed() -> BrowserTab {
  payrolls: List<Payroll> = [
    Payroll { id: 1, day: today - 3, amount: 1000 },
    Payroll { id: 2, day: today + 20, amount: 2000 },
  ]
  tab = open_with(Books { ..with_cash(50_000), payrolls })
  tab.click("Cash")
  tab
}

test "a payroll that has passed counts today, and a new one starts with the last one's amount" {
  tab = with_one_passed()
  expect texts(tab, ".payrolls li")[0]
    == "Fri, Feb 26 Not ticked off, so it counts today $1,000.00 leaves $49,000.00"
  tab.click("Add payroll")
  expect tab.value("Amount ($)") == "2000.00"
}

test "the payrolls are said to run out until one is three weeks away" {
  tab = with_one_passed()
  expect texts(tab, ".caveat")
    == ["Your payroll dates run out within three weeks. Add the next ones."]
  tab.click("Edit payroll on Mar 21")
  tab.type("Date", "2027-03-22")
  tab.click("Save payroll")
  expect texts(tab, ".caveat") == []
}
