import test_tabs { BrowserTab, css, wait }
import ../rules/books { Bill, Books, Customer, Invoice, Payroll }
import ../rules/fixtures { books_with, decided, ruinous_books, terms_of, today, with_cash }
import ../rules/money { Amount }
import ../rules/terms { Terms }
import ../visits { open_sample, open_with, texts }

with test_tabs

test "the calendar has each movement on its day, with the closing balance" {
  tab = open_sample()
  tab.click("Calendar")
  expect texts(tab, ".day:not(.quiet)") == [
    "Mar 3 $36,594.80 Paper Kite Design −$4,656.00",
    "Mar 4 $30,394.80 Foundry Lane Studios −$6,200.00",
    "Mar 5 $11,994.80 Payroll −$18,400.00",
    "Mar 8 $8,810.18 Stratus Cloud −$3,184.62",
    "Mar 10 $30,310.18 Northwind Clinics +$21,500.00",
    "Mar 11 $28,874.19 Ridgeway Freight −$1,435.99",
    "Mar 15 $35,674.19 Tidewater Labs +$6,800.00",
    "Mar 17 $23,274.19 Kestrel Circuits −$12,400.00",
    "Mar 19 $4,874.19 Payroll −$18,400.00",
    "Mar 24 $30,874.19 Juniper Schools +$26,000.00",
    "Mar 26 $27,534.19 Pinecrest Insurance −$3,340.00",
    "Apr 2 $9,134.19 Payroll −$18,400.00",
    "Apr 7 $18,884.19 Northwind Clinics +$21,500.00 Marlow & Finch −$11,750.00",
    "Apr 14 $25,684.19 Tidewater Labs +$6,800.00",
    "Apr 16 $7,284.19 Payroll −$18,400.00",
  ]
  expect tab.count(css(".tentative")) == 7
  expect texts(tab, ".week-total") == ["Nothing, by your verdicts so far."]

  tab.click(css(".event", showing: "Stratus Cloud"))
  expect texts(tab, ".bill-card h3") == ["Stratus Cloud"]
}

test "marking a bill paid takes it out of the cash, and leaves the low where it was" {
  tab = open_sample()
  tab.click("Take all suggestions")
  tab.click("Calendar")
  expect tab.count(css(".tentative")) == 0
  expect texts(tab, ".week-total") == ["$10,856.00 in all."]
  tab.double_click("Mark Paper Kite Design paid")
  expect texts(tab, ".coming-week li") == ["Foundry Lane Studios Thu, Mar 4 $6,200.00 Mark paid"]
  expect texts(tab, ".figures dd")[..2] == ["$36,594.80", "$4,874.19"]
}

test "only the payments that have a verdict go in the calendar file" {
  tab = open_sample()
  tab.click("Calendar")
  expect tab.is_disabled("Add to my calendar")
  tab.click(css(".event", showing: "Paper Kite"))
  tab.click(css(".choice.planned"))
  tab.click("Calendar")
  tab.click("Add to my calendar")
  lines = tab.downloads()[0]
    .text()
    .lines()
    .filter(line => line.starts_with("SUMMARY") or line.starts_with("DTSTART"))
    .join("|")
  expect lines == `DTSTART;VALUE=DATE:20270303|SUMMARY:Pay Paper Kite Design $4\,656.00`
}

test "the next seven days begin today, and the export goes on past them" {
  tab = open_with(with_cash(1000, [
    Bill { ..decided(terms_of(100, 6), 6), supplier: "Hosting" },
    Bill { ..decided(terms_of(200, 7), 7), supplier: "Lawyer" },
  ]))
  tab.click("Calendar")
  expect texts(tab, ".week-total, .coming-week li")
    == ["$100.00 in all.", "Hosting Sun, Mar 7 $100.00 Mark paid"]
  tab.click("Add to my calendar")
  expect tab.downloads()[0].text().lines().filter_map(line => line.strip_prefix("SUMMARY:"))
    == ["Pay Hosting $100.00", "Pay Lawyer $200.00"]
}

test "a missed payment is marked paid at the price that's shown, with its fee" {
  tab = open_with(books_with([decided(Terms { ..terms_of(100, -2), flat_fee: 15 }, -2)]))
  tab.click("Calendar")
  expect texts(tab, ".coming-week li") == ["Acme Mon, Mar 1 $115.00 Mark paid"]
  tab.click("Mark Acme paid")
  expect texts(tab, ".cash") == ["$885.00"]
}

test "a payment that would take the balance past its limit is refused, and stays unpaid" {
  tab = open_with(ruinous_books())
  tab.click("Calendar")
  for number in 1..=4 {
    wait(1s)
    tab.click("Mark Lender {number} paid")
  }

  expect texts(tab, ".coming-week .two-lines b") == ["Lender 4", "Lender 5"]
  expect texts(tab, ".cash") == ["−$995,000,000,000.00"]
  expect tab.is_visible("That would take the balance past $1 trillion, so nothing was changed.")
}

const sums = ".day .event b, .day .balance"

// No sum's line is this high, and any two are higher.
fn expect_one_line_each(tab: BrowserTab) {
  expect tab.bounding_boxes(css(sums)).filter(box => box.height >= 24.0) == []
}

test "the sample's sums are each on one line, on A4, on Letter and on a tablet" {
  tab = open_sample()
  tab.click("Take all suggestions")
  tab.click("Calendar")
  for (width, is_printing) in [(717, true), (739, true), (768, false)] {
    tab.resize(width, 1000)
    tab.set_printing(is_printing)
    expect_one_line_each(tab)
  }
}

// A bill, a payroll, a receipt and balances either side of zero, all of this size.
fn books_of_size(amount: Amount) -> Books {
  bill = Bill { ..decided(terms_of(amount, 1), 1), supplier: "Wm. Woodward & Sons ".repeat(3) }
  invoice = Invoice { id: 100, due: today + 3, amount }
  Books {
    ..books_with([bill]),
    cash: amount,
    payrolls: [Payroll { id: 101, day: today + 2, amount }],
    customers: [Customer { id: 102, name: "W".repeat(40), days_late: 0, invoices: [invoice] }],
  }
}

test "at any width, no sum leaves its day, and none under $1 million is broken" {
  set_time_limit(120s)
  amount: Amount = each(999_999.99, 1_000_000, 1_000_000_000)
  tab = open_with(books_of_size(amount))
  tab.click("Calendar")
  expect texts(tab, ".event b").size == 3

  // The sheets include A4's 717 and Letter's 739. A screen changes from a list to a grid past 760.
  screens = List.filled_by(34, step => 320 + step * 40) + [761, 768]
  for (is_printing, widths) in [
    (true, List.filled_by(7, step => 651 + step * 22)),
    (false, screens),
  ] {
    tab.set_printing(is_printing)
    for width in widths {
      tab.resize(width, 1000)
      expect not tab.overflows_horizontally(css("html, .day, .day header, .event, {sums}"))
      if amount < 1_000_000 { expect_one_line_each(tab) }
    }
  }
}
