// The Friday before a weekend day, as the founder meets it on the page.
import test_tabs { BrowserTab, css, open_tab, wait }
import ./rules/books { Bill, Books, Payroll }
import ./rules/fixtures { bill_from, northwind, terms_of, today, with_cash, with_discount }
import ./rules/terms { Terms }
import ./visits { open_with, plans, repeat_monthly, show, start_bill, texts }

with test_tabs

fn titles(tab: BrowserTab) -> List<Text> { texts(tab, ".choice .title") }

fn calendar(tab: BrowserTab) -> List<Text> {
  tab.click("Calendar")
  days = texts(tab, ".day:not(.quiet) header")
  show(tab, "Bills")
  days
}

test "bills that are due on a weekend are suggested for Friday, and their cards list both days" {
  tab = open_with(with_cash(10_000, [
    bill_from("Hosting", terms_of(80, 5)),
    bill_from("Lawyer", terms_of(1000, 9)),
    bill_from("Rent", terms_of(6200, 34)),
  ]))
  expect plans(tab) == ["Pay Mar 5 Suggested", "Pay Mar 10 Suggested", "Pay Apr 2 Suggested"]
  expect calendar(tab) == ["Mar 5 $9,920.00", "Mar 10 $8,920.00", "Apr 2 $2,720.00"]

  tab.click("Open Rent")
  expect titles(tab)
    == ["Pay today", "The Friday before Suggested", "On the due date", "Ask for more time"]
  expect texts(tab, ".choice .when")
    == ["Mon, Mar 1", "Fri, Apr 2", "Sun, Apr 4", "Sun, Apr 18"].map(day => "{day} · $6,200.00")
  tab.click("Open Lawyer")
  expect titles(tab) == ["Pay today", "On the due date Suggested", "Ask for more time"]
}

test "a discount is caught on Friday, and its last day can still be chosen with no warning" {
  tab = open_with(with_cash(10_000, [
    bill_from("Boards", with_discount(terms_of(5000, 30), 2, 20)),
  ]))
  expect plans(tab) == ["Pay Mar 19 Suggested"] and texts(tab, ".figures dd")[2] == "$100.00"
  expect texts(tab, ".choice.planned .when") == ["Fri, Mar 19 · saves $100.00"]
  expect calendar(tab) == ["Mar 19 $5,100.00"]

  tab.click(css(".choice", showing: "Last discount day"))
  expect tab.count(css("dialog")) == 0
  expect plans(tab) == ["Pay Mar 21"] and texts(tab, ".figures dd")[2] == "$100.00"
}

test "grace that ends on a Saturday is used up to Friday, and the table keeps its lows" {
  lawyer = bill_from("Lawyer", Terms { ..terms_of(3000, 7), grace_days: 5, flat_fee: 100 })
  tab = open_with(Books { ..with_cash(1000, [lawyer]), customers: [northwind([(5000, 9)])] })
  expect plans(tab) == ["Pay Mar 12 Suggested"] and texts(tab, ".figures dd")[3] == "$0.00"
  expect texts(tab, ".bills .low")[1..] == ["−$2,000.00 Overdrawn", "$1,000.00"]
  expect titles(tab)[1..4]
    == ["On the due date", "The Friday before Suggested", "After the grace period"]
  expect texts(tab, ".choice .lowest")[1..4] == ["−$2,000.00", "$1,000.00", "$1,000.00"]
  expect calendar(tab) == ["Mar 10 $6,000.00", "Mar 12 $3,000.00"]
}

fn expect_rents_taken(tab: BrowserTab) {
  expect plans(tab) == ["Pay Mar 4", "Pay Mar 13", "Pay Apr 2", "Pay May 4"]
  expect calendar(tab)[2] == "Apr 2 $17,520.00"
  tab.click("Open Rent (due Apr 4)")
  expect texts(tab, ".terms li")[0] == "Due Apr 4"
  expect texts(tab, ".choice.planned .title") == ["The Friday before Your verdict"]

  tab.click("Calendar")
  tab.click("Add to my calendar")
  export = tab.downloads().last()?.text() else ""
  expect export.lines().filter_map(line => line.strip_prefix("DTSTART;VALUE=DATE:")).join(" ")
    == "20270304 20270313 20270402 20270504"
  show(tab, "Bills")
}

test "a Friday that's taken keeps its name, and a verdict for a Saturday stays" {
  hosting = Bill { ..bill_from("Hosting", terms_of(80, 12)), verdict: :pay_on(today + 12) }
  tab = open_with(with_cash(30_000, [hosting]))
  start_bill(tab, "Rent", "6,200", "2027-03-04")
  repeat_monthly(tab, "Bills", 3)
  tab.click("Save bill")
  tab.click("Take all suggestions")
  expect_rents_taken(tab)
  tab.reload()
  expect_rents_taken(tab)
}

test "on the Friday itself it's Pay today, and a day later the Sunday is suggested" {
  open_with(with_cash(10_000, [bill_from("Rent", terms_of(6200, 6))])).close()
  wait(24h * 4)
  on_friday = open_tab("/")
  expect plans(on_friday) == ["Pay today Suggested"]
  expect titles(on_friday) == ["Pay today Suggested", "On the due date", "Ask for more time"]
  on_friday.close()

  wait(24h)
  on_saturday = open_tab("/")
  expect plans(on_saturday) == ["Pay Mar 7 Suggested"]
  expect titles(on_saturday) == ["Pay today", "On the due date Suggested", "Ask for more time"]
}

test "with weeks chosen a discount moves to Friday, but a bill that's past the end stays Later" {
  tab = open_with(Books {
    ..with_cash(10_000, [
      bill_from("Boards", with_discount(terms_of(5000, 88), 2, 12)),
      bill_from("Insurance", terms_of(900, 61)),
    ]),
    payrolls: [Payroll { id: 101, day: today + 60, amount: 1000 }],
    plan_ahead: :eight_weeks,
  })

  expect plans(tab) == ["Pay Mar 12 Suggested", "Later"]
  expect calendar(tab) == ["Mar 12 $5,100.00", "Apr 30 $4,100.00"]
  tab.click("Open Insurance")
  expect texts(tab, ".choices .title") == ["Pay today", "Ask for more time", "On the due date"]
}

test "a Friday that would leave payroll short isn't suggested" {
  tab = open_with(Books {
    ..with_cash(1000, [bill_from("Rent", terms_of(500, 6))]),
    payrolls: [Payroll { id: 101, day: today + 4, amount: 900 }],
    customers: [northwind([(2000, 5)])],
  })

  expect titles(tab) == ["Pay today", "On the due date Suggested", "Ask for more time"]
  expect calendar(tab) == ["Mar 5 $100.00", "Mar 6 $2,100.00", "Mar 7 $1,600.00"]
}
