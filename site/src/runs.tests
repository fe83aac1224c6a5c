// Bills, payrolls and payments that repeat, as the founder meets them on the page.
import test_tabs { BrowserTab, css, open_tab }
import ./rules/books { Books, Payroll }
import ./rules/fixtures { bill_from, bill_of, books_with, northwind, terms_of, today, with_cash }
import ./rules/money { Usd }
import ./rules/terms { Terms }
import ./visits {
  bare_plans, open_check_in, open_with, plans, repeat_monthly, saved, show, start_bill, texts,
  verdicts,
}

with test_tabs

fn due_dates(tab: BrowserTab) -> List<Text> { texts(tab, ".bills tbody tr > :nth-child(3)") }

test "next month's rent has its call on the cash once the rent repeats" {
  lawyer = bill_from("Lawyer", Terms { ..terms_of(6000, 9), flat_fee: 100 })
  tab = open_with(Books {
    ..books_with([lawyer]),
    cash: 30_000,
    payrolls: [11, 39].map(day => Payroll { id: day, day: today + day, amount: 8000 }),
    customers: [northwind([(10_000, 45)])],
  })

  start_bill(tab, "Rent", "6,200", "2027-03-04")
  tab.click("Critical: pay this ahead of other bills")
  if each(true, false) {
    tab.click("Save bill")
    expect plans(tab) == ["Pay Mar 4 Suggested", "Pay Mar 10 Suggested"]
    return
  }

  repeat_monthly(tab, "Bills", 2)
  tab.click("Save bill")
  expect plans(tab) == ["Pay Mar 4 Suggested", "Ask for Apr 15 Suggested", "Pay Apr 2 Suggested"]
  expect texts(tab, ".terms li") == ["Critical", "Due Mar 4", "No late fee"]
  tab.click("Calendar")
  expect texts(tab, ".day:nth-child(46) header") == ["Apr 15 $5,500.00"]
}

test "a run's discounts end the same number of days early, and it can't go past a year" {
  tab = open_with(with_cash(10_000))
  start_bill(tab, "Boards", "1,000", "2027-03-31")
  tab.type("Discount (%)", "2")
  tab.type("Its last day", "2027-03-21")
  repeat_monthly(tab, "Bills", 13)
  tab.click("Save bill")
  expect texts(tab, "dialog [role=alert]") == ["That runs past a year from now. Enter fewer."]
  expect plans(tab) == [] and tab.is_disabled("Undo last change")
  tab.type("Bills in all", "3")
  tab.click("Save bill")
  expect due_dates(tab) == ["Mar 31", "Apr 30", "May 31"]
  expect plans(tab) == ["Pay Mar 19 Suggested", "Pay Apr 20 Suggested", "Pay May 21 Suggested"]
  expect texts(tab, ".figures dd")[2] == "$60.00"
  tab.click("Undo last change")
  expect plans(tab) == []
}

fn with_retainer(count: Int, days_late: Int = 10) -> BrowserTab {
  tab = open_with(with_cash(10_000))
  tab.click("Cash")
  tab.click("Add customer")
  tab.type("Name", "Orbit")
  tab.type("Days late, usually", "{days_late}")
  tab.click("Save customer")
  tab.type("Amount ($)", "5,000")
  tab.type("Due date", "2027-03-15")
  repeat_monthly(tab, "Payments", count)
  tab.click("Save payment")
  tab
}

test "each payment of a run counts as late as its customer usually is" {
  expect texts(with_retainer(2), ".invoices li")
    == ["Expected Thu, Mar 25 Due Mar 15 $5,000.00", "Expected Sun, Apr 25 Due Apr 15 $5,000.00"]
}

// Rent of $6,200 is due on the 4th, from March to June.
fn with_rents(cash: Usd = 50_000) -> BrowserTab {
  tab = open_with(with_cash(cash))
  start_bill(tab, "Rent", "6,200", "2027-03-04")
  repeat_monthly(tab, "Bills", 4)
  tab.click("Save bill")
  tab
}

fn open_rent(tab: BrowserTab, due: Str) { tab.click("Open Rent (due {due})") }

test "three held rents are one supplier to ask, and three bills on the list" {
  tab = open_with(with_cash(0))
  start_bill(tab, "Rent", "6,200", "2027-03-04")
  repeat_monthly(tab, "Bills", 3)
  tab.click("Save bill")
  start_bill(tab, "Lawyer", "1,000", "2027-03-10")
  tab.click("Save bill")
  for _ in 0..4 { tab.press("s") }
  expect plans(tab) == List.filled(4, Text("Ask for time"))
  expect texts(tab, ".finished p")
    == ["That makes 0 payments on the calendar, and 2 suppliers to ask for more time."]
  expect texts(tab, "[role=tab] .badge") == ["4"]
  tab.click("See who to ask")
  expect tab.count(css(".ask")) == 4
}

test "a run's bills are told apart by their due dates, even if they're paid on the same day" {
  tab = with_rents(cash: 12_400)
  tab.press("1")
  expect tab.is_visible("Pay Rent (due Mar 4) today.")
  tab.press("1")
  open_rent(tab, "Jun 4")
  tab.press("1")
  expect tab.has_text(css("dialog"), "Pay Rent (due Jun 4) anyway?")
  tab.click("Cancel")

  tab.click("Calendar")
  both: List<Text> = ["Rent (due Mar 4)", "Rent (due Apr 4)"]
  expect texts(tab, ".event span") == both and texts(tab, ".coming-week .two-lines b") == both
  tab.click("Add to my calendar")
  expect tab.downloads()[0].text().contains(`SUMMARY:Pay Rent (due Apr 4) $6\,200.00`)
  tab.click("Mark Rent (due Apr 4) paid")
  expect tab.is_visible("Paid Rent (due Apr 4), and took $6,200.00 off the balance.")

  open_check_in(tab)
  tab.click("Rent (due Mar 4), Mar 1")
  tab.click("Save balance")
  show(tab, "Bills")
  expect due_dates(tab) == ["May 4", "Jun 4"] and texts(tab, ".cash") == ["$0.00"]
}

test "a supplier's answer is about just one bill of a run" {
  tab = with_rents(cash: 0)
  open_rent(tab, "May 4")
  tab.press("s")
  show(tab, "Ask for time")
  tab.click("They said no")
  expect tab.has_text(css("body"), "Rent (due May 4) is back in the queue, as critical.")
  expect texts(tab, ".ask dd:nth-of-type(2), .ask .badge")
    == ["Mar 4", "Apr 4", "Refused", "May 4", "Jun 4"]
}

fn amounts(tab: BrowserTab) -> List<Text> { texts(tab, ".bills tbody tr > :nth-child(2)") }

fn fee_of(tab: BrowserTab, due: Str) -> Text? {
  open_rent(tab, due)
  texts(tab, ".terms li").last()
}

test "an edit of this and later ones passes on just what was changed, and is one step to undo" {
  tab = with_rents()
  tab.click("Take all suggestions")
  open_rent(tab, "May 4")
  tab.click("Edit")
  expect tab.is_checked("Just this one")
  tab.type("Late fee ($)", "50")
  tab.click("Save bill")
  tab.reload()
  before = saved(tab)

  open_rent(tab, "Apr 4")
  tab.click("Edit")
  tab.type("Amount ($)", "6,500")
  tab.type("Due date", "2027-04-06")
  tab.click("This and later ones")
  tab.click("Save bill")
  expect amounts(tab) == ["$6,200.00", "$6,500.00", "$6,500.00", "$6,500.00"]
  expect due_dates(tab) == ["Mar 4", "Apr 6", "May 4", "Jun 4"]
  expect verdicts(tab) == ["Pay Mar 4"]
  expect ["Mar 4", "Apr 6", "May 4", "Jun 4"].map(due => fee_of(tab, due))
    == ["No late fee", "No late fee", "$50.00 if late", "No late fee"]

  tab.click("Undo last change")
  expect saved(tab) == before
  expect plans(tab) == ["Pay Mar 4", "Pay Apr 2", "Pay May 4 Suggested", "Pay Jun 4"]
}

test "a bill that's in no run has no later ones to offer" {
  tab = open_with(books_with([bill_of(terms_of(10, 5))]))
  tab.click("Edit")
  expect not tab.is_visible("This and later ones")
}

test "a raise goes to the later payments of a run, in the order in which it was made" {
  tab = with_retainer(3)
  tab.click("Edit Orbit payment due Mar 15")
  tab.type("Due date", "2027-06-01")
  tab.click("Save payment")
  tab.click("Edit Orbit payment due Apr 15")
  tab.type("Amount ($)", "5,500")
  tab.click("This and later ones")
  tab.click("Save payment")
  expect texts(tab, ".invoices small, .invoices .figure")
    == ["Due Apr 15", "$5,500.00", "Due May 15", "$5,500.00", "Due Jun 1", "$5,000.00"]
}

test "a note goes to the later payments of a run, which keep their own dates and amounts" {
  tab = with_retainer(3, days_late: 0)
  tab.click("Edit Orbit payment due May 15")
  tab.type("Amount ($)", "7,000")
  tab.click("Save payment")
  tab.click("Edit Orbit payment due Apr 15")
  tab.type("What it's for", "Support")
  tab.type("Due date", "2027-04-20")
  tab.click("This and later ones")
  tab.click("Save payment")
  expect texts(tab, ".invoices li") == [
    "Expected Mon, Mar 15 Due Mar 15 $5,000.00",
    "Expected Tue, Apr 20 Due Apr 20 · Support $5,000.00",
    "Expected Sat, May 15 Due May 15 · Support $7,000.00",
  ]
}

// Payrolls of $200 on the 5th, from March to May, beside one of $700 on May 5 that's in no run.
fn with_payrolls() -> BrowserTab {
  lone = Payroll { id: 1, day: today + 65, amount: 700 }
  tab = open_with(Books { cash: 9000, cash_day: today, payrolls: [lone], next_id: 2 })
  tab.click("Cash")
  tab.click("Add payroll")
  tab.type("Amount ($)", "200")
  tab.type("Date", "2027-03-05")
  repeat_monthly(tab, "Payrolls", 3)
  tab.click("Save payroll")
  tab
}

test "no payroll of a run is changed if a later one would get a twin" {
  tab = with_payrolls()
  before = saved(tab)
  tab.click("Edit payroll on Apr 5")
  tab.type("Amount ($)", "700")
  tab.type("Date", "2027-04-02")
  tab.click("This and later ones")
  tab.click("Save payroll")
  expect texts(tab, "dialog [role=alert]") == ["That payroll is already entered for May 5."]
  expect saved(tab) == before
  tab.type("Amount ($)", "300")
  tab.click("Save payroll")
  expect texts(tab, ".payrolls b").chunks(2).map(row => row.join(" "))
    == ["Fri, Mar 5 $200.00", "Fri, Apr 2 $300.00", "Wed, May 5 $700.00", "Wed, May 5 $300.00"]
}

fn confirm_delete(tab: BrowserTab, reach: Str) {
  tab.click(reach)
  tab.click(css("dialog button", text: "Delete"))
}

test "deleting this and later ones leaves the earlier ones, each of which is paid by itself" {
  tab = with_rents()
  tab.click("Take all suggestions")
  before = saved(tab)
  open_rent(tab, "May 4")
  tab.click("Delete")
  expect texts(tab, "dialog h2") == ["Delete the bill from Rent (due May 4)?"]
  tab.click("Cancel")
  expect saved(tab) == before

  tab.click("Delete")
  confirm_delete(tab, "This and later ones")
  expect due_dates(tab) == ["Mar 4", "Apr 4"]
  tab.click("Undo")
  expect saved(tab) == before
  tab.click("Redo")

  tab.click("Calendar")
  tab.click("Mark Rent (due Mar 4) paid")
  tab.click("Bills")
  expect due_dates(tab) == ["Apr 4"] and texts(tab, ".cash") == ["$43,800.00"]
}

test "deleting just this one leaves the rest of the run together" {
  tab = with_rents()
  tab.click("Delete")
  confirm_delete(tab, "Just this one")
  expect due_dates(tab) == ["Apr 4", "May 4", "Jun 4"]
  tab.click("Delete")
  confirm_delete(tab, "This and later ones")
  expect due_dates(tab) == []
}

test "later payrolls are deleted in the run's own order, and none outside it" {
  tab = with_payrolls()
  tab.click("Edit payroll on Mar 5")
  tab.type("Date", "2027-06-01")
  tab.click("Save payroll")
  tab.click("Delete payroll on Apr 5")
  confirm_delete(tab, "This and later ones")
  expect texts(tab, ".payrolls b") == ["Wed, May 5", "$700.00", "Tue, Jun 1", "$200.00"]
}

test "later payments are deleted with one of their run" {
  tab = with_retainer(3)
  tab.click("Delete Orbit payment due Apr 15")
  confirm_delete(tab, "This and later ones")
  expect texts(tab, ".invoices small") == ["Due Mar 15"]
  expect tab.is_visible("Deleted the payment from Orbit (due Apr 15), and any later ones.")
}

test "nothing is deleted if another tab has changed the bill since Delete was pressed" {
  first = with_rents()
  first.click("Delete")
  second = open_tab("/")
  second.click("Edit")
  second.type("Amount ($)", "7")
  second.click("Save bill")
  confirm_delete(first, "This and later ones")
  expect due_dates(second).size == 4
  expect first.is_visible("That has been changed or removed since, so nothing was deleted.")
}

// A page is built separately from the rules, and Stet has got `==` on optionals wrong in one.
test "on the page too, a new discount reaches the later bills of its own run and no other" {
  tab = with_rents()
  start_bill(tab, "Retainer", "100", "2027-03-20")
  repeat_monthly(tab, "Bills", 2)
  tab.click("Save bill")
  for (due, percent, last_day) in [
    ("Apr 4", "1", "2027-03-30"), ("May 4", "1", "2027-05-03"), ("May 4", "3", "2027-05-03"),
  ] {
    open_rent(tab, due)
    tab.click("Edit")
    tab.type("Discount (%)", percent)
    tab.type("Its last day", last_day)
    tab.click("This and later ones")
    tab.click("Save bill")
  }

  expect bare_plans(tab)
    == ["Pay Mar 4", "Pay Mar 19", "Pay Mar 30", "Pay Apr 20", "Pay May 3", "Pay Jun 3"]
  expect texts(tab, ".figures dd")[2] == "$434.00"
}
