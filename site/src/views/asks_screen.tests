import test_tabs { BrowserTab, css }
import ../rules/asks { record_refusal }
import ../rules/books { Bill, Books, Payroll }
import ../rules/fixtures { bill_from, bill_of, books_with, decided, northwind, terms_of, today }
import ../rules/terms { Terms }
import ../rules/wide_books { wide_books }
import ../visits { open_with, plans, restore_file, show, texts }

with test_tabs

// There's room for only one of these before payroll, and Bolt's fee is the higher.
fn two_bills() -> BrowserTab {
  acme = Bill { ..bill_of(Terms { ..terms_of(200, 5), grace_days: 2, flat_fee: 10 }), note: "Nuts" }
  bolt = bill_from("Bolt", Terms { ..terms_of(200, 6), flat_fee: 30 })
  open_with(books_with([acme, bolt]))
}

test "a supplier to ask comes with the date, the fee and a note" {
  tab = two_bills()
  expect texts(tab, "[role=tab] .badge") == ["2", "1"]
  show(tab, "Ask for time")
  expect texts(tab, ".ask h3") == ["Acme"] and tab.is_visible("This is only a suggestion so far.")
  expect texts(tab, ".ask dd")
    == ["$200.00", "Mar 6, with grace to Mar 8", "Sun, Mar 21, 15 days after it's due", "$10.00"]
  tab.click("Copy")
  expect tab.copied()
    == "Hello Acme,\n\nYour invoice for $200.00 (Nuts) is due on Mar 6. Could we pay it in full on Sun, Mar 21, without a late fee?\n\nThank you."
  link = tab.attribute("Email", "href") else ""
  expect link.starts_with("mailto:?subject=More%20time") and link.contains("body=Hello%20Acme")
}

test "a supplier who agrees leaves the list, and the fee goes" {
  tab = two_bills()
  tab.click("Take all suggestions")
  show(tab, "Ask for time")
  expect texts(tab, ".figures dd")[3] == "$10.00"
  tab.click("They agreed, with no fee")
  expect texts(tab, ".figures dd")[3] == "$0.00" and texts(tab, ".ask h3") == []
  tab.click("Calendar")
  expect texts(tab, ".event[data-flow=bill]") == ["Bolt −$200.00", "Acme −$200.00"]
  tab.click(css(".event", showing: "Acme"))
  expect texts(tab, ".terms li") == ["Due Mar 21", "$10.00 if late"]
}

test "a supplier who says no is paid first, and another is asked" {
  tab = two_bills()
  tab.click(css(".choice.planned"))
  show(tab, "Ask for time")
  tab.click("They said no")
  expect texts(tab, ".ask h3") == ["Bolt"] and texts(tab, ".figures dd")[3] == "$30.00"
}

test "a bill that fits on no day is listed without one" {
  tab = open_with(books_with([bill_of(terms_of(900, -3))]))
  expect texts(tab, ".choice.planned .when") == ["With no date promised"]
  tab.click(css(".choice.planned"))
  show(tab, "Ask for time")
  expect texts(tab, ".ask dd") == ["$900.00", "Feb 26", "No date yet, so it's not in the forecast"]
  expect tab.has_text(css("blockquote"), "was due on Feb 26. We need more time to pay it.")
  tab.click("They gave new terms")
  expect tab.value("Due date") == "2027-02-26"
}

// The lawyer was asked to wait until a customer pays on Mar 21, and said no.
fn refused_by_lawyer() -> BrowserTab {
  bill = Bill { ..decided(Terms { ..terms_of(11_750, 2), flat_fee: 100 }, 20), supplier: "Lawyer" }
  tab = open_with(Books {
    ..books_with([bill]),
    cash: 25_000,
    payrolls: [Payroll { id: 101, day: today + 4, amount: 18_400 }],
    customers: [northwind([(20_000, 20)])],
  })

  show(tab, "Ask for time")
  tab.click("They said no")
  tab
}

fn expect_lawyer_paid_late(tab: BrowserTab, subject: Str = "") {
  show(tab, "Ask for time")
  expect texts(tab, ".ask h3, .ask .badge") == ["Lawyer", "Refused"]
  expect texts(tab, ".ask dt") == ["Owed", "Due", "Pay late", "Late fee"]
  tab.click("Copy")
  expect tab.copied()
    == "Hello Lawyer,\n\nYour invoice for $11,750.00{subject} is due on Mar 3. We'll pay $11,850.00 on Sun, Mar 21, which includes the late fee.\n\nThank you."
  expect (tab.attribute("Email", "href") else "").starts_with("mailto:?subject=Your%20invoice&")
  tab.click("Calendar")
  expect texts(tab, ".day:nth-child(21) header") == ["Mar 21 $14,750.00"]
  show(tab, "Bills")
  expect plans(tab) == ["Pay late Mar 21 Suggested"]
  expect texts(tab, ".choice.planned .title") == ["Pay late Suggested"]
  expect texts(tab, ".terms li")[0] == "Critical"
}

test "a refusal is remembered until the bill's terms change" {
  set_time_limit(120s)
  tab = refused_by_lawyer()
  expect_lawyer_paid_late(tab)
  tab.reload()
  expect_lawyer_paid_late(tab)

  tab.click("Cash")
  tab.click("Back up")
  tab.click("Load the sample")
  tab.click("Replace")
  tab.click("Cash")
  restore_file(tab, tab.downloads()[0].body)
  expect_lawyer_paid_late(tab)

  tab.click("Edit")
  tab.type("What it's for", "Patent")
  tab.click("Save bill")
  expect_lawyer_paid_late(tab, subject: " (Patent)")

  tab.click("Edit")
  tab.type("Due date", "2027-03-10")
  tab.click("Save bill")
  expect plans(tab) == ["Ask for Mar 21 Suggested"]
}

test "a supplier who said no can't say it again, but can still come round" {
  tab = refused_by_lawyer()
  show(tab, "Bills")
  tab.type("Try any day", "22")
  tab.click("Pay late Mar 23")
  expect tab.is_visible("Pay late Mar 23 (Lawyer).")
  expect texts(tab, ".finished p")
    == ["That makes 1 payment on the calendar, and 0 suppliers to ask for more time."]
  show(tab, "Ask for time")
  expect texts(tab, ".facts button") == ["They agreed, with no fee"]
  tab.click("They agreed, with no fee")
  show(tab, "Bills")
  tab.click("Open Lawyer")
  expect texts(tab, ".choice .title").last() == "Ask for more time"
}

test "a refused bill that fits on no day is left unpaid, and its note gives no date" {
  tab = open_with(books_with([Bill { ..bill_of(terms_of(900, -3)), verdict: :hold }]))
  show(tab, "Ask for time")
  tab.click("They said no")
  expect texts(tab, ".ask dt") == ["Owed", "Due", "Leave unpaid"]
  expect tab.has_text(
    css("blockquote"),
    "was due on Feb 26. We can't give a date yet for paying it.",
  )
  show(tab, "Bills")
  expect texts(tab, ".choice.planned .title, .bills .plan")
    == ["Leave unpaid Suggested", "Leave unpaid Suggested"]
  tab.click(css(".choice.planned"))
  expect tab.is_visible("Leave unpaid (Acme).")
}

// This reads all the words on the page, so that it also covers any that are added later.
fn expect_no_asking(tab: BrowserTab) {
  var shown = texts(tab, "main, .toast, dialog").join(" ")
  for harmless in ["Suppliers to ask for more time", " 0 suppliers to ask", "nobody to ask"] {
    shown = shown.replace(harmless, "")
  }

  expect shown.lower_ascii().split(' ').list().filter(word => word.starts_with("ask")) == []
}

test "once every supplier has said no, nothing says to ask, on generated books" {
  set_time_limit(240s)
  var books = wide_books(u32(each(0..10)), today)
  for bill in copy books.bills { record_refusal(edit books, bill.id) }
  tab = open_with(books)
  for _ in books.bills {
    tab.type("Try any day", "{tab.count(css(".track i")) - 1}")
    tab.click("How it works")
    expect_no_asking(tab)
    tab.click("Close")
    tab.click(css(".choice[data-timing=ask]"))
    expect_no_asking(tab)
  }

  show(tab, "Ask for time")
  expect_no_asking(tab)
  expect not tab.is_visible("They said no")
  for note in texts(tab, "blockquote") { expect not note.contains("?") }
}
