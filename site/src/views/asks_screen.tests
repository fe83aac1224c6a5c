import test_tabs { BrowserTab, css }
import ../rules/books { Bill }
import ../rules/fixtures { bill_of, books_with, terms_of }
import ../rules/terms { Terms }
import ../visits { open_with, texts }

with test_tabs

// There's room for only one of these before payroll, and Bolt's fee is the higher.
fn two_bills() -> BrowserTab {
  acme = Bill { ..bill_of(Terms { ..terms_of(200, 5), grace_days: 2, flat_fee: 10 }), note: "Nuts" }
  bolt = Bill { ..bill_of(Terms { ..terms_of(200, 6), flat_fee: 30 }), supplier: "Bolt" }
  open_with(books_with([acme, bolt]))
}

fn show_asks(tab: BrowserTab) { tab.click(css("[role=tab]", showing: "Ask for time")) }

test "a supplier to ask comes with the date, the fee and a note" {
  tab = two_bills()
  expect texts(tab, "[role=tab] .badge") == ["2", "1"]
  show_asks(tab)
  expect texts(tab, ".ask h3") == ["Acme"] and tab.is_visible("This is only a suggestion so far.")
  expect texts(tab, ".ask dd")
    == ["$200.00", "Mar 6, with grace to Mar 8", "Sun, Mar 21, 15 days after it's due", "$10.00"]
  tab.click("Copy")
  expect tab.copied()
    == "Hello Acme,\n\nYour invoice for $200.00 (Nuts) is due on Mar 6. Could we pay it in full on Sun, Mar 21, without a late fee?\n\nThank you."
  link = tab.attribute("Email", "href") else ""
  expect link.starts_with("mailto:?subject=More%20time") and link.contains("body=Hello%20Acme")
}

test "a supplier who agrees leaves the list, and the fee goes" {
  tab = two_bills()
  tab.click("Take all suggestions")
  show_asks(tab)
  expect texts(tab, ".figures dd")[3] == "$10.00"
  tab.click("They agreed, with no fee")
  expect texts(tab, ".figures dd")[3] == "$0.00" and texts(tab, ".ask h3") == []
  tab.click("Calendar")
  expect texts(tab, ".event[data-flow=bill]") == ["Bolt −$200.00", "Acme −$200.00"]
  tab.click(css(".event", showing: "Acme"))
  expect texts(tab, ".terms li") == ["Due Mar 21", "$10.00 if late"]
}

test "a supplier who says no is paid first, and another is asked" {
  tab = two_bills()
  tab.click(css(".choice.planned"))
  show_asks(tab)
  tab.click("They said no")
  expect texts(tab, ".ask h3") == ["Bolt"] and texts(tab, ".figures dd")[3] == "$30.00"
}

test "a bill that fits on no day is listed without one" {
  tab = open_with(books_with([bill_of(terms_of(900, -3))]))
  expect texts(tab, ".choice.planned .when") == ["With no date promised"]
  tab.click(css(".choice.planned"))
  show_asks(tab)
  expect texts(tab, ".ask dd") == ["$900.00", "Feb 26", "No date yet, so it's not in the forecast"]
  expect tab.has_text(css("blockquote"), "was due on Feb 26. We need more time to pay it.")
  tab.click("They gave new terms")
  expect tab.value("Due date") == "2027-02-26"
}
