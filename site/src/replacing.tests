import test_tabs { css }
import ./rules/backup { write_backup }
import ./rules/books { Payroll }
import ./rules/fixtures { bill_of, books_with, terms_of, today }
import ./visits {
  open_check_in, open_sample, open_saved, open_with, restore_file, save_balance, texts,
}

with test_tabs

test "starting with one's own numbers clears the sample, and asks for the balance" {
  tab = open_sample()
  tab.click("Start with my own numbers")
  save_balance(tab, "9,000")
  tab.reload()
  expect texts(tab, ".figures dd") == ["$9,000.00", "$9,000.00", "$0.00", "$0.00"]
  expect tab.is_visible("No unpaid bills") and not tab.is_visible("Start with my own numbers")
  tab.click("Calendar")
  expect tab.count(css(".day")) == 7
  tab.click("Ask for time")
  expect tab.is_visible("There's nobody to ask. No bill is planned past its terms.")
}

test "a backup brings back what was replaced, and each replacement asks first" {
  tab = open_with(books_with([]))
  tab.click("Cash")
  tab.click("Back up")
  tab.click("Start over")
  tab.click("Cancel")
  expect texts(tab, ".cash") == ["$1,000.00"]
  tab.click("Load the sample")
  tab.click("Replace")
  expect texts(tab, ".cash") == ["$41,250.80"]

  tab.click("Cash")
  restore_file(tab, "[1, 2]".bytes)
  expect tab.is_visible("That isn't a backup from this page, so nothing was changed.")
  restore_file(tab, tab.downloads()[0].body)
  expect texts(tab, ".cash, .customer h3") == ["$1,000.00", "Slow Co"]
}

test "saved data that can't be read is owned up to" {
  tab = open_saved("\{\"books\":")
  expect tab.has_text(css(".notice"), "What was saved here couldn't be read")
}

test "a bill's form that outlasts its books doesn't get the bill ticked off with a payroll" {
  first = open_sample()
  first.click("Edit")

  // The sample's first bill and this payroll both have the id 1.
  payroll = Payroll { id: 1, day: today - 3, amount: 700 }
  _ = open_with(Books { cash: 20_000, cash_day: today, payrolls: [payroll], next_id: 2 })
  first.click("Save bill")
  first.click("Cancel")
  open_check_in(first)
  first.click("Save balance")
  expect texts(first, ".cash") == ["$19,300.00"]
  expect first.is_visible("No unpaid bills")
}

test "restoring a backup that changes nothing doesn't offer to undo an earlier change" {
  tab = open_with(books_with([]))
  tab.click("Cash")
  tab.click("Delete Slow Co")
  tab.click("Back up")
  restore_file(tab, tab.downloads()[0].body)
  tab.click("Replace")
  expect tab.is_visible("Restored the backup.")
  if tab.is_visible("Undo") { tab.click("Undo") }
  expect texts(tab, ".customer h3") == []
}

test "a backup that's been edited to reach the limits of what can be saved is refused" {
  end_of_2099 = 47_481
  books = each(
    Books { ..books_with([]), next_id: 1_000_000_000 },
    Books { ..books_with([]), cash_day: end_of_2099 },
    books_with([bill_of(terms_of(10, end_of_2099 - today))]),
  )
  tab = open_sample()
  tab.click("Cash")
  restore_file(tab, write_backup(books).bytes)
  expect tab.is_visible("That isn't a backup from this page, so nothing was changed.")
  expect texts(tab, ".cash") == ["$41,250.80"]
}

test "books that were last checked on the first day that can be saved can still be replaced" {
  tab = open_with(Books { ..books_with([]), cash_day: 10_957 })
  tab.click("Cash")
  tab.click("Load the sample")
  tab.click("Replace")
  expect texts(tab, ".cash") == ["$41,250.80"]
}

// This is as it was written before a bill could be marked as refused.
const earlier_books = `{"cash":1000.00,"cash_day":20878,"cushion":0.00,"extra_delay":0,"bills":[{"id":0,"supplier":"Acme","note":"","terms":{"amount":100.00,"due":20883,"grace_days":0,"flat_fee":0.00,"monthly_interest":0.00},"is_critical":false,"verdict":{"pay_on":20898}}],"payrolls":[],"customers":[],"next_id":2,"is_sample":false}`

test "books that an earlier version saved or backed up still open" {
  is_backup = each(false, true)
  tab = if is_backup { open_sample() } else { open_saved("\{\"books\":{earlier_books}}") }
  if is_backup {
    tab.click("Cash")
    restore_file(tab, earlier_books.bytes)
    tab.click("Bills")
  }

  expect texts(tab, ".cash, .bills .plan") == ["$1,000.00", "Ask for Mar 21"]
  expect tab.value("Plan ahead") == "everything"
}
