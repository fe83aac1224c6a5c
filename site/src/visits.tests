// Opens the page for its tests, whose clock starts on Monday 1 March 2027, and has the steps that
// several of them take.
import json
import test_tabs { BrowserTab, css, open_tab }
import time
import ./rules/books { Books }
import ./rules/days { date_of }
import ./rules/fixtures { today }

// This is spelled out, and not taken from state.stet, since a new key would lose the saved books.
const storage_key = "pay-now-or-wait"

pub fn open_sample() -> BrowserTab {
  expect time.date(Clock.now()) == date_of(today)
  open_tab("/")
}

pub fn open_with(books: Books) -> BrowserTab { open_saved(as_saved(books)) }

// Opens the page with this text in the browser's storage.
pub fn open_saved(text: Str) -> BrowserTab {
  tab = open_sample()
  tab.store(:local, storage_key, text)
  tab.reload()
  tab
}

// Saves these books as another tab would, in the moment before this one hears of it.
pub fn save_unheard(tab: BrowserTab, books: Books) {
  tab.store(:local, storage_key, as_saved(books), is_heard: false)
}

pub fn as_saved(books: Books) -> Text { "\{\"books\":{json.encode(books)}}" }
pub fn saved(tab: BrowserTab) -> Text? { tab.stored(:local, storage_key) }

pub fn texts(tab: BrowserTab, selector: Str) -> List<Text> { tab.texts(css(selector)) }

// The queue's Plan column, as in "Pay Mar 4 Suggested".
pub fn plans(tab: BrowserTab) -> List<Text> { texts(tab, ".bills .plan") }

// The same without "Suggested".
pub fn bare_plans(tab: BrowserTab) -> List<Text> {
  plans(tab).map(plan => plan.replace(" Suggested", ""))
}

// The plans of just the bills that have a verdict.
pub fn verdicts(tab: BrowserTab) -> List<Text> { texts(tab, ".bills .plan.badge") }

// A screen's tab may have a count after its title, so it can't always be found by its label.
pub fn screen_tab(title: Str) -> Text { css("[role=tab]", showing: title) }

pub fn show(tab: BrowserTab, screen: Str) { tab.click(screen_tab(screen)) }

// Gives a file to the Restore button, which is under Cash. The page may then ask before it goes on.
pub fn restore_file(tab: BrowserTab, contents: [u8]) {
  tab.add_file("backup.json", "application/json", contents)
  tab.type(css("input[type=file]"), "backup.json")
}

pub fn open_check_in(tab: BrowserTab) { tab.click(css(".cash")) }

pub fn type_balance(tab: BrowserTab, balance: Str) { tab.type("In the bank now ($)", balance) }

// Types a balance in the check-in that's open, and presses Save.
pub fn save_balance(tab: BrowserTab, balance: Str) {
  type_balance(tab, balance)
  tab.click("Save balance")
}

// Opens a new bill's form, and fills in the fields that it needs.
pub fn start_bill(tab: BrowserTab, supplier: Str, amount: Str, due: Str) {
  tab.click("Add a bill")
  tab.type("Supplier", supplier)
  tab.type("Amount ($)", amount)
  tab.type("Due date", due)
}

// Makes a run of the item in the open form. `plural` is what the form calls several of them.
pub fn repeat_monthly(tab: BrowserTab, plural: Str, count: Int) {
  tab.type(css("dialog select"), "monthly")
  tab.type("{plural} in all", "{count}")
}
