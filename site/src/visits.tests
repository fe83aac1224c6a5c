// Opens the page for its tests, whose clock starts on Monday 1 March 2027, and has the steps that
// several of them take.
import json
import test_tabs { BrowserTab, css, open_tab }
import time
import ./rules/books { Books }
import ./rules/days { date_of }
import ./rules/fixtures { today }

// This is spelled out, and not taken from state.stet, since a new key would lose the saved books.
const storage_key = "pay-now-or-wait"

pub fn open_sample() -> BrowserTab {
  expect time.date(Clock.now()) == date_of(today)
  open_tab("/")
}

pub fn open_with(books: Books) -> BrowserTab { open_saved(as_saved(books)) }

// Opens the page with this text in the browser's storage.
pub fn open_saved(text: Str) -> BrowserTab {
  tab = open_sample()
  tab.store(:local, storage_key, text)
  tab.reload()
  tab
}

// Saves these books as another tab would, in the moment before this one hears of it.
pub fn save_unheard(tab: BrowserTab, books: Books) {
  tab.store(:local, storage_key, as_saved(books), is_heard: false)
}

pub fn as_saved(books: Books) -> Text { "\{\"books\":{json.encode(books)}}" }
pub fn saved(tab: BrowserTab) -> Text? { tab.stored(:local, storage_key) }

pub fn texts(tab: BrowserTab, selector: Str) -> List<Text> { tab.texts(css(selector)) }

// The queue's Plan column, as in "Pay Mar 4 Suggested".
pub fn plans(tab: BrowserTab) -> List<Text> { texts(tab, ".bills .plan") }

// The same without "Suggested".
pub fn bare_plans(tab: BrowserTab) -> List<Text> {
  plans(tab).map(plan => plan.replace(" Suggested", ""))
}

// The plans of just the bills that have a verdict.
pub fn verdicts(tab: BrowserTab) -> List<Text> { texts(tab, ".bills .plan.badge") }

// A screen's tab may have a count after its title, so it can't always be found by its label.
pub fn screen_tab(title: Str) -> Text { css("[role=tab]", showing: title) }

pub fn show(tab: BrowserTab, screen: Str) { tab.click(screen_tab(screen)) }
