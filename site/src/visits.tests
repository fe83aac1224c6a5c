// Opens the page for its tests, whose clock starts on Monday 1 March 2027.
import json
import test_tabs { BrowserTab, css, open_tab }
import time
import ./rules/books { Books }
import ./rules/days { date_of }
import ./rules/fixtures { today }

pub fn open_sample() -> BrowserTab {
  expect time.date(Clock.now()) == date_of(today)
  open_tab("/")
}

pub fn open_with(books: Books) -> BrowserTab {
  tab = open_sample()
  tab.store(:local, "pay-now-or-wait", "\{\"books\":{json.encode(books)}}")
  tab.reload()
  tab
}

pub fn texts(tab: BrowserTab, selector: Str) -> List<Text> { tab.texts(css(selector)) }
