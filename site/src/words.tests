import test_tabs { BrowserTab, css }
import ./rules/books { Bill, Books }
import ./rules/fixtures { bill_of, books_with, terms_of, today }
import ./rules/sample { sample_books }
import ./visits { open_with, screen_tab, show, texts }

with test_tabs

test "a date outside this year shows its year, in the queue and in a note" {
  tab = open_with(books_with([-76, 305, 360].map(due => bill_of(terms_of(10, due)))))
  expect texts(tab, ".bills tbody tr > :nth-child(3)") == ["Dec 15, 2026", "Dec 31", "Feb 24, 2028"]

  held = Bill { ..bill_of(terms_of(10, -76)), verdict: :hold }
  _ = open_with(books_with([held]))
  show(tab, "Ask for time")
  expect tab.has_text(css("blockquote"), "was due on Dec 15, 2026. We need")
}

// How many dates in January or February the text has that don't go on to say 2028.
fn without_year(text: Str) -> Int {
  ["Jan ", "Feb "].sum(month => text.split_text(month).list()[1..].count(rest => {
    not any day in 1..=31 { rest.starts_with("{day}, 2028") }
  }))
}

// This reads all the words on the page, so that it also covers any that are added later.
fn expect_years(tab: BrowserTab) {
  shown = texts(tab, "main, .toast, dialog").join(" ")
  expect shown.contains(", 2028") and not shown.contains("2027")
  expect without_year(shown) == without_year(texts(tab, ".dates").join(" "))
}

test "every date next year has its year, on each screen, except on the chart's axis" {
  set_time_limit(120s)
  next_january = today + 308
  tab = open_with(Books { ..sample_books(next_january), cash_day: today })
  tab.type("Try any day", "350")
  tab.point_at(css(".plot"), tab.bounding_box(css(".plot")).width * 0.95, 50.0)
  expect_years(tab)
  for button in [
    css(".choice[data-timing=discount]"),
    "Pay anyway",
    "Take all suggestions",
    css(".cash"),
    css("summary"),
    "Cancel",
    "Calendar",
    screen_tab("Ask for time"),
    "Cash",
    "Delete payroll on Jan 7, 2028",
  ] {
    tab.click(button)
    expect_years(tab)
  }
}
