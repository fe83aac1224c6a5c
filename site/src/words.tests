import test_tabs { css }
import ./rules/books { Bill }
import ./rules/fixtures { bill_of, books_with, terms_of }
import ./visits { open_with, texts }

with test_tabs

test "a date outside this year shows its year, in the queue and in a note" {
  tab = open_with(books_with([-76, 305, 360].map(due => bill_of(terms_of(10, due)))))
  expect texts(tab, ".bills tbody tr > :nth-child(3)") == ["Dec 15, 2026", "Dec 31", "Feb 24, 2028"]

  held = Bill { ..bill_of(terms_of(10, -76)), verdict: :hold }
  _ = open_with(books_with([held]))
  tab.click(css("[role=tab]", showing: "Ask for time"))
  expect tab.has_text(css("blockquote"), "was due on Dec 15, 2026. We need")
}
