import test_tabs { BrowserTab, css }
import ../rules/fixtures { bill_of, books_with, terms_of }
import ../rules/terms { Terms }
import ../visits { bare_plans, open_sample, open_with, texts }

with test_tabs

test "the queue gives each bill's lowest balance today, when due and after grace" {
  tab = open_sample()
  short = "Payroll short"
  expect texts(tab, ".bills .low").chunks(3).map(row => row.join(" | ")) == [
    "−$3,341.82 {short} | $4,874.19 | $7,284.19",
    "$4,874.19 | $4,730.19 | No grace",
    "$4,874.19 | $4,874.19 | $4,874.19",
    "$4,874.19 | $4,874.19 | $4,874.19",
    "−$6,875.81 {short} | −$6,875.81 {short} | −$6,875.81 {short}",
    "$4,874.19 | $6,310.18 | No grace",
    "$1,534.19 Under cushion | $1,534.19 Under cushion | $4,874.19",
  ]
  expect bare_plans(tab) == [
    "Pay Mar 17", "Pay Mar 3", "Pay Mar 4", "Pay Mar 8", "Ask for Apr 7", "Pay Mar 11",
    "Pay Mar 26",
  ]
}

test "an overdue bill has only today's figure, which includes its fee" {
  tab = open_with(books_with([bill_of(Terms { ..terms_of(100, -9), grace_days: 3, flat_fee: 7 })]))
  expect texts(tab, ".bills .low") == ["$193.00", "Passed", "Passed"]
}

test "a row has the bill's full amount and its due date, whatever its other terms" {
  expect texts(open_sample(), ".bills tbody tr")[0].contains("$12,400.00 Mar 17 −$3,341.82")
}

fn with_bills(count: Size, page_size: Int) -> BrowserTab {
  tab = open_with(books_with(List.filled_by(count, due => bill_of(terms_of(1, due)))))
  tab.type("Rows per page", "{page_size}")
  tab
}

test "the pages stay when a bill goes and the rest still need them" {
  tab = with_bills(26, 10)
  tab.click("Delete")
  expect tab.count(css(".bills .plan")) == 10 and tab.is_visible("Next page")
}

test "every bill can be reached, at any page size and from any page" {
  set_time_limit(120s)
  count = each(26, 27)
  tab = with_bills(count, each(10, 25, 50))
  if each(true, false) and tab.is_enabled("Next page") { tab.click("Next page") }
  tab.click("Delete")

  if tab.is_visible("Page 1") { tab.click("Page 1") }
  var rows = texts(tab, ".bills tbody tr")
  while tab.is_visible("Next page") and tab.is_enabled("Next page") {
    tab.click("Next page")
    rows += texts(tab, ".bills tbody tr")
  }

  expect Set.of(rows).size == count - 1
}

test "at any width, a bill's figures are in columns or have room for their labels" {
  set_time_limit(120s)
  tab = open_sample()
  for width in [360, 640, 641, 700, 768, 769, 800, 1040, 1041] {
    tab.resize(width, 900)
    lows = tab.bounding_boxes(css(".bills tbody tr:first-child .low"))
    expect lows[0].x - tab.bounding_box(css(".bills table")).x > 100.0
  }
}
