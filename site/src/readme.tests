// README.md's example, step by step.
import test_tabs { css, open_tab, wait }
import ./rules/days { date_of, long_date, short_date }
import ./rules/fixtures
import ./visits { open_sample, save_balance, show, start_bill, texts }

with test_tabs

test "the example comes out as shown on each day of the week, and across New Year" {
  set_time_limit(120s)
  days_on = each(0, 1, 2, 3, 4, 5, 6, 300)
  today = fixtures.today + days_on
  (payday, receipt_day) = (today + 7, today + 14)

  // In Stet 56, a wait before the first tab has opened moves the page's clock twice as far.
  open_sample().close()
  wait(24h * days_on)
  tab = open_tab("/")
  tab.click("Start with my own numbers")
  save_balance(tab, "10,000")

  tab.click("Add payroll")
  tab.type("Amount ($)", "8,000")
  tab.type("Date", "{date_of(payday)}")
  tab.click("Save payroll")

  tab.click("Add customer")
  tab.type("Name", "Orbit")
  tab.click("Save customer")
  tab.type("Amount ($)", "5,000")
  tab.type("Due date", "{date_of(receipt_day)}")
  tab.click("Save payment")

  show(tab, "Bills")
  start_bill(tab, "Boards", "3,000", "{date_of(today)}")
  tab.click("Save bill")

  expect texts(tab, ".choice .title") == ["Pay today", "Ask for more time Suggested"]
  expect texts(tab, ".choice .when")
    == [today, receipt_day].map(day => "{long_date(day, today)} · $3,000.00")
  expect texts(tab, ".choice .lowest") == ["−$1,000.00", "$2,000.00"]
  expect texts(tab, ".choice .outcome")
    == ["{short_date(payday, today)} payroll $1,000.00 short", "Safe"]
  tab.click(css(".choice.planned"))

  show(tab, "Ask for time")
  expect tab.has_text(css("blockquote"), "pay it in full on {long_date(receipt_day, today)}?")
  show(tab, "Calendar")
  expect texts(tab, ".day:not(.quiet)").last()
    == "{short_date(receipt_day, today)} $4,000.00 Orbit +$5,000.00 Boards −$3,000.00"
}
