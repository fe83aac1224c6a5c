import test_tabs { css, open_blank_tab }
import ./rules/books { Bill, Books, Customer, Invoice, Payroll }
import ./rules/fixtures { bill_of, books_with, terms_of, today, with_discount }
import ./rules/money { Usd }
import ./rules/terms { Terms }
import ./visits { open_sample, open_with, show, texts }

with test_tabs

test "every screen fits a phone, even with long names and large amounts" {
  bill = Bill {
    ..bill_of(terms_of(987_654_321.09, 5)),
    supplier: "W".repeat(60),
    note: "w".repeat(80),
  }

  tab = open_with(Books { ..books_with([bill]), cash: 999_999_999.99 })
  tab.resize(360, 740)
  for screen in ["Bills", "Calendar", "Ask for time", "Cash"] {
    show(tab, screen)
    expect not tab.overflows_horizontally(css("html"))
  }
}

test "the bills can be deleted down to none, starting with the last" {
  tab = open_with(books_with([bill_of(terms_of(10, 5)), bill_of(terms_of(20, 200))]))
  tab.click("Next bill")
  tab.type("Try any day", "190")
  tab.click("Delete")
  expect texts(tab, ".bill-card .amount") == ["$10.00"]
  tab.click("Delete")
  expect tab.is_visible("No unpaid bills")
}

test "today is the date where the founder is" {
  tab = open_blank_tab()
  tab.set_time_zone("Pacific/Honolulu")
  tab.visit("/")
  expect texts(tab, ".choice .when")[0] == "Sun, Feb 28 · saves $248.00"
}

// A year of weekly payrolls, with more bills than the cash can meet.
fn crowded_books() -> Books {
  invoices = List.filled_by(100, i => Invoice { id: 1000 + i, due: today + i * 3, amount: 6000 })
  Books {
    cash: 20_000,
    cash_day: today,
    bills: List.filled_by(200, i => {
      terms = Terms {
        ..terms_of(Usd(500 + i * 37 % 2000), i % 90),
        grace_days: i % 7,
        flat_fee: Usd(i % 40),
      }

      Bill { ..bill_of(with_discount(terms, 2, i % 90 - 10)), id: i, supplier: "Supplier {i}" }
    }),
    payrolls: List.filled_by(52, i => Payroll {
      id: 500 + i,
      day: today + 4 + i * 7,
      amount: 8000,
    }),
    customers: [Customer { id: 999, name: "Steady Co", days_late: 3, invoices }],
    next_id: 2000,
  }
}

test "two hundred bills and a year of payrolls can be planned" {
  set_time_limit(120s)
  tab = open_with(crowded_books())
  tab.press("s")
  tab.click("Take all suggestions")
  expect texts(tab, ".headline h2") == ["Every payroll is covered"]

  // There's no day for 53 bills, and the key held one of those.
  expect tab.has_text(css(".headline"), "leaves out 53 bills")
  expect tab.has_text(css(".progress"), "148 of 200 decided")
}

test "nothing that a person might press makes the page panic" {
  set_time_limit(240s)
  open_sample().run_random_steps(120)
}
