// One suggestion makes way for a bill that would be late, as the founder meets it on the page.
import test_tabs { BrowserTab }
import ./rules/books { Bill, Books }
import ./rules/fixtures { bill_from, bill_of, northwind, terms_of, with_cash, with_discount }
import ./rules/terms { Terms }
import ./visits { open_with, texts }

with test_tabs

// Lawyer can be on time only with the $100 that Boards saves, which leaves $50 for the third bill.
fn books_with_third(third: Terms, are_critical: Bool = false) -> Books {
  boards = with_discount(Terms { ..terms_of(5000, 9), flat_fee: 250 }, 2, 2)
  lawyer = Terms { ..terms_of(5000, 10), flat_fee: 200 }
  Books {
    ..with_cash(9950, [
      Bill { ..bill_from("Boards", boards), is_critical: are_critical },
      Bill { ..bill_from("Lawyer", lawyer), is_critical: are_critical },
      bill_of(third),
    ]),
    customers: [northwind([(20_000, 21)])],
  }
}

// In this order, whatever the queue's is.
fn plans_by_supplier(tab: BrowserTab) -> List<Text> {
  ["Boards", "Lawyer", "Acme"]
    .flat_map(supplier => texts(tab, ".bills tr:has([aria-label='Open {supplier}']) .plan"))
    .map(plan => plan.replace(" Suggested", ""))
}

const with_no_fees: List<Text> = ["$9,950.00", "$50.00", "$100.00", "$0.00"]

test "a small discount is let go, so that another bill is on time" {
  tab = open_with(books_with_third(with_discount(terms_of(1000, 88), 1, 4)))
  expect plans_by_supplier(tab) == ["Pay Mar 3", "Pay Mar 11", "Pay May 28"]
  expect texts(tab, ".figures dd") == with_no_fees
}

test "a bill uses its grace, so that another is on time" {
  tab = open_with(books_with_third(Terms { ..terms_of(80, 8), grace_days: 14, flat_fee: 5 }))
  expect plans_by_supplier(tab) == ["Pay Mar 3", "Pay Mar 11", "Pay Mar 23"]
  expect texts(tab, ".figures dd") == with_no_fees
}

test "a bill is put off, so that a critical one is on time" {
  tab = open_with(books_with_third(terms_of(80, 8), are_critical: true))
  expect plans_by_supplier(tab) == ["Pay Mar 3", "Pay Mar 11", "Ask for Mar 22"]
  expect texts(tab, ".figures dd") == with_no_fees
}

test "a bill that's put off for a critical one has no day if nothing is expected" {
  tab = open_with(Books { ..books_with_third(terms_of(80, 8), are_critical: true), customers: [] })
  expect plans_by_supplier(tab) == ["Pay Mar 3", "Pay Mar 11", "Ask for time"]
  expect texts(tab, ".figures dd") == with_no_fees
  expect texts(tab, ".caveat") == ["The forecast leaves out 1 bill with no date, for $80.00."]
}

test "a bill that makes way reads Later if its grace runs past the end" {
  books = books_with_third(Terms { ..terms_of(80, 8), grace_days: 90 }, are_critical: true)
  tab = open_with(Books { ..books, customers: [], plan_ahead: :eight_weeks })
  expect plans_by_supplier(tab) == ["Pay Mar 3", "Pay Mar 11", "Later"]
  expect texts(tab, ".figures dd") == with_no_fees and texts(tab, ".caveat") == []
}
