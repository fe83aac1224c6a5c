import test_tabs { BrowserTab, css, open_tab, wait }
import ../rules/books { Bill, Books, Invoice, Payroll }
import ../rules/fixtures {
  bill_from, bill_of, books_with, decided, northwind, ruinous_books, terms_of, today, with_cash,
  with_discount,
}
import ../rules/money { Amount }
import ../rules/sample { sample_books }
import ../visits {
  as_saved, open_check_in, open_sample, open_with, plans, save_balance, save_unheard, saved, show,
  texts, type_balance,
}

with test_tabs

// The sample as it was left last Monday, when Paper Kite was to be paid at its discount.
fn a_week_later() -> BrowserTab {
  var books = Books { ..sample_books(today - 7), is_sample: false }
  books.bills[1].verdict = :pay_on(today - 5)
  open_with(books)
}

test "a week later, the page asks what happened, and works out the balance" {
  tab = a_week_later()
  expect tab.is_visible(
    "You last checked the balance 7 days ago. Tick off what has happened since."
  )
  tab.click("Check in")
  expect texts(tab, "form > .tick")
    == ["Paper Kite Design Feb 24 −$4,656.00", "Payroll Feb 26 −$18,400.00"]
  expect tab.is_checked("Payroll, Feb 26") and not tab.is_checked("Paper Kite Design, Feb 24")
  tab.click("Paper Kite Design, Feb 24")
  tab.click(css("summary"))
  tab.click("Northwind Clinics, Mar 3")
  expect tab.is_visible("Leave it blank if $39,694.80 is right.")
  tab.click("Save balance")
  expect texts(tab, ".cash") == ["$39,694.80"] and not tab.is_visible("Check in")
  expect tab.count(css(".bills .plan")) == 6
  tab.click("Cash")
  expect tab.count(css(".payrolls li")) == 3 and tab.count(css(".invoices li")) == 4
}

test "the bank's own figure and a cushion can be typed in" {
  tab = open_with(books_with([bill_of(terms_of(250, 5))]))
  open_check_in(tab)
  type_balance(tab, "a lot")
  tab.type("Cushion ($)", "100")
  tab.click("Save balance")
  expect texts(tab, "dialog [role=alert]") == ["Enter an amount such as 1,250.00."]
  save_balance(tab, "1,040.10")
  tab.click("None of them has come in")
  expect texts(tab, ".cash") == ["$1,040.10"]
  expect texts(tab, ".choice .outcome")[1] == "$9.90 under your cushion on Mar 11"
}

test "a tab that's left open overnight drops yesterday's discount" {
  tab = open_with(books_with([decided(with_discount(terms_of(100, 9), 2, 0), 0)]))
  expect texts(tab, ".figures dd")[1..3] == ["$202.00", "$2.00"]
  wait(15h + 1m)
  expect texts(tab, ".figures dd")[1..3] == ["$200.00", "$0.00"] and tab.is_visible("Check in")
}

test "ticks that would take the balance past its limit need the bank's own figure" {
  tab = open_with(ruinous_books())
  open_check_in(tab)
  for number in 1..=4 { tab.click("Lender {number}, Mar 1") }
  tab.click("Save balance")
  expect texts(tab, "dialog [role=alert]")
    == ["That would take the balance past $1 trillion, so nothing was changed."]
  expect tab.count(css(".bills .plan")) == 5
  save_balance(tab, "-20")
  tab.click("None of them has come in")
  expect texts(tab, ".cash") == ["−$20.00"] and tab.count(css(".bills .plan")) == 1
}

test "a bill that's ticked here while another tab marks it paid is paid once" {
  first = open_with(books_with([decided(terms_of(100, 0), 0)]))
  open_check_in(first)
  first.click("Acme, Mar 1")
  second = open_tab("/")
  second.click("Calendar")
  second.click("Mark Acme paid")
  first.click("Save balance")
  expect texts(first, ".cash") == ["$900.00"] and texts(second, ".cash") == ["$900.00"]
}

// Boards can't be paid without leaving payroll short, unless Northwind's payment counts twice.
fn northwind_books(due: Int = 7) -> Books {
  Books {
    ..books_with([bill_from("Boards", terms_of(15_000, 9))]),
    cash: 5000,
    payrolls: [Payroll { id: 101, day: today + 11, amount: 18_400 }],
    customers: [northwind([(20_000, due)])],
  }
}

fn check_in_with(books: Books, typed: Str) -> BrowserTab {
  tab = open_with(books)
  open_check_in(tab)
  save_balance(tab, typed)
  tab
}

fn higher_by(excess: Str) -> Text {
  "That's {excess} higher than the balance that follows from your ticks."
}

test "a higher balance isn't saved until the payment that's in it has been ticked" {
  tab = check_in_with(northwind_books(), "25,000")
  expect texts(tab, ".cash") == ["$5,000.00"] and tab.is_disabled("Undo last change")
  expect texts(tab, ".question .excess, .question .tick")
    == [higher_by("$20,000.00"), "Northwind Mar 8 +$20,000.00"]
  tab.click("Northwind, Mar 8")
  tab.click("Save balance")
  expect texts(tab, ".cash, .bills .plan") == ["$25,000.00", "Ask for time Suggested"]
  tab.click("Cash")
  expect texts(tab, ".invoices li") == [] and tab.is_visible("leaves $6,600.00")
}

test "a higher balance is saved as typed if none of the payments has come in" {
  tab = check_in_with(northwind_books(), "25,000")
  tab.click("None of them has come in")
  expect texts(tab, ".cash, .bills .plan") == ["$25,000.00", "Pay Mar 10 Suggested"]
  tab.click("Cash")
  expect tab.is_visible("Expected Mon, Mar 8") and tab.is_visible("leaves $11,600.00")
}

test "one cent more is asked about, and cancelling changes nothing" {
  tab = check_in_with(northwind_books(), "5,000.01")
  expect texts(tab, ".question .excess") == [higher_by("$0.01")]
  tab.click("Northwind, Mar 8")
  tab.click("Cancel")
  expect texts(tab, ".cash") == ["$5,000.00"] and tab.is_disabled("Undo last change")
  open_check_in(tab)
  expect texts(tab, ".question") == []
}

test "a balance is saved at once if it's no higher" {
  typed = each("5,000", "4,000")
  tab = check_in_with(northwind_books(), typed)
  expect texts(tab, ".cash") == ["${typed}.00"] and not tab.is_visible("Save balance")
}

test "a payment that's later than usual isn't listed in the question, but can be ticked" {
  tab = check_in_with(northwind_books(due: -3), "25,000")
  expect question(tab) == [higher_by("$20,000.00"), may_not_have_left, "That balance is right"]
  tab.click("Northwind, Feb 26")
  expect question(tab) == ["Your ticks now account for that balance.", "That balance is right"]
  tab.click("Save balance")
  expect texts(tab, ".cash") == ["$25,000.00"] and not tab.is_visible("Save balance")
}

test "a tick that explains only part of the balance is asked about the rest" {
  var books = northwind_books()
  books.customers[0].invoices += [
    Invoice { id: 98, due: today, amount: 300 },
    Invoice { id: 99, due: today - 1, amount: 40 },
  ]
  tab = check_in_with(books, "25,100")
  expect texts(tab, ".question .tick")
    == ["Northwind Mar 1 +$300.00", "Northwind Mar 8 +$20,000.00"]
  tab.click("Northwind, Mar 8")
  expect tab.is_disabled("None of them has come in")
  tab.click("Save balance")
  expect texts(tab, ".cash, .question .excess, .question .tick")
    == ["$5,000.00", higher_by("$100.00"), "Northwind Mar 1 +$300.00"]
  tab.click("None of them has come in")
  tab.click("Cash")
  expect texts(tab, ".cash, .invoices .figure") == ["$25,100.00", "$300.00", "$40.00"]
}

test "the question goes if the balance is typed again" {
  tab = check_in_with(northwind_books(), "25,000")
  expect tab.is_focused(css(".question"))
  type_balance(tab, "6,000")
  expect texts(tab, ".question") == []
  tab.click("Save balance")
  expect texts(tab, ".question .excess") == [higher_by("$1,000.00")]
}

test "an answer doesn't cover a payment that another tab has added since" {
  first = check_in_with(northwind_books(), "25,000")
  var books = northwind_books()
  books.customers[0].invoices.push(Invoice { id: 99, due: today + 9, amount: 20_000 })
  _ = open_with(books)
  first.click("None of them has come in")
  expect texts(first, ".cash") == ["$5,000.00"] and first.count(css(".question .tick")) == 2
  first.click("Northwind, Mar 10")
  first.click("Save balance")
  expect texts(first, ".cash") == ["$25,000.00"]
}

test "an answer covers a payment just as it was, whatever has become of its customer" {
  tab = check_in_with(northwind_books(), "25,000")
  var books = northwind_books()
  is_payment_changed = each(true, false)
  if is_payment_changed {
    books.customers[0].invoices[0].note = "Pilot"
  } else {
    (books.customers[0].name, books.customers[0].days_late) = ("Orbit", 3)
  }

  _ = open_with(books)
  tab.click("None of them has come in")
  expect texts(tab, ".cash") == [if is_payment_changed { "$5,000.00" } else { "$25,000.00" }]
}

test "an open question drops a payment that another tab has deleted" {
  tab = check_in_with(northwind_books(), "25,000")
  _ = open_with(Books { ..northwind_books(), customers: [] })
  expect question(tab) == [higher_by("$20,000.00"), may_not_have_left, "That balance is right"]
}

test "a new payment that's ticked in a question stays ticked once the question has gone" {
  tab = open_with(Books { ..northwind_books(), customers: [] })
  open_check_in(tab)
  _ = open_with(northwind_books())
  save_balance(tab, "26,000")
  tab.click("Northwind, Mar 8")
  save_balance(tab, "25,000")
  tab.click("Cash")
  expect texts(tab, ".cash, .invoices li") == ["$25,000.00"]
}

// Boards can't be paid on any day, unless the first payroll's cash is taken to be free.
fn books_with_payroll_on(day: Int) -> Books {
  Books {
    ..books_with([bill_from("Boards", terms_of(15_000, 2))]),
    cash: 20_000,
    payrolls: [
      Payroll { id: 98, day: today + day, amount: 18_400 },
      Payroll { id: 99, day: today + 14, amount: 18_400 },
    ],
    customers: [northwind([(20_000, 11)])],
  }
}

test "on Monday, a weekend's payroll is still to come out of the bank's balance" {
  tab = check_in_with(books_with_payroll_on(each(-1, -2)), "20,000")
  expect not tab.is_visible("Save balance")
  expect plans(tab) == ["Ask for time Suggested"]
  tab.click("Calendar")
  expect texts(tab, ".day[aria-current]") == ["Mar 1 $1,600.00 Payroll −$18,400.00"]
}

test "a weekend's payroll starts out ticked from Tuesday, and can be ticked before" {
  (day, label) = each((-3, "Payroll, Feb 26"), (-2, "Payroll, Feb 27"), (-1, "Payroll, Feb 28"))
  tab = open_with(books_with_payroll_on(day))
  is_tuesday = each(false, true)
  if is_tuesday { wait(24h) }
  open_check_in(tab)
  expect tab.is_checked(label) == (is_tuesday or day == -3)
  if not tab.is_checked(label) { tab.click(label) }
  tab.click("Save balance")
  tab.click("Cash")
  expect texts(tab, ".cash") == ["$1,600.00"] and tab.count(css(".payrolls li")) == 1
}

const may_not_have_left = "A bill or payroll that you've marked paid or ticked may not have left the bank yet. If so, take it off the balance."

// Rent is marked paid, but the bank still shows its $6,200, without which Boards fits on no day.
fn check_in_before_rent_clears(payments: [(Amount, Int)]) -> BrowserTab {
  rent = Bill { ..bill_from("Rent", terms_of(6200, 0)), verdict: :pay_on(today) }
  tab = open_with(Books {
    ..books_with([rent, bill_from("Boards", terms_of(5000, 9))]),
    cash: 25_000,
    payrolls: [Payroll { id: 101, day: today + 11, amount: 18_400 }],
    customers: [northwind(payments)],
  })

  tab.click("Calendar")
  tab.click("Mark Rent paid")
  show(tab, "Bills")
  open_check_in(tab)
  save_balance(tab, "25,000")
  tab
}

fn question(tab: BrowserTab) -> List<Text> { texts(tab, ".question > *") }

test "a balance that still has a paid bill in it is asked about, with no payment expected" {
  tab = check_in_before_rent_clears([])
  asked = [higher_by("$6,200.00"), may_not_have_left, "That balance is right"]
  expect question(tab) == asked and texts(tab, ".cash") == ["$18,800.00"]

  // Saving again isn't an answer.
  tab.click("Save balance")
  expect question(tab) == asked and texts(tab, ".cash") == ["$18,800.00"]
  if each(true, false) {
    save_balance(tab, "18,800")
    expect texts(tab, ".cash, .bills .plan") == ["$18,800.00", "Ask for time Suggested"]
  } else {
    tab.click("That balance is right")
    expect texts(tab, ".cash, .bills .plan") == ["$25,000.00", "Pay Mar 10 Suggested"]
  }

  expect not tab.is_visible("Save balance")
}

test "what's left once the last payment is ticked is asked about, but not cleared books' balance" {
  tab = check_in_before_rent_clears([(2000, 21)])
  expect question(tab) == [
    higher_by("$6,200.00"),
    may_not_have_left,
    "Has any of these payments come in? If so, tick it and save again, or it will count twice.",
    "Northwind Mar 22 +$2,000.00",
    "None of them has come in",
  ]
  tab.click("Northwind, Mar 22")
  tab.click("Save balance")
  expect question(tab) == [higher_by("$4,200.00"), may_not_have_left, "That balance is right"]
  expect texts(tab, ".cash") == ["$18,800.00"]

  tab.click("Cancel")
  tab.click("Cash")
  tab.click("Start over")
  tab.click("Replace")
  save_balance(tab, "9,000")
  expect texts(tab, ".cash") == ["$9,000.00"] and not tab.is_visible("Save balance")
}

test "cleared books' balance is asked about if the form is opened again, or another tab set one" {
  tab = open_sample()
  tab.click("Start with my own numbers")
  if each(true, false) {
    tab.click("Cancel")
    open_check_in(tab)
  } else {
    _ = check_in_with(Books { cash: 0, cash_day: today }, "-1")
  }

  save_balance(tab, "9,000")
  expect texts(tab, ".question button") == ["That balance is right"]
}

test "an answer doesn't cover more than the excess that was shown" {
  books = Books { cash: 5000, cash_day: today }
  tab = check_in_with(books, "6,000")
  save_unheard(tab, Books { ..books, cash: 2000 })
  tab.click("That balance is right")
  expect texts(tab, ".cash, .question .excess") == ["$2,000.00", higher_by("$4,000.00")]
}

test "a cushion that another tab has saved stays, unless one is typed here" {
  first = open_with(Books {
    ..books_with([bill_from("Rent", terms_of(6200, 3))]),
    cash: 25_000,
    payrolls: [Payroll { id: 101, day: today + 25, amount: 18_400 }],
    customers: [],
  })

  open_check_in(first)
  second = open_tab("/")
  open_check_in(second)
  second.type("Cushion ($)", "5,000")
  second.click("Save balance")

  (typed, cushion, plan) = each(
    ("", "5000.00", "Ask for time Suggested"),
    ("300", "300.00", "Pay Mar 4 Suggested"),
    ("0", "", "Pay Mar 4 Suggested"),
  )
  if not typed.is_empty() { first.type("Cushion ($)", typed) }
  first.click("Save balance")
  expect plans(first) == [plan] and not first.is_visible("Save balance")
  open_check_in(second)
  expect second.value("Cushion ($)") == cushion
}

const with_cushion = Books { ..with_cash(5000), cushion: 1000 }

fn clear_cushion_with(balance: Str) -> BrowserTab {
  tab = open_with(with_cushion)
  open_check_in(tab)
  tab.type("Cushion ($)", "")
  save_balance(tab, balance)
  tab
}

test "a cleared cushion waits for the question's answer, and one Undo brings back both" {
  tab = clear_cushion_with("6,000")
  expect texts(tab, ".question .excess") == [higher_by("$1,000.00")]
  expect saved(tab) == as_saved(with_cushion)
  tab.click("That balance is right")
  expect texts(tab, ".cash") == ["$6,000.00"] and saved(tab) == as_saved(with_cash(6000))
  tab.click("Undo last change")
  expect texts(tab, ".cash") == ["$5,000.00"] and saved(tab) == as_saved(with_cushion)
}

test "a balance over $1 billion is refused, and isn't asked about" {
  tab = clear_cushion_with("1,000,000,000.01")
  expect texts(tab, "dialog [role=alert]") == ["Enter an amount up to $1 billion."]
  expect texts(tab, ".question") == [] and saved(tab) == as_saved(with_cushion)
}
