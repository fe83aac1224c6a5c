import test_tabs { BrowserTab, css, open_tab, wait }
import ./rules/books { Bill, Books, Payroll }
import ./rules/fixtures {
  bill_from, bill_of, books_with, decided, northwind, terms_of, today, with_cash, with_discount,
}
import ./rules/money { Usd }
import ./rules/terms { Terms }
import ./visits {
  bare_plans, open_check_in, open_sample, open_with, plans, save_balance, save_unheard, show, texts,
  verdicts,
}

with test_tabs

fn open_supplier(tab: BrowserTab) -> Text { texts(tab, ".bill-card h3").join("") }
fn pick(tab: BrowserTab, timing: Str) { tab.click(css(".choice[data-timing={timing}]")) }

test "the first bill shows its terms, and what each date would do" {
  tab = open_sample()
  expect open_supplier(tab) == "Kestrel Circuits"
  expect texts(tab, ".terms li")
    == ["2% off through Mar 2", "Due Mar 17", "10 days of grace", "1.5% a month if late"]
  expect texts(tab, ".choice .when") == [
    "Mon, Mar 1 · saves $248.00",
    "Tue, Mar 2 · saves $248.00",
    "Wed, Mar 17 · $12,400.00",
    "Sat, Mar 27 · $12,400.00",
    "Sat, Apr 10 · with $186.00 late fee",
  ]
  expect texts(tab, ".choice .lowest")
    == ["−$3,341.82", "−$3,341.82", "$4,874.19", "$7,284.19", "$7,098.19"]
  short = "Mar 5 payroll $157.20 short"
  expect texts(tab, ".choice .outcome") == [short, short, "Safe", "Safe", "Safe"]
  expect texts(tab, ".choice.planned .title") == ["On the due date Suggested"]
}

test "a verdict is saved, and brings up the next bill" {
  tab = open_sample()
  pick(tab, "grace")
  expect open_supplier(tab) == "Paper Kite Design"
  tab.reload()
  expect verdicts(tab) == ["Pay Mar 27"]
  tab.click("Open Kestrel Circuits")
  expect texts(tab, ".choice.planned .title") == ["After the grace period Your verdict"]
  tab.click("Clear verdict")
  expect verdicts(tab) == [] and open_supplier(tab) == "Kestrel Circuits"
}

test "a double click gives one verdict" {
  tab = open_sample()
  tab.double_click(css(".choice[data-timing=due]"))
  expect verdicts(tab) == ["Pay Mar 17"]
}

test "a date that leaves payroll short has to be confirmed, and the page says what gave way" {
  tab = open_sample()
  pick(tab, "today")
  tab.click("Cancel")
  expect verdicts(tab) == []
  pick(tab, "today")
  tab.click("Pay anyway")
  expect verdicts(tab) == ["Pay today"]
  expect tab.has_text(css(".toast"), "Now suggested: Pay Paper Kite Design on Mar 15.")
  expect texts(tab, ".headline h2") == ["Every payroll is covered"]
}

const lawyer = bill_from("Lawyer", terms_of(3000, 2))

test "taking a suggestion past a bill's terms says to ask for that day" {
  tab = open_with(Books { ..with_cash(1000, [lawyer]), customers: [northwind([(5000, 21)])] })
  tab.press("s")
  expect tab.is_visible("Ask Lawyer for Mar 22.")
  show(tab, "Ask for time")
  expect tab.has_text(css("blockquote"), "Could we pay it in full on Mon, Mar 22?")
  expect not tab.has_text(css("blockquote"), "fee")
}

test "taking a suggestion that has no day says to ask for more time" {
  tab = open_with(with_cash(1000, [lawyer]))
  tab.press("s")
  expect tab.is_visible("Ask Lawyer for more time.")
  show(tab, "Ask for time")
  expect texts(tab, ".ask dt") == ["Owed", "Due", "Ask for"]
}

test "a verdict that changes more than two suggestions only counts them" {
  bills = [
    bill_from("Hosting", terms_of(100, 8)),
    bill_from("Lawyer", terms_of(100, 9)),
    bill_from("Freight", terms_of(100, 10)),
    bill_from("Boards", terms_of(300, 30)),
  ]
  tab = open_with(Books { ..with_cash(300, bills), customers: [northwind([(1000, 21)])] })
  tab.click("Open Boards")
  pick(tab, "today")
  tab.click("Pay anyway")
  expect tab.is_visible("Pay Boards today. That changes 3 other suggestions.")
  expect bare_plans(tab) == ["Ask for Mar 22", "Ask for Mar 22", "Ask for Mar 22", "Pay today"]
}

test "undo brings back the bill, and redo its verdict" {
  tab = open_sample()
  pick(tab, "due")
  pick(tab, "discount")
  tab.click("Undo")
  expect verdicts(tab) == ["Pay Mar 17"] and open_supplier(tab) == "Paper Kite Design"
  tab.click("Undo last change")
  expect verdicts(tab) == [] and tab.is_disabled("Undo last change")
  tab.click("Redo")
  expect verdicts(tab) == ["Pay Mar 17"]
}

test "taking all the suggestions keeps the verdicts that were given" {
  tab = open_sample()
  pick(tab, "grace")
  tab.click("Take all suggestions")
  expect verdicts(tab).size == 7 and verdicts(tab)[0] == "Pay Mar 27"
  expect tab.is_visible("Every bill has a verdict") and tab.is_disabled("Take all suggestions")
  expect texts(tab, ".finished p")
    == ["That makes 7 payments on the calendar, and 1 supplier to ask for more time."]
}

test "two tabs keep each other's verdicts, and can't undo them" {
  first = open_sample()
  second = open_tab("/")
  pick(first, "due")
  pick(second, "discount")
  expect verdicts(first) == ["Pay Mar 17", "Pay Mar 3"]
  expect first.is_disabled("Undo last change") and second.is_enabled("Undo last change")
}

test "a notice's Undo goes once something else has changed" {
  tab = open_sample()
  pick(tab, "due")
  expect texts(tab, ".toast").join("").contains("Pay Kestrel Circuits on Mar 17.")
    and tab.is_visible("Undo")
  tab.type(css(".what-if select"), "3")
  expect not tab.is_visible("Undo")
}

const overtaken = "The figures changed while you were deciding, so nothing was decided."

test "a yes to one bill's warning isn't taken for a bill in other books" {
  first = open_sample()
  pick(first, "today")

  // This has the same id as the sample's first bill.
  other = Bill { ..bill_of(terms_of(700, 30)), id: 1 }
  second = open_with(Books { ..books_with([]), bills: [other] })
  first.click("Pay anyway")
  expect texts(second, ".headline h2") == ["Every payroll is covered"] and verdicts(second) == []
  expect first.is_visible(overtaken)
}

test "a warning that's left open overnight doesn't get yesterday's discount" {
  tab = open_with(books_with([bill_of(with_discount(terms_of(400, 0), 10, 0))]))
  pick(tab, "today")
  wait(15h + 1m)
  tab.click("Pay anyway")
  tab.click("Check in")
  tab.click(css("summary"))
  expect texts(tab, ".tick")[0] == "Acme Mar 1 −$400.00"
  expect verdicts(tab) == [] and tab.is_visible(overtaken)
}

test "verdicts can still be given once the browser's storage is full" {
  tab = open_with(books_with(List.filled(2, bill_of(terms_of(10, 5)))))
  tab.set_storage_full(true)
  tab.press("1")
  tab.press("2")
  expect verdicts(tab) == ["Pay today", "Pay Mar 5"]
  expect tab.has_text(css("body"), "Your changes couldn't be saved on this device.")
}

test "a bill that's opened again still has the day that was asked for" {
  tab = open_with(books_with([decided(terms_of(100, 8), 30)]))
  tab.click("Open Acme")
  expect texts(tab, ".choice.planned :is(.title, .when)")
    == ["Ask for more time Your verdict", "Wed, Mar 31 · $100.00"]
  pick(tab, "ask")
  expect verdicts(tab) == ["Ask for Mar 31"]
}

test "a bill that has a verdict is still offered a day to ask for" {
  tab = open_with(books_with([decided(terms_of(100, 8), 8)]))
  tab.click("Open Acme")
  pick(tab, "ask")
  expect verdicts(tab) == ["Ask for Mar 23"]
}

const rent = Bill {
  ..bill_of(Terms { ..terms_of(6200, 3), grace_days: 5, flat_fee: 310 }),
  supplier: "Rent",
  is_critical: true,
}

const hosting = bill_from("Hosting", terms_of(80, 7))

// Payroll takes $18,400 on Mar 5, and nothing comes in.
fn before_payroll(cash: Usd, bills: [Bill]) -> BrowserTab {
  payroll = Payroll { id: 101, day: today + 4, amount: 18_400 }
  open_with(Books { ..books_with(bills), cash, payrolls: [payroll], customers: [] })
}

test "there's no suggestion to take while payroll is short, so the bills wait for the cash" {
  tab = before_payroll(10_000, [rent, hosting])
  expect tab.is_disabled("Take all suggestions")
  open_check_in(tab)
  save_balance(tab, "100,000")
  tab.click("That balance is right")
  expect plans(tab) == ["Pay Mar 4 Suggested", "Pay Mar 8 Suggested"]
  expect tab.is_enabled("Take all suggestions")
}

fn balance_on_mar_8(tab: BrowserTab) -> List<Text> {
  tab.click("Calendar")
  balance = texts(tab, ".day:nth-child(8) header")
  show(tab, "Bills")
  balance
}

test "taking all the suggestions leaves a bill with no day undecided, and it can still be held" {
  tab = before_payroll(20_000, [rent, hosting])
  expect balance_on_mar_8(tab) == ["Mar 8 $1,520.00"]
  tab.click("Take all suggestions")
  expect plans(tab) == ["Ask for time Suggested", "Pay Mar 8"]
  expect tab.is_visible("Took 1 suggestion, and left 1 bill undecided.")
  expect balance_on_mar_8(tab) == ["Mar 8 $1,520.00"] and tab.is_disabled("Take all suggestions")
  pick(tab, "ask")
  expect verdicts(tab) == ["Ask for time", "Pay Mar 8"]
}

test "paying the rent today warns of the payroll first, and Cancel leaves it undecided" {
  tab = before_payroll(20_000, [rent])
  pick(tab, "today")
  expect tab.has_text(css("dialog"), "As things stand: Mar 5 payroll $4,600.00 short.")
  tab.click("Cancel")
  expect plans(tab) == ["Ask for time Suggested"]
}

test "suggestions aren't taken for books that another tab has just changed" {
  books = books_with([bill_of(terms_of(300, 5))])
  tab = open_with(books)
  save_unheard(tab, Books { ..books, cash: 700 })
  tab.click("Take all suggestions")
  expect texts(tab, ".headline h2, .cash") == ["Every payroll is covered", "$700.00"]
  expect verdicts(tab) == [] and tab.is_visible(overtaken)
}
