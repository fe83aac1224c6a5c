// Planning for some weeks ahead, as the founder meets it on the page.
import test_tabs { BrowserTab, css, open_tab, wait }
import ./rules/books { Bill, Books, Payroll, PlanAhead }
import ./rules/fixtures {
  bill_from, bill_of, books_with, decided, northwind, terms_of, today, with_discount,
}
import ./rules/money { Amount, Usd }
import ./rules/terms { Terms }
import ./visits {
  as_saved, open_check_in, open_with, plans, restore_file, save_balance, saved, show, texts,
}

with test_tabs

// Each payroll is a number of days from today, and an amount.
fn in_eight_weeks(cash: Usd, bills: [Bill], payrolls: [(Int, Amount)] = []) -> Books {
  Books {
    ..books_with(bills),
    cash,
    payrolls: payrolls.map(((day, amount)) => Payroll { id: 200 + day, day: today + day, amount }),
    customers: [],
    next_id: 600,
    plan_ahead: :eight_weeks,
  }
}

// Due on May 28, with 2% off through Mar 11.
const boards = bill_from("Boards", with_discount(terms_of(5000, 88), 2, 10))

test "a bill that's due past the end is suggested for its discount, and no later day is offered" {
  tab = open_with(in_eight_weeks(10_000, [boards]))
  expect plans(tab) == ["Pay Mar 11 Suggested"] and texts(tab, "[role=tab] .badge") == ["1"]
  expect texts(tab, ".bills .low") == ["$5,100.00", "Later", "No grace"]
  expect texts(tab, ".choice .when")
    == ["Mon, Mar 1 · saves $100.00", "Thu, Mar 11 · saves $100.00", "With no date promised"]
  expect texts(tab, ".later-day") == ["On the due date Later Fri, May 28 · $5,000.00"]
  expect tab.count(css(".track i")) == 56
  tab.click("Calendar")
  expect texts(tab, ".day:not(.quiet)") == ["Mar 11 $5,100.00 Boards −$4,900.00"]
}

test "a bill that can wait reads Later, and is neither undecided, undated nor one to ask about" {
  tab = open_with(in_eight_weeks(4000, [Bill { ..boards, is_refused: each(false, true) }]))
  expect plans(tab) == ["Later"] and texts(tab, "[role=tab] .badge, .caveat") == []
  expect tab.is_visible("No bill needs a verdict yet") and tab.is_disabled("Take all suggestions")
  expect tab.has_text(css(".progress"), "0 of 0 decided, and 1 for later.")
  show(tab, "Ask for time")
  expect texts(tab, ".ask") == []
}

test "a bill that reads Later has no suggestion to take, but can still be decided" {
  tab = open_with(in_eight_weeks(9000, [bill_of(terms_of(5000, 88))]))
  tab.click("Open Acme")
  tab.press("s")
  expect plans(tab) == ["Later"] and texts(tab, ".choice.planned") == []
  tab.press("1")
  expect plans(tab) == ["Pay today"]
}

test "a verdict that takes the cash for a distant bill's discount says so" {
  tab = open_with(in_eight_weeks(5000, [boards, bill_of(terms_of(500, 99))]))
  tab.click("Open Acme")
  tab.press("1")
  tab.click("Pay anyway")
  expect tab.is_visible("Pay Acme today. Now suggested: Leave Boards until later.")
}

// The founder has asked to pay on Jun 1, and payroll is on Apr 30 and Jun 11.
fn lawyer_books() -> Books {
  lawyer = Bill { ..decided(terms_of(12_000, 2), 92), supplier: "Lawyer" }
  in_eight_weeks(30_000, [lawyer], payrolls: [(60, 10_000), (102, 10_000)])
}

fn expect_lawyer_asked(tab: BrowserTab) {
  show(tab, "Bills")
  expect plans(tab) == ["Ask for Jun 1"]
  show(tab, "Ask for time")
  expect texts(tab, ".ask h3, .ask dd b") == ["Lawyer", "Tue, Jun 1"]
  tab.click("Calendar")
  expect texts(tab, ".day:not(.quiet)") == ["Apr 30 $20,000.00 Payroll −$10,000.00"]
  tab.click("Add to my calendar")
  expect tab.downloads().last()?.text().contains("DTSTART;VALUE=DATE:20270601") == true
}

test "a verdict past the end is kept, but isn't on the chart or the calendar" {
  tab = open_with(lawyer_books())
  expect tab.has_text(css(".finished"), "0 payments on the calendar, and 1 supplier to ask")
  tab.click("Open Lawyer")
  expect texts(tab, ".choice .title, .pay-day") == ["Pay today", "On the due date"]
  expect texts(tab, ".later-day")
    == ["Ask for more time Your verdict Later Tue, Jun 1 · $12,000.00"]
  expect_lawyer_asked(tab)
  tab.click("Cash")
  expect texts(tab, ".payrolls .figure small") == ["leaves $20,000.00", "Later"]
}

test "the totals leave out a discount or a fee that's past the end" {
  (day, discounts, fees) = each((55, "$2.00", "$15.00"), (56, "$0.00", "$0.00"))
  late = decided(Terms { ..terms_of(100, 2), flat_fee: 15 }, day)
  early = decided(with_discount(terms_of(100, 70), 2, 60), day)
  expect texts(open_with(in_eight_weeks(1000, [late, early])), ".figures dd")[2..]
    == [discounts, fees]
}

test "the check-in asks about a payment that's past the end" {
  tab = open_with(Books { ..in_eight_weeks(5000, []), customers: [northwind([(20_000, 92)])] })
  expect ending(tab) == "The forecast ends on Sun, Apr 25, at $5,000.00."
  open_check_in(tab)
  save_balance(tab, "25,000")
  expect texts(tab, ".cash, .question .tick") == ["$5,000.00", "Northwind Jun 1 +$20,000.00"]
}

fn tone(tab: BrowserTab) -> Text? { tab.attribute(css(".headline"), "data-tone") }

fn would_be_short(day: Str, missing: Str) -> Text {
  "Past the end of the forecast, payroll on {day} would be {missing} short."
}

test "a payroll just past the weeks is protected, until an earlier one ends the forecast" {
  bill = bill_from("Boards", terms_of(5000, 53))
  tab = open_with(in_eight_weeks(20_000, [bill], payrolls: [(60, 18_400)]))
  expect plans(tab) == ["Ask for time Suggested"] and tab.count(css(".track i")) == 61
  expect texts(tab, ".choice[data-timing=due] .outcome") == ["Apr 30 payroll $3,400.00 short"]
  expect texts(tab, ".headline h2, .short-later") == ["Every payroll is covered"]

  tab.click("Cash")
  tab.click("Add payroll")
  tab.type("Amount ($)", "1,000")
  tab.type("Date", "2027-04-25")
  tab.click("Save payroll")
  show(tab, "Bills")
  expect plans(tab) == ["Pay Apr 23 Suggested"] and tone(tab) == "warning"
  expect texts(tab, ".headline h2, .short-later")
    == ["Payroll is covered through Apr 25", would_be_short("Apr 30", "$4,400.00")]
}

test "a bill that reads Later counts on its last free day, to the cent" {
  (cash, grace_days, is_short) =
    each((Usd(300), 10, false), (Usd(299.99), 10, true), (Usd(299.99), 11, false))
  bill = bill_of(Terms { ..terms_of(100, 60), grace_days })
  tab = open_with(in_eight_weeks(cash, [bill], payrolls: [(55, 100), (70, 100)]))
  expect texts(tab, ".short-later")
    == if is_short { [would_be_short("May 10", "$0.01")] } else { [] }
  expect tone(tab) == if is_short { "warning" } else { "success" }
}

test "an overdraft in the forecast doesn't hide a short payroll past its end" {
  books = in_eight_weeks(-50, [], payrolls: [(55, 100), (70, 100)])
  tab = open_with(Books { ..books, customers: [northwind([(200, 9)])] })
  expect texts(tab, ".headline h2, .short-later")
    == ["The account is $50.00 overdrawn on Mar 1", would_be_short("May 10", "$50.00")]
}

fn plan_for(tab: BrowserTab, ahead: PlanAhead) { tab.type("Plan ahead", ahead.name) }
fn ending(tab: BrowserTab) -> Text { texts(tab, ".plan-ahead p").join("") }

// There's $150,000, and payroll every two weeks to Aug 20, but no payment is expected after April.
fn half_a_year() -> Books {
  rents = [3, 34, 64, 95, 125, 156].map(due => Bill {
    ..bill_of(terms_of(6200, due)),
    supplier: "Rent",
    is_critical: true,
    run: 1,
  })

  Books {
    ..books_with([bill_from("Hosting", terms_of(80, 7))] + rents),
    cash: 150_000,
    payrolls: List.filled_by(13, i => Payroll {
      id: 20 + i,
      day: today + 4 + 14 * i,
      amount: 18_400,
    }),
    customers: [northwind([(21_500, 22), (26_000, 35)])],
  }
}

const pointer = "To leave that payroll out of the forecast, set Plan ahead to 13 weeks."

test "a short payroll in July blocks every bill, and the headline points to Plan ahead" {
  tab = open_with(half_a_year())
  expect tab.value("Plan ahead") == "everything" and ending(tab) == ""
  if each(false, true) {
    plan_for(tab, :twenty_six_weeks)
    expect ending(tab) == "The forecast ends on Fri, Aug 20, at −$41,700.00."
  }

  expect texts(tab, ".headline h2, .short-later")
    == ["Payroll on Jul 23 is $4,900.00 short, even with no bills paid"]
  expect plans(tab) == List.filled(7, Text("Ask for time Suggested"))
  expect tab.has_text(css(".headline"), pointer)
}

test "the headline points to Plan ahead only if a shorter setting would leave that payroll out" {
  (payday, is_pointed_to) = each((55, false), (56, true))
  (cash, blamed) = each((Usd(100), "even with no bills paid"), (Usd(120), "Your verdicts"))
  books = in_eight_weeks(cash, [decided(terms_of(60, 5), 5)], payrolls: [(payday, 110)])
  small = Payroll { id: 99, day: today + 55, amount: 1 }
  tab = open_with(Books { ..books, payrolls: books.payrolls + [small], plan_ahead: :everything })
  expect tab.has_text(css(".headline h2"), blamed)
  expect tab.has_text(css(".headline"), "set Plan ahead to 8 weeks.") == is_pointed_to
}

test "with fewer weeks the near bills get their days, and the page warns of July" {
  tab = open_with(half_a_year())
  plan_for(tab, :eight_weeks)
  expect ending(tab) == "The forecast ends on Fri, Apr 30, at $93,020.00."
  warning = would_be_short("Jul 9", "$17,580.00")
  expect texts(tab, ".caveat") == [warning]

  plan_for(tab, :thirteen_weeks)
  expect ending(tab) == "The forecast ends on Fri, Jun 11, at $25,420.00."
  expect texts(tab, ".headline h2, .caveat") == ["Payroll is covered through Jun 11", warning]
  expect tone(tab) == "warning" and texts(tab, "[role=tab] .badge") == ["5"]
  expect plans(tab).map(text => text.replace(" Suggested", "?"))
    == ["Pay Mar 4?", "Pay Mar 8?", "Pay Apr 2?", "Pay May 4?", "Pay Jun 4?", "Later", "Later"]
  tab.click("Take all suggestions")
  expect tab.is_visible("Took 5 suggestions, and left 0 bills undecided.")
  expect texts(tab, "[role=tab] .badge") == [] and texts(tab, ".caveat") == [warning]
}

test "the weeks move on with the date, and a bill comes into them" {
  first = open_with(in_eight_weeks(10_000, [boards]))
  expect ending(first) == "The forecast ends on Sun, Apr 25, at $5,100.00."
  first.close()
  wait(24h * 35)
  tab = open_tab("/")
  expect plans(tab) == ["Pay May 28 Suggested"]
  expect ending(tab) == "The forecast ends on Sun, May 30, at $5,000.00."
}

fn expect_june_short(tab: BrowserTab) {
  expect ending(tab) == "The forecast ends on Fri, Apr 30, at $20,000.00."
  expect texts(tab, ".short-later") == [would_be_short("Jun 11", "$2,000.00")]
  expect_lawyer_asked(tab)
}

test "the setting changes no verdict, and is kept by a reload and by a backup" {
  tab = open_with(Books { ..lawyer_books(), plan_ahead: :everything })
  plan_for(tab, :eight_weeks)
  expect saved(tab) == as_saved(lawyer_books())
  expect_june_short(tab)
  tab.reload()
  expect_june_short(tab)

  tab.click("Cash")
  tab.click("Back up")
  tab.click("Load the sample")
  tab.click("Replace")
  expect tab.value("Plan ahead") == "everything"
  tab.click("Cash")
  restore_file(tab, tab.downloads().last()?.body else [])
  expect_june_short(tab)
}

test "nothing that a person might press makes the page panic, with a run and weeks chosen" {
  set_time_limit(240s)
  var books = Books { ..half_a_year(), plan_ahead: :eight_weeks }
  books.bills[0].verdict = :pay_on(today + 100)
  open_with(books).run_random_steps(120)
}
