// The proofs are about the rules' source, and the rules' tests run a native build of it. The page
// is built separately, so this checks that it gives the same answers.
import test_tabs { BrowserTab, css }
import ./rules/asks { asks, record_agreement, record_refusal }
import ./rules/books { Books, PlanAhead }
import ./rules/calendar { calendar_days, events }
import ./rules/check_in { CheckInDraft }
import ./rules/choices { Choice, Outcome, choices_for, days_past_the_end, outcomes_by_day }
import ./rules/days { long_date }
import ./rules/fixtures { today }
import ./rules/money { dollars }
import ./rules/payroll_draft { PayrollDraft }
import ./rules/plan { Plan }
import ./rules/planner { make_plan }
import ./rules/queue { queue_order }
import ./rules/settling { open_items }
import ./rules/summary { discounts_caught, late_fees, short_past_the_end }
import ./rules/verdicts { accept_suggestions }
import ./rules/wide_books { wide_books }
import ./visits { as_saved, bare_plans, open_check_in, open_with, saved, show, texts }
import ./words { describe_risk, describe_slot, signed_dollars }

with test_tabs

fn outcome_of(choice: Choice) -> Text {
  if choice.risk is some(risk) { return describe_risk(risk, today) }
  if choice.day is none { "without this bill" } else { "Safe" }
}

fn expect_open_bill(tab: BrowserTab, plan: Plan, index: Size) {
  choices = choices_for(plan, index)
  expect texts(tab, ".choice .when").map(text => Text(text.cut_text(" · ").0)) == choices.map(
    choice => choice.day.map(day => long_date(day, today)) else "With no date promised"
  )
  expect texts(tab, ".choice .lowest") == choices.map(choice => dollars(choice.lowest.balance))
  expect texts(tab, ".choice .outcome") == choices.map(outcome_of)
  expect tab.count(css(".later-day")) == days_past_the_end(plan, index).size
  expect tab.count(css(".choices .planned")) == if plan.is_later(plan.slots[index]) { 0 } else { 1 }

  outcomes = outcomes_by_day(plan, index)
  for outcome in Outcome.all {
    expect tab.count(css(".track [data-outcome={outcome.name}]"))
      == outcomes.count(other => other == outcome)
  }
}

test "the page gives the rules' own answers, on generated books" {
  set_time_limit(240s)
  expect_same_answers(wide_books(u32(each(0..24)), today))
}

test "the page gives the rules' own answers with weeks chosen, on generated books" {
  set_time_limit(240s)
  seed = each(0..18)
  expect_same_answers(Books { ..wide_books(u32(seed), today), plan_ahead: PlanAhead.all[seed % 3] })
}

fn expect_same_answers(books: Books) {
  plan = make_plan(books, today)
  tab = open_with(books)
  expect texts(tab, ".short-later").size == if short_past_the_end(plan) is none { 0 } else { 1 }
  expect texts(tab, ".figures dd")
    == [books.cash, plan.forecast.lowest().balance, discounts_caught(plan), late_fees(plan)].map(
      dollars
    )

  queue = queue_order(plan)
  expect bare_plans(tab) == queue.map(index => describe_slot(plan, plan.slots[index]))
  for place, index in queue {
    tab.click(css(".bills tbody tr:nth-child({place + 1}) .row-link"))
    expect_open_bill(tab, plan, index)
  }

  show(tab, "Ask for time")
  expect texts(tab, ".ask dd:first-of-type")
    == asks(plan).map(slot => dollars(slot.bill.terms.amount))

  tab.click("Calendar")
  days = calendar_days(events(plan), today).filter(day => plan.forecast.covers(day))
  expect texts(tab, ".day .balance") == days.map(day => dollars(plan.forecast.row_on(day).balance))
  expect texts(tab, ".event b") == events(plan).map(event => signed_dollars(event.change))

  open_check_in(tab)
  expect texts(tab, "form > .tick > span:last-child")
    == open_items(books, today)
      .filter(item => item.is_expected)
      .map(item => signed_dollars(item.change))
}

test "the page changes the books as the rules do, on generated books" {
  set_time_limit(240s)
  var books = wide_books(u32(each(0..12)), today)
  tab = open_with(books)
  plan = make_plan(books, today)
  if plan.slots.any(slot => slot.is_recommended()) { tab.click("Take all suggestions") }
  expect accept_suggestions(edit books, plan)
  expect saved(tab) == as_saved(books)

  show(tab, "Ask for time")
  listed = asks(make_plan(books, today))
  if listed.find_where(slot => slot.bill.verdict is not none and not slot.bill.is_refused)
      is some(place) {
    slot = listed[place]
    answer = if slot.day is none { "They said no" } else { "They agreed, with no fee" }
    tab.click(css(".ask:nth-of-type({place + 1}) button", text: answer))
    if slot.day is none {
      record_refusal(edit books, slot.bill.id)
    } else {
      record_agreement(edit books, slot.bill.id)
    }

    expect saved(tab) == as_saved(books)
  }

  tab.click("Cash")
  if books.payrolls.first() is some(payroll) {
    tab.click(css(".payrolls li:first-child [aria-label^=Edit]"))
    tab.type("Amount ($)", "7.77")
    tab.click("Save payroll")
    PayrollDraft { ..PayrollDraft.of(payroll), amount: "7.77" }.save(edit books, today)
    expect saved(tab) == as_saved(books)
  }

  open_check_in(tab)
  tab.click("Save balance")
  CheckInDraft.of(books, today).save(edit books, today)
  expect saved(tab) == as_saved(books)
}
