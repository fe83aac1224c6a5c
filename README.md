# Pay Now or Wait

A queue of unpaid bills for a founder who's short of cash. Each date on which a bill could be paid
is tested against a daily cash forecast, to protect payroll while catching discounts and avoiding
late fees. It runs in the browser, keeps its data there, and has no server.

It's written in Stet, whose pages are experimental, and has only been tried in Chromium.

## Using it

The first visit shows a sample startup. **Start with my own numbers** clears it.

1. Under **Cash**, enter your payroll dates, your customers, how late each usually runs, and the
   payments that you expect from them.
2. Under **Bills**, add what you owe. Each bill shows the lowest balance ahead if you pay today, on
   the last discount day, on the due date, after the grace period, or ask for more time. Point at a
   choice to see it on the chart, or slide to any other day. A click or a number key is a verdict,
   `S` takes the suggestion, and `?` lists the other keys.
3. **Calendar** has the payments, to print or to export. **Ask for time** has the suppliers to
   write to, with a note for each and buttons for their answers.
4. Next Monday, **Check in**: tick off what has happened, and correct the balance.

A new bill, payroll or payment can repeat. **Plan ahead**, at the top of the page, sets how far the
forecast looks: 8, 13 or 26 weeks, or Everything. **With weeks chosen, a payroll past the forecast's
end isn't a forecast payroll, and blocks nothing.** A suggestion can then leave it short, and the
top of the page warns if it would.

A suggestion for a weekend moves to the Friday before, if that's safe (see Weekends). Bank holidays
are ordinary days.

**An open question for the owner:** if that Friday isn't safe, the weekend day is still suggested,
with no warning. Paid on Monday, the bill may lose its discount or gain a fee, and the forecast
doesn't count that. Should the page suggest a later weekday then, at that day's price?

To run it, with Node 22.15 or later:

    stet run --watch                 # serves it at http://127.0.0.1:8080
    stet prove --thorough            # proves the claims
    stet test --thorough --scripts   # runs the tests, some of them in Chromium
    stet release                     # writes the site to site/dist, for any static host

## The rules, and what's proved

The proofs cover all inputs, for calls that return. Only that of `pay_today`, behind **Mark paid**,
rules out a panic. They stop at the rules' answers, and don't cover what the page draws.

They're also about the source, and Stet can build a page wrongly (see The code). That the page gives
the same answers as the proved rules is only tested, on generated books.

| Rule | What's proved | Where |
|-|-|-|
| No date is recommended if it would leave a forecast payroll short. | While a plan recommends any date, the cash and the expected receipts cover every payroll in its forecast, after all the plan's payments. The forecast has the first payroll on or after each recommended date, and with Everything it has them all. No day of its forecast is overdrawn, and the cushion is kept from each recommended date on. The planner's plan is for just the books and the day that it was given. | `plan.stet`, `planner.stet` |
| Whatever the setting, a payroll that would be short is warned of. | If the plan would leave any entered payroll short, with each "Later" bill on its last free day, the rules report a short payroll. For those past the end, they give the first and its shortfall. | `summary.stet`, `plan.stet` |
| Discounts and late fees apply only on the days their terms allow. | A discount is given through its last day and never after. There's no fee through the last day of grace, and the full fee from the next. The forecast counts each payment at its own day's price. | `terms.stet`, `plan.stet` |
| Each day's balance is the previous one plus receipts minus payments, to the cent. | That holds in every forecast. A plan's receipts and payments for a day are just those in the books and the plan, each counted once. | `forecast.stet`, `outlook.stet`, `plan.stet` |

**These are proved too:**
- **Verdicts** (`verdicts.stet`, `plan.stet`, `app.stet`). The plan never overrules one. A day
  that's judged safe leaves every forecast payroll covered once it's a verdict, however the other
  bills are then planned, if no two items share an id. Taking all the suggestions makes each
  suggested day a verdict, holds no bill, and changes no day's balance. Both are true until the
  books or the date change. A choice is recorded only if neither has changed since its plan was
  made, and the suggestions are taken only if the books haven't.
- **Unsafe days** (`app.stet`, `state.stet`). A day that isn't safe is accepted as a verdict only
  after a yes in a dialog. No other button, on any screen, can give a bill a day, apart from taking
  the suggestions, and from Undo, Redo, Restore and the like, which put whole books in place. What
  the dialog says, and that those buttons do no more than that, is only tested. These proofs rest on
  Stet's experimental model of a page.
- **The planner** (`planner.stet`) leaves an undecided bill with no day only if no day of the
  forecast is safe for it, with the other bills where they are. If its last free day is past the
  end, only its discount's last day and its due date count, with the Friday before either that's on
  a weekend in the forecast. It's never suggested for another.
- **Weekends** (`planner.stet`, `days.stet`). A suggestion is left on a Saturday or Sunday within a
  bill's terms only if the Friday before has passed or isn't safe, with the other bills where they
  are. A bill that's moved costs just what it would have on the weekend day. Nothing else differs
  from the plan that ignores weekends: no verdict, no terms, no other suggestion, and no bill that
  had no day. Weekdays agree with the calendar in the years 2000 to 2099.
- **Plan ahead** (`outlook.stet`, `books.stet`, `choices.stet`). The forecast ends on the day that's
  described below. Changing the setting changes nothing else in the books. No choice that's listed
  for a bill, and no suggestion, is past the end.
- **This and later ones** (`runs.stet`, the drafts, `deletion.stet`). An edit leaves every earlier
  item, and every item outside the run, as it was. Later bills and payrolls keep their dates. A
  deletion removes just the item, and the later ones of its run if they were asked for, or nothing
  if the item has changed since. That's if no two items share an id, and "later" means a higher id
  in the same run.
- **Warnings** (`choices.stet`, `forecast.stet`, `summary.stet`). A date's low is the lowest balance
  of the forecast with the bill moved there. Its warning has the gravest risk, the first day with
  that risk, and the sum that's missing that day. The headline reports a short payroll whenever the
  forecast has one, blames the verdicts only if they cause it, and has the right day and balance.
- **Asking for time** (`choices.stet`, `asks.stet`). The day that's offered is the one described
  below, and if the forecast has such a day, it's found. The list has each bill that has no day or
  is put off past its terms, just once, apart from those that read "Later". A supplier's yes changes
  only that bill's due date, grace and refusal, leaves no fee on the agreed day, and makes no day
  cost more. A no marks just that bill as refused. Editing the bill clears the mark if the terms
  change, and otherwise keeps it.
- **The check-in and Mark paid** (`check_in.stet`). Each ticked sum goes into the cash once, and
  just those items leave the books. A typed balance is saved as it is. One that's higher than
  expected is never saved beside an unticked payment that's still expected, even past the end,
  unless the form says that this payment hasn't come in. Mark paid takes off today's price and
  removes that one bill. A sum is too large only if the balance would pass $1 trillion either way,
  and a refusal or a question changes nothing.
- **Saving** (the drafts, `backup.stet`). No form or restored backup gives two items the same id. A
  form that's refused changes nothing. An edit never brings back an item that has gone, and saving a
  bill, a payroll or a customer overwrites no other, apart from the later ones that it's for. A
  restored backup's forecast ends within five years.

**These are only tested:**
- That the planner finds good dates. On generated books, no bill could be moved by itself to a safe
  day that's cheaper or needs no asking, apart from one whose last free day is past the end. The
  planner is greedy, so the plan as a whole may not be the cheapest.
- That a suggestion for a bill whose last free day is past the end makes no other bill late.
- Which bill gets a Friday that has cash for only one, what the card calls that Friday, and that the
  weekend day can still be chosen with no warning.
- The count of suppliers to ask.
- A run's dates and limits, and that its ids rise in order. That later ones get just the fields that
  were changed: on generated edits of bills, the result is the same as editing each in its own form.
- The queue's order, which bills count as undecided, and when the headline points to Plan ahead.
- That the page gives the rules its current books, today's date and the bill that was pressed. Page
  tests compare the plan's books and day with the page's after every event.
- Which other dates a bill lists, the slider's days and colors, the totals and the caveats.
- That a form accepts sound entries and saves what was typed, that it limits only a new or changed
  date to a year, and that the check-in refuses a tick whose item has been replaced.
- That the check-in asks about no other balance, and that only **None of them has come in** says
  that a payment hasn't.
- The calendar and its export, the notes to suppliers, that a backup reads back as it was, and undo.
- All that the page shows. Page tests read the figures, lists and chart back, and compare them with
  answers that were worked out separately. Two of them read every word, for a date that lacks its
  year, or for advice to ask a supplier who has refused.

Generated books have up to 53 payrolls, dates a year ahead, amounts up to $1 billion, held and
refused bills, overdrawn accounts, and each setting of Plan ahead. Their last days, balances, lows
and short payrolls are compared with a slow model that shares no code with the rules.

**These are checked on every call,** and would panic: that no money is entered in a forecast before
today, that a day which is weighed lies within it, that a saved date is in the years 2000 to 2099,
and that no sum or id overflows.

## What it takes the brief to mean

- **After a grace period** is the last day of grace, which is the last with no fee. Any later day
  is a request for more time, and includes the fee until the supplier agrees to drop it.
- **Ask for more time** offers the forecast's first safe day after the bill's last free one. If the
  bill could be paid on that last free day, the search starts two weeks after it. A bill that's
  held, or is already planned past its terms, keeps what it has. If the forecast has no such day,
  the offer is to ask with no date.
- **A refusal** sends the bill back to the queue as critical, and is remembered until its terms
  change, as they do if the supplier agrees after all. Meanwhile a day past its terms reads "Pay
  late", no day reads "Leave unpaid", and its note asks for nothing. It's on the Ask for time list,
  marked as refused, unless it can now be paid within its terms.
- **A payroll is short** by all that its day ends overdrawn, which can be more than the payroll.
- **A bill that's ticked off** at a check-in is taken as paid on its verdict's day, so if you paid
  on another day, type the bank's balance. If that day is still to come, or it has none, it's today.
- **A typed balance that's higher than the ticks explain** isn't saved while a payment that's still
  expected is unticked. Tick what has come in, or answer that none has. Other spending can
  hide an early payment: if the balance is no higher, nothing is asked, and that payment counts
  twice until you tick it or its usual day has passed.
- **A late fee** is a flat sum, monthly interest or both. Interest is simple, and is charged for
  each 30 days or part since the due date. Percentages round to the nearest cent.
- **A bill with no verdict** counts on its suggested date. Critical bills are fitted in first, and
  then those whose lateness costs the most per dollar. Discounts are taken with the cash that's
  left. A bill's lows suppose that the others stay put, but after a verdict their suggestions may
  move, and the page says so.
- **A bill that fits on no day** is left out of the forecast, and the top of the page gives the sum,
  unless it reads "Later".
- **Take all suggestions** takes those that have a day, even one past a bill's terms. The other
  bills stay undecided, so they get a day once there's cash. Only you can hold a bill.
- **An unsafe date** can be chosen after a warning. If that leaves any day overdrawn, nothing is
  recommended until it's put right. Mark paid doesn't warn, since the money has already gone.
- **The forecast** runs for eight weeks, or to the last thing entered, unless Plan ahead cuts it
  short. It knows only the payrolls that you enter, and warns when they run out. A date that you
  enter or change can be up to a year ahead. One that's already further, as an agreed day may be,
  can stay.
- **A date outside this calendar year** shows its year, on the page and in notes. The chart's axis
  leaves it out.
- **What's overdue is counted cautiously.** A payroll or payment that has passed without being
  ticked off counts today. A customer who's later than usual isn't counted at all.
- **An open form or warning can be overtaken,** by another tab or an undo. A form isn't saved, and
  nothing is deleted, if its item has changed or gone. A yes to a warning decides nothing if the
  books or the date have changed.
- **A backup is refused** if it has a date some five years ahead, or ids that are shared or have
  nearly run out.
- **Saved books in which two items share an id aren't repaired.** The two are ticked off together,
  and their backup is refused, so delete one and enter it again.
- **The chart** leaves out a payroll's label if it would run into the one before.
- **Balances are for the end of the day,** so a receipt can cover a payroll on the same day.
  Amounts are in dollars.
- **"Suppliers to ask"** counts each name once, whatever its capitals, and leaves out bills that
  were refused. The Ask for time list and its badge go by bills.

### Weekends

- **A suggestion for a Saturday or Sunday within a bill's terms moves to the Friday just before.**
  That goes for a discount's last day, a due date and the last day of grace, with any setting of
  Plan ahead. The bill costs no more there. No verdict moves, and no terms change.
- **It stays on the weekend if that Friday has passed, or isn't safe,** as when the money for it
  comes in on the Saturday. Payroll and the cushion come first. The forecast then counts it on the
  weekend day and at that day's price, though the bank won't send it until Monday.
- **Fridays get the cash that's left** once every bill has its day, so no other suggestion moves to
  make room. If there's not enough for all, they go in the order in which bills are fitted in.
- **The card lists that Friday while it's the bill's suggestion or verdict.** It's called "The
  Friday before", however it was chosen, unless it has another name there, such as "Pay today". The
  weekend day can still be chosen.
- **Nothing else avoids a weekend:** not a day past a bill's terms, a payroll or a customer's
  payment. A bill that reads "Later" still does, even if its Friday is in the forecast.
- **Bank holidays are ordinary days.** The page doesn't know them, and may suggest one.

### Runs

- **A run** has 1 to 53 bills, payrolls or payments, none more than a year ahead. Each is an
  ordinary item. A discount ends the same number of days before each due date. Payrolls that were
  entered before there were runs belong to none.
- **A run's bill is named with its due date,** as in "Rent (due Mar 4)", wherever that date isn't
  already beside it.
- **This and later ones** goes by the order in which the run was made, even if dates have moved
  since. It's one step for Undo. An edit passes on only the fields whose values you changed, and
  never a due date or a payday. A bill whose terms change loses its verdict and its refusal.
- **A changed last day of a discount** is passed on as the number of days before the due date in the
  form.
- **If one edit is refused, none is made.** That happens if a payroll would get a twin, or if you
  change just a discount's rate or just its last day, and a later bill has no discount.

### Plan ahead

- **The setting** is saved with the books. It's Everything in new books, old books and old backups.
- **The weeks begin today.** The forecast ends on the first payroll on or after their last day, or
  on that day if there's none, but never later than with Everything. Suggestions, lows, totals, the
  chart and the calendar use only those days.
- **A day past the end** isn't offered, and its low reads "Later". A verdict for such a day stays in
  the queue, on the Ask for time list and in the export. The check-in still lists payments past the
  end, and asks about them.
- **An undecided bill whose last free day is past the end** is suggested only for its discount's
  last day or its due date, if that's in the forecast, is safe, and makes no other bill late. A
  weekend day then moves to its Friday. A due date that has passed isn't in the forecast.
- **Otherwise it reads "Later",** even if its supplier has refused, since it's still within its
  terms. It comes last in the queue, isn't counted as undecided or undated, and isn't on the Ask for
  time list. Open it from the queue to decide it.
- **Past the end,** the balance is carried on with each verdict on its day and each "Later" bill on
  its last free day. Held and undated bills are still left out. The top of the page warns of the
  first payroll there that would be short.
- **The headline points to Plan ahead** if a shorter setting would leave out the short payroll that
  it names.

## The code

- `site/src/rules/` has the rules, with no vars or views. `planner.stet` proposes dates, and only
  `Plan.recommend` can accept one.
- `site/src/` has the state, and what each button does to it. A button that gives a bill a day has
  to call `deciding.choose`, or else a proof fails or the page doesn't build.
- `site/src/views/` has the screens, with their styles and page tests beside them.

In a page, Stet 56 builds `verdict == some(:hold)` so that it's true of `:pay_on` too, whatever is
proved. So test an optional's case with `is`. `site/src/agreement.tests` compares the page with a
native build of the rules.

It uses Stet's look, data table, dialogs, toasts, tabs, tooltips, shortcuts, file button, icons and
undo. The chart and the calendar are drawn by hand, since Stet has no part for either. The short
lists of payrolls and invoices aren't data tables, since each is in date order and has nothing to
sort or filter. The combobox is left out because a payment is added under its customer, so there's
no name to pick.
