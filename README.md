# Pay Now or Wait

A queue of unpaid bills for a founder who's short of cash. Each date on which a bill could be paid
is tested against a daily cash forecast, to protect payroll while catching discounts and avoiding
late fees. It runs in the browser, keeps its data there, and has no server.

It's written in Stet, whose pages are experimental, and has only been tried in Chromium.

## Using it

The first visit shows a sample startup. **Start with my own numbers** clears it.

1. Under **Cash**, enter your payroll dates, your customers, how late each usually runs, and the
   payments that you expect from them.
2. Under **Bills**, add what you owe. Each bill shows the lowest balance ahead if you pay today, on
   the last discount day, on the due date, after the grace period, or ask for more time. Point at a
   choice to see it on the chart, or slide to any other day. A click or a number key is a verdict,
   `S` takes the suggestion, and `?` lists the other keys.
3. **Calendar** has the payments, to print or to export. **Ask for time** has the suppliers to
   write to, with a note for each and buttons for their answers.
4. Next Monday, **Check in**: tick off what has happened, and correct the balance.

A new bill, payroll or payment can repeat. **Plan ahead**, at the top of the page, sets how far the
forecast looks: 8, 13 or 26 weeks, or Everything. **With weeks chosen, a payroll past the forecast's
end isn't a forecast payroll, and blocks nothing.** A suggestion can then leave it short, and the
top of the page warns if it would.

A suggestion for a weekend moves to the Friday before, if that's safe (see Weekends). Bank holidays
are ordinary days.

**If that Friday isn't safe, the weekend day is still suggested,** with no warning, and never a
later weekday. Paid on Monday, the bill may lose its discount or gain a fee, and the forecast
doesn't count that.

To run it, with Node 22.15 or later:

    stet run --watch                 # serves it at http://127.0.0.1:8080
    stet prove --thorough            # proves the claims
    stet test --thorough --scripts   # runs the tests, some of them in Chromium
    stet release                     # writes the site to site/dist, for any static host

## The rules, and what's proved

A day is **safe** for a bill if paying it then overdraws no day of the forecast, and keeps the
cushion from that day on, with the other bills where they are.

**Every proof here has these limits:**
- The forecast knows only what you've entered, and supposes that money moves on the day shown, even
  on a weekend or a holiday. It leaves out a bill that has no day.
- The proofs are about the calculations. That the page passes on what you typed, and shows the
  answers rightly, is only tested. That matters, since Stet can build a page wrongly (see The code).
- They hold for all inputs, but don't rule out that the page stops with an error. Only the proof of
  **Mark paid** does.

| Rule | What's proved | Where |
|-|-|-|
| No date is recommended if it would leave a forecast payroll short. | Whenever any date is suggested, every payroll in the forecast is covered after all the planned payments, and no day is overdrawn. The cushion is kept from each suggested date on. The forecast has the first payroll on or after each suggested date, and with Everything it has them all. | `plan.stet`, `planner.stet` |
| Whatever the setting, a payroll that would be short is warned of. | If the plan would leave any entered payroll short, a short payroll is reported. Past the forecast's end, it's the first one, with its shortfall, and each "Later" bill counts on its last free day. | `summary.stet`, `plan.stet` |
| Discounts and late fees apply only on the days their terms allow. | A discount is given through its last day and never after. There's no fee through the last day of grace, and the full fee from the next. The forecast counts each payment at its own day's price. | `terms.stet`, `plan.stet` |
| Each day's balance is the previous one plus receipts minus payments, to the cent. | That holds in every forecast. A day's receipts and payments are just those in the books and the plan, each counted once. | `forecast.stet`, `outlook.stet`, `plan.stet` |

**These are proved too.** Those about one bill, payroll or payment suppose that no two items share
an id (see Saving).
- **Verdicts** (`verdicts.stet`, `plan.stet`). The plan never overrules one. Choosing a safe day
  leaves every forecast payroll covered, however the other bills then move. Taking all the
  suggestions makes each suggested day a verdict, holds no bill, and changes no day's balance. Both
  are true until the books or the date change. Nothing is decided if the books have changed since
  the plan was made. A single choice is also dropped if the date has.
- **Unsafe days** (`app.stet`, `state.stet`). A day that isn't safe becomes a verdict only after a
  yes in a dialog. No button on any screen can go around that, apart from Take all suggestions and
  those that put whole books in place, such as Undo and Restore. What the dialog says, and that
  those buttons do no more than their job, is only tested. These proofs rest on Stet's experimental
  model of a page.
- **Suggestions** (`planner.stet`, `plan.stet`). An undecided bill goes without a day only if none
  that it may have is safe. Most bills may have any day of the forecast. One whose last free day is
  past the end may have only its discount's last day or its due date, if that's in the forecast, or
  the Friday before if it's a weekend.
- **Making way** (`planner.stet`, `ways.stet`). No undecided bill is suggested past its terms, or
  left with no day, if it could safely be on time by a change to just one other suggestion. That
  change is a later day within the other's own terms, or, if only the late bill is critical, any
  later day or none. A bill that reads "Later" isn't late, and an overdue one is on time today.
- **Weekends** (`planner.stet`, `days.stet`). A suggestion within a bill's terms stays on a Saturday
  or Sunday only if the Friday before has passed or isn't safe. A bill that's moved costs just what
  it would have on the weekend day. The move changes no verdict, no terms and no other suggestion,
  and a bill that had no day still has none.
- **Plan ahead** (`outlook.stet`, `books.stet`, `choices.stet`). The forecast ends on the day that's
  described below. Changing the setting changes nothing else in the books. No day past the end is
  suggested, or offered as a choice on a bill's card.
- **This and later ones** (`runs.stet`, the drafts, `deletion.stet`). An edit leaves every earlier
  item, and every item outside the run, as it was. Later bills and payrolls keep their dates. A
  deletion removes just the item, and the later ones of its run if you asked for them. Noticing that
  the item has changed since you pressed Delete is only tested.
- **Lows and warnings** (`choices.stet`, `forecast.stet`, `summary.stet`). A date's low is the
  lowest balance of the forecast with the bill moved there. Its warning has the gravest risk, the
  first day with that risk, and the sum that's missing that day. That a bill's card and its row have
  those lows and warnings is only tested, and so is the low for asking with no date. The headline
  reports a short payroll whenever the forecast has one, blames the verdicts only if they cause it,
  and has the right day and balance.
- **Asking for time** (`choices.stet`, `asks.stet`). The day that's offered is the one described
  below, and if the forecast has such a day, it's found. The list has each bill that has no day or
  is put off past its terms, just once, apart from those that read "Later". A supplier's yes changes
  only that bill's due date, grace and refusal, leaves no fee on the agreed day, and makes no day
  cost more. A no marks just that bill as refused. Editing the bill clears the mark if the terms
  change, and otherwise keeps it.
- **The check-in** (`check_in.stet`). Only payrolls start out ticked, and just those that the bank
  has had a whole weekday to send. Just the ticked items leave the books. If you type no balance,
  each ticked sum goes into the cash once. If you type one, it replaces the cash, and no ticked sum
  is added. A balance that's higher than the ticks explain is saved only once you've accepted all
  of the excess, unless it's the first in books that you've just cleared. It's never saved beside an
  unticked payment unless you say that it hasn't come in. **A payment that's later than usual is the
  exception,** and isn't listed in the question. The cushion changes only if its field has been
  changed, and then to what's there. No other setting ever changes. A check-in that's refused, or
  that asks a question, changes nothing.
- **Mark paid** (`check_in.stet`) takes off today's price and removes that one bill. It's refused
  only if the account would be over $1 trillion overdrawn, and then changes nothing.
- **Saving** (the drafts, `backup.stet`). No form or restored backup gives two items the same id. A
  form that's refused changes nothing, and an edit never brings back an item that has gone. Saving a
  bill, a payroll or a customer overwrites no other of its kind, apart from the later ones that it's
  for. A restored backup's forecast ends within five years.

**These are only tested:**
- That the planner finds good dates. On generated books, no bill could be moved by itself to a safe
  day that's cheaper or needs no asking, apart from one whose last free day is past the end. The
  planner moves one or two bills at a time, so the plan as a whole may not be the cheapest.
- Which bill makes way for a late one, that it waits no longer than it has to, and that the planner
  always finishes.
- That a suggestion for a bill whose last free day is past the end makes no other bill late.
- Which bill gets a Friday that has cash for only one, what the card calls that Friday, and that the
  weekend day can still be chosen with no warning.
- The count of suppliers to ask.
- A run's dates, limits and order. That later ones get just the fields that were changed: on
  generated edits of bills, the result is the same as editing each in its own form.
- The queue's order, which bills count as undecided, and when the headline points to Plan ahead.
- That the page gives the rules its current books, today's date and the bill that was pressed. Page
  tests compare the plan's books and day with the page's after every event.
- Which other dates a bill lists, the slider's days and colors, the totals and the caveats.
- That a form accepts sound entries, and reads and saves what was typed, including the bank's
  balance. That it limits only a new or changed date to a year.
- That a check-in refuses a tick whose item has been replaced. That it asks only about a higher
  balance, that only the question's button answers it, and that only the check-in which opens by
  itself counts as the first.
- The calendar, its layout and its export, the notes to suppliers, that a backup reads back as it
  was, and undo.
- All that the page shows. Page tests read the figures, lists and chart back, and compare them with
  answers that were worked out separately. Two of them read every word, for a date that lacks its
  year, or for advice to ask a supplier who has refused.

Generated books have up to 53 payrolls, dates a year ahead, amounts up to $1 billion, held and
refused bills, overdrawn accounts, and each setting of Plan ahead. Their last days, balances, lows
and short payrolls are compared with a slow model that shares no code with the rules. Others have
cash that's within one discount of enough, and on those the model tries every way to make room.

**These are checked on every call,** and would panic: that no money is entered in a forecast before
today, that a day which is weighed lies within it, that a bill's day is safe once another has made
way, that a saved date is in the years 2000 to 2099, and that no sum or id overflows.

## What it takes the brief to mean

- **After a grace period** is the last day of grace, which is the last with no fee. Any later day
  is a request for more time, and includes the fee until the supplier agrees to drop it.
- **Ask for more time** offers the forecast's first safe day after the bill's last free one. If the
  bill could be paid on that last free day, the search starts two weeks after it. A bill that's
  held, or is already planned past its terms, keeps what it has. If the forecast has no such day,
  the offer is to ask with no date.
- **A refusal** sends the bill back to the queue as critical, and is remembered until its terms
  change, as they do if the supplier agrees after all. Meanwhile a day past its terms reads "Pay
  late", no day reads "Leave unpaid", and its note asks for nothing. It's on the Ask for time list,
  marked as refused, unless it can now be paid within its terms.
- **A payroll is short** by all that its day ends overdrawn, which can be more than the payroll.
- **A bill that's ticked off** at a check-in is taken as paid on its verdict's day, so if you paid
  on another day, type the bank's balance. If that day is still to come, or it has none, it's today.
- **A typed balance that's higher than the ticks explain** is questioned before it's saved. Take off
  any bill or payroll that you've marked paid or ticked, but that hasn't left the bank, and tick any
  payment that has come in. Otherwise answer **None of them has come in**, or with no payment to
  list, **That balance is right**. The check-in that opens by itself when you clear the books asks
  nothing, unless another tab has entered a balance or an item since.
- **The page can't know what has cleared.** If you accept a balance that still has a paid bill in
  it, that cash is offered again. Other spending can also hide such a bill, or an early payment,
  since nothing is asked if the balance is no higher. An early payment then counts twice until you
  tick it or its usual day has passed.
- **A late fee** is a flat sum, monthly interest or both. Interest is simple, and is charged for
  each 30 days or part since the due date. Percentages round to the nearest cent.
- **A bill with no verdict** counts on its suggested date. Critical bills are fitted in first, and
  then those whose lateness costs the most per dollar. Discounts are taken with the cash that's
  left. A bill's lows suppose that the others stay put, but after a verdict their suggestions may
  move, and the page says so.
- **One suggestion makes way for a bill that would be late,** if that's enough. It waits within its
  own terms, even if it loses a discount. If none can, and the late bill is critical, one that isn't
  is put off, to its next safe day or to none, and one that's already late goes first. Otherwise the
  one that stands to lose least goes. **A bill may stay late if two others would have to move.**
- **A bill that fits on no day** is left out of the forecast, and the top of the page gives the sum,
  unless it reads "Later".
- **Take all suggestions** takes those that have a day, even one past a bill's terms. The other
  bills stay undecided, so they get a day once there's cash. Only you can hold a bill.
- **An unsafe date** can be chosen after a warning. If that leaves any day overdrawn, nothing is
  recommended until it's put right. Mark paid doesn't warn, since the money has already gone.
- **The forecast** runs for eight weeks, or to the last thing entered, unless Plan ahead cuts it
  short. It knows only the payrolls that you enter, and warns when they run out. A date that you
  enter or change can be up to a year ahead. One that's already further, as an agreed day may be,
  can stay.
- **A date outside this calendar year** shows its year, on the page and in notes. The chart's axis
  leaves it out.
- **What's overdue is counted cautiously.** A payroll or payment that has passed without being
  ticked off counts today. A customer who's later than usual isn't counted at all.
- **An open form or warning can be overtaken,** by another tab or an undo. A form isn't saved, and
  nothing is deleted, if its item has changed or gone. A yes to a warning decides nothing if the
  books or the date have changed. A check-in keeps a cushion that another tab has saved, unless you
  change its own field. Writing the same sum another way isn't a change, but 0 in a blank field is.
- **A backup is refused** if it has a date some five years ahead, or ids that are shared or have
  nearly run out.
- **Saved books in which two items share an id aren't repaired.** The two are ticked off together,
  and their backup is refused, so delete one and enter it again.
- **The calendar** keeps each sum under $1 million on one line with its sign, inside its own day, on
  Letter, on A4 and on any screen from a phone's up. A larger sum may wrap, but is never cut off.
- **The chart** leaves out a payroll's label if it would run into the one before.
- **Balances are for the end of the day,** so a receipt can cover a payroll on the same day.
  Amounts are in dollars.
- **"Suppliers to ask"** counts each name once, whatever its capitals, and leaves out bills that
  were refused. The Ask for time list and its badge go by bills.

### Weekends

- **A suggestion for a Saturday or Sunday within a bill's terms moves to the Friday just before.**
  That goes for a discount's last day, a due date and the last day of grace, with any setting of
  Plan ahead. The bill costs no more there. No verdict moves, and no terms change.
- **It stays on the weekend if that Friday has passed, or isn't safe,** as when the money for it
  comes in on the Saturday. Payroll and the cushion come first. The forecast then counts it on the
  weekend day and at that day's price, though the bank won't send it until Monday.
- **Fridays get the cash that's left** once every bill has its day, so no other suggestion moves to
  make room. If there's not enough for all, they go in the order in which bills are fitted in.
- **The card lists that Friday while it's the bill's suggestion or verdict.** It's called "The
  Friday before", however it was chosen, unless it has another name there, such as "Pay today". The
  weekend day can still be chosen.
- **A payroll on a Saturday or Sunday starts out ticked at a check-in from the Tuesday after,** as
  Monday's does. Until then you can tick it, and it counts today if you don't.
- **Nothing else avoids a weekend:** not a day past a bill's terms, a payroll or a customer's
  payment. A bill that reads "Later" still does, even if its Friday is in the forecast.
- **Bank holidays are ordinary days.** The page doesn't know them, so it may suggest one, or tick a
  payroll that one has held up.

### Runs

- **A run** has 1 to 53 bills, payrolls or payments, none more than a year ahead. Each is an
  ordinary item. A discount ends the same number of days before each due date. Payrolls that were
  entered before there were runs belong to none.
- **A run's bill is named with its due date,** as in "Rent (due Mar 4)", wherever that date isn't
  already beside it.
- **This and later ones** goes by the order in which the run was made, even if dates have moved
  since. It's one step for Undo. An edit passes on only the fields whose values you changed, and
  never a due date or a payday. A bill whose terms change loses its verdict and its refusal.
- **A changed last day of a discount** is passed on as the number of days before the due date in the
  form.
- **If one edit is refused, none is made.** That happens if a payroll would get a twin, or if you
  change just a discount's rate or just its last day, and a later bill has no discount.

### Plan ahead

- **The setting** is saved with the books. It's Everything in new books, old books and old backups.
- **The weeks begin today.** The forecast ends on the first payroll on or after their last day, or
  on that day if there's none, but never later than with Everything. Suggestions, lows, totals, the
  chart and the calendar use only those days.
- **A day past the end** isn't offered, and its low reads "Later". A verdict for such a day stays in
  the queue, on the Ask for time list and in the export. The check-in still lists payments past the
  end, and asks about them.
- **An undecided bill whose last free day is past the end** is suggested only for its discount's
  last day or its due date, if that's in the forecast, is safe, and makes no other bill late. A
  weekend day then moves to its Friday. A due date that has passed isn't in the forecast.
- **Otherwise it reads "Later",** even if its supplier has refused, since it's still within its
  terms. It comes last in the queue, isn't counted as undecided or undated, and isn't on the Ask for
  time list. Open it from the queue to decide it.
- **Past the end,** the balance is carried on with each verdict on its day and each "Later" bill on
  its last free day. Held and undated bills are still left out. The top of the page warns of the
  first payroll there that would be short.
- **The headline points to Plan ahead** if a shorter setting would leave out the short payroll that
  it names.

## The code

- `site/src/rules/` has the rules, with no vars or views. `planner.stet` proposes dates, with help
  from `ways.stet`, and only `Plan.recommend` can accept one.
- `site/src/` has the state, and what each button does to it. A button that gives a bill a day has
  to call `deciding.choose`, or else a proof fails or the page doesn't build.
- `site/src/views/` has the screens, with their styles and page tests beside them.

In a page, Stet 56 builds `verdict == some(:hold)` so that it's true of `:pay_on` too, whatever is
proved. So test an optional's case with `is`. `site/src/agreement.tests` compares the page with a
native build of the rules.

It uses Stet's look, data table, dialogs, toasts, tabs, tooltips, shortcuts, file button, icons and
undo. The chart and the calendar are drawn by hand, since Stet has no part for either. The short
lists of payrolls and invoices aren't data tables, since each is in date order and has nothing to
sort or filter. The combobox is left out because a payment is added under its customer, so there's
no name to pick.
