# Pay Now or Wait

This page helps a founder who's short of cash decide when to pay each bill. It tests each date
against a daily cash forecast, to protect payroll while catching discounts and avoiding late fees.
It runs in the browser, keeps its data there, and has no server. Amounts are in dollars.

To start it, you need Stet and Node 22.15 or later. Run `stet run --watch`, and open
http://127.0.0.1:8080. Read [Limits](#limits) before you rely on it.

## An example

The first visit shows a sample startup. These steps replace it, and work on any day.

1. Press **Start with my own numbers**, and save a balance of 10,000.
2. Press **Add payroll**, and save one of 8,000, dated a week from today.
3. Press **Add customer**, and save Orbit. In the form that opens next, save a payment of 5,000, due
   two weeks from today.
4. Under **Bills**, press **Add a bill**, and save one from Boards, for 3,000, due today.
5. Its card shows the lowest balance ahead for each choice. **Pay today** has −$1,000.00, and would
   leave payroll $1,000.00 short. So the page suggests **Ask for more time**, until the day that
   Orbit pays, which has $2,000.00. Press that choice to make it your verdict.
6. **Ask for time** now has a note to send to Boards. **Calendar** has the payment, on a day that
   ends at $4,000.00, and can be printed or exported.

With your own books, enter how late each customer usually runs, and give each bill a verdict. Point
at a choice to see it on the chart, or slide to any other day. A number key picks a choice, `S`
takes the suggestion, and `?` lists the other keys. Each Monday, press **Check in**, tick off what
has happened, and correct the balance.

## What's proved, and what's only tested

The three main rules are proved. No date is suggested if it would leave a forecast payroll short,
discounts and fees apply only on the days that their terms allow, and every balance adds up to the
cent. The next section gives these exactly, and marks every rule as proved or as only tested.

- **A proof** holds for all inputs, but it's about the calculations. One about a single bill,
  payroll or payment supposes that no two items share an id. It doesn't rule out that the page stops
  with an error, unless that's said.
- **The page itself is only tested.** That covers all that it shows, and that it gives the
  calculations what you typed, its current books, today's date and the bill that you pressed. Tests
  read its figures, lists and chart back, and compare them with answers that were worked out
  separately. Two of them read every word, for a date that lacks its year, or for advice to ask a
  supplier who has refused.
- **Generated books** are compared with a slow model that shares no code with the rules. They have
  up to 53 payrolls, dates a year ahead, amounts up to $1 billion, held and refused bills, overdrawn
  accounts and each setting of Plan ahead. Others have cash that's within one discount of enough,
  and on those the model tries every way to make room.
- **A few things are checked on every call,** and would stop with an error. No money is entered in a
  forecast before today, a day that's weighed lies within the forecast, and a bill's day is safe
  once another has made way. An item that happens just once is given no second day, a saved date is
  in the years 2000 to 2099, and no sum or id overflows.

## The rules

A bill's **last free day** is its last day of grace, or today if that has passed. Any later day is
**past its terms**. A day is **safe** for a bill if paying it then overdraws no day of the forecast,
and keeps the cushion from that day on, with the other bills where they are.

### The forecast

These are proved:
- Each day's balance is the previous one plus receipts minus payments, to the cent. Those are just
  the ones in the books and the plan, each counted once.
- A balance is for the end of its day, so a receipt can cover a payroll on the same day. A payroll
  is short by all that its day ends overdrawn, which can be more than the payroll.
- A bill counts on the day of its verdict, or else of its suggestion, at that day's price. One that
  has no day is left out.
- A payroll or a verdict whose day has passed counts today, until it's ticked off. A customer who's
  later than usual isn't counted at all.
- If the plan would leave any entered payroll short, a short payroll is reported. The headline has
  the right day and balance, and blames your verdicts only if they're the cause.

These are only tested:
- The top of the page gives the totals, and the sum of the bills that need a day and have none.
- It asks for more payroll dates if none is three weeks or more away, or if a bill is planned after
  the last.

### A bill's price

These are proved:
- A discount is given through its last day, and never after.
- There's no fee through the last day of grace, and the full fee from the next.
- A late fee is a flat sum, monthly interest or both. Interest is simple, and is charged for each 30
  days or part since the due date. Percentages round to the nearest cent.

### Suggestions

These are proved:
- Whenever any date is suggested, every payroll in the forecast is covered after all the planned
  payments, and no day is overdrawn. The cushion is kept from each suggested date on.
- An undecided bill goes without a day only if none that it may have is safe. It may have any day of
  the forecast, unless it's distant (see Plan ahead).
- No undecided bill is suggested past its terms, or left with no day that it needs, if it could
  safely be on time by having one other suggestion make way. The other may wait within its own
  terms, even if it loses a discount. If only the late bill is critical, the other may be put off to
  any later day, or to none.

These are only tested:
- Critical bills are fitted in first, and then those whose lateness costs the most per dollar.
  Discounts are taken with the cash that's left.
- No bill could be moved by itself to a safe day that's cheaper or needs no asking, unless it's
  distant.
- A bill that can wait within its terms is the first to make way, then one that's already late, and
  otherwise the one that stands to lose least. It waits no longer than it has to.
- The planner always finishes.

### Weekends

These are proved:
- A suggestion for a Saturday or Sunday within a bill's terms moves to the Friday just before,
  unless that Friday has passed or isn't safe. That goes for a discount's last day, a due date and
  the last day of grace.
- The bill costs the same there. Fridays get only the cash that's left once every bill has its day,
  so the move changes no verdict, no terms and no other suggestion, and gives no other bill a day.

These are only tested:
- If there isn't cash for every Friday, they go in the order in which bills are fitted in.
- The card lists that Friday while it's the bill's suggestion or verdict. It's called "The Friday
  before", however it was chosen, unless it has another name there, such as "Pay today". The weekend
  day can still be chosen, with no warning.

### Choices and verdicts

These are proved:
- A date's low is the lowest balance of the forecast with the bill moved there, and the others left
  where they are. Its warning has the gravest risk, the first day with that risk, and the sum that's
  missing that day.
- A day that isn't safe becomes a verdict only after a yes in a dialog. No button can go around
  that, apart from Take all suggestions and those that put whole books in place, such as Undo and
  Restore. This proof rests on Stet's experimental model of a page.
- The plan never overrules a verdict. Choosing a safe day leaves every forecast payroll covered,
  however the other bills then move, until the books or the date change.
- **Take all suggestions** makes each suggested day a verdict, even one past a bill's terms, and
  changes no day's balance. It holds no bill, so one with no day stays undecided, and gets a day
  once there's cash.
- Nothing is decided if the books have changed since the plan was made, as they can while a warning
  is open. A single choice is also dropped if the date has changed.

These are only tested:
- A card lists today, the last discount day, the due date, the last day of grace (as "After the
  grace period") and a day of your own. It and the bill's row show those lows and warnings, and the
  low for asking with no date leaves the bill out. The slider tries any other day, and colors each
  by its outcome.
- The dialog gives the warning, and the buttons that go around it do no more than their job.
- After a verdict, the page says if other suggestions have moved.
- The queue is in order of each bill's discount or due date, and the bills that have no verdict
  count as undecided.

### Asking for time

These are proved:
- **Ask for more time** offers the forecast's first safe day past the bill's terms. If the bill
  could be paid on its last free day, the search starts two weeks after that. If there's no such
  day, the offer is to ask with no date, which **holds** the bill. A bill that's held, or is already
  planned past its terms, keeps what it has.
- The Ask for time list has each bill that's planned past its terms, or needs a day and has none,
  just once.
- The late fee counts until the supplier agrees. A yes changes only that bill's due date, grace and
  refusal, leaves no fee on the agreed day, and makes no day cost more.
- A no sends just that bill back to the queue, as critical and refused. The refusal is remembered
  until the bill's terms change, by an edit or by a yes.

These are only tested:
- Each bill on the list has a note to send. A refused bill is marked as such there, and its note
  asks for nothing. For it, a day past its terms reads "Pay late", and no day reads "Leave unpaid".
- "Suppliers to ask" counts each name once, whatever its capitals, and leaves out refused bills. The
  list's badge counts bills.

### Plan ahead

This setting, at the top of the page, is 8, 13 or 26 weeks, or Everything. A bill is **distant** if
its last free day is past the forecast's end.

These are proved:
- With Everything, the forecast runs for eight weeks, or further if it needs to for any payroll,
  payment or verdict, or to reach two weeks past each bill's last free day.
- Weeks begin today. The forecast ends on the first payroll on or after their last day, or on that
  day if there's none, but never later than with Everything. So it has the first payroll on or after
  each suggested date.
- Changing the setting changes nothing else in the books.
- No day past the end is suggested, or offered as a choice on a card.
- A distant bill is suggested only for its discount's last day or its due date, if that's in the
  forecast, or for the Friday before if it's a weekend. A date that has passed isn't in the
  forecast, and nor is a weekend past the end, even if its Friday is. With no suggestion, an
  undecided distant bill needs no day yet, even if its supplier has refused.
- Past the end, the balance is carried on with each verdict on its day, and each bill that needs no
  day yet on its last free day. Held and undated bills are still left out. The first payroll there
  that would be short is reported, with its shortfall.

These are only tested:
- The setting is saved with the books. It's Everything in new books, old books and old backups.
- Lows, totals, the chart and the calendar use only the forecast's days, and the low for a day past
  the end reads "Later". A verdict for such a day stays in the queue, on the Ask for time list and
  in the export.
- A distant bill's suggestion makes no other bill late.
- A bill that needs no day yet reads "Later". It comes last in the queue, and doesn't count as
  undecided. Open it from the queue to decide it.
- The headline points to Plan ahead if a shorter setting would leave out the short payroll that it
  names.

### The check-in and Mark paid

These are proved:
- Only payrolls start out ticked, and just those that the bank has had a whole weekday to send. So
  one on a Saturday, Sunday or Monday starts out ticked from the Tuesday.
- Just the ticked items leave the books. If you type no balance, each ticked sum goes into the cash
  once. If you type one, it replaces the cash, and no ticked sum is added.
- A ticked bill is taken as paid on its verdict's day, or today if that's still to come or it has
  none. So if you paid on another day, type the bank's balance.
- A balance that's higher than the ticks explain is saved only once you've accepted all of the
  excess, and said that no unticked payment that's still expected has come in, even one past the
  forecast's end. The one exception is the first balance in books that you've just cleared, if no
  other tab has entered a balance or an item since.
- The cushion changes only if you change its field, and then to what's there, so one that another
  tab has saved stays. Writing the same sum another way isn't a change, but 0 in a blank field is.
  No other setting ever changes.
- A check-in that's refused, or that asks a question, changes nothing.
- **Mark paid** takes off today's price and removes that one bill. It's refused only if the account
  would be over $1 trillion overdrawn, and then changes nothing. It never stops with an error.

These are only tested:
- You can tick any item, however early. A tick is refused if its item has been replaced since.
- Only a higher balance is asked about. Take off any bill or payroll that you've marked paid or
  ticked, but that hasn't left the bank, and tick any payment that has come in. Otherwise press
  **None of them has come in**, or with no payment to list, **That balance is right**. Only that
  button is an answer.
- The check-in that opens by itself as you clear the books has that first balance, and asks nothing.
  One that you open yourself does ask.
- Mark paid gives no warning, since the money has already gone.

### Runs

A new bill, payroll or payment can repeat, which makes a **run** of ordinary items. An edit or a
deletion is for just one of them, or for **This and later ones**.

These are proved:
- An edit leaves every earlier item, and every item outside the run, as it was. Later bills and
  payrolls keep their dates.
- A deletion removes just the item, and the later ones of its run if you asked for them.

These are only tested:
- A run has 1 to 53 items, none more than a year ahead. Its discounts end the same number of days
  before each due date. Payrolls that were entered before there were runs belong to none.
- A run's bill is named with its due date, as in "Rent (due Mar 4)", wherever that date isn't
  already beside it.
- "Later ones" goes by the order in which the run was made, even if dates have moved since. The
  whole change is one step for Undo.
- An edit passes on only the fields whose values you changed, and never a due date or a payday. A
  changed last day of a discount is passed on as the number of days before the due date in the form.
- If one edit is refused, none is made. That happens if a payroll would get a twin, or if you change
  just a discount's rate or just its last day, and a later bill has no discount.

### Forms and saving

These are proved:
- No form or restored backup gives two items the same id.
- A form that's refused changes nothing, and an edit never brings back an item that has gone. Saving
  a bill, a payroll or a customer overwrites no other of its kind, apart from the later ones that
  it's for.
- A backup is refused if it has a date some five years ahead, or if its ids have nearly run out.

These are only tested:
- A form accepts sound entries, and saves what was typed. A bill whose terms change loses its
  verdict.
- A date that you enter or change can be up to a year ahead. One that's already further, as an
  agreed day may be, can stay.
- A form isn't saved, and nothing is deleted, if another tab or an undo has changed or removed its
  item since.
- A backup reads back as it was, and Undo takes back the last change.

### Dates and layout

These are only tested:
- A date outside this calendar year shows its year, on the page and in notes. The chart's axis
  leaves it out.
- The chart leaves out a payroll's label if it would run into the one before.
- The calendar keeps each sum under $1 million on one line with its sign, inside its own day, on
  Letter, on A4 and on any screen from a phone's up. A larger sum may wrap, but is never cut off.
- The calendar's export has the payments that have a verdict.

## Limits

These can leave a real payroll short:
- **The forecast knows only what you've entered,** and supposes that money moves on the day shown.
  Nothing avoids a weekend but a suggestion within a bill's terms. Bank holidays are ordinary days,
  so the page may suggest one, or tick a payroll that one has held up.
- **A suggestion that stays on a weekend reads "Safe",** and never moves to a later weekday. The
  bank won't send it until Monday, when it may lose its discount or gain a fee. The forecast doesn't
  count that, though it could leave payroll short.
- **With weeks chosen, a payroll past the forecast's end blocks nothing.** A suggestion can leave it
  short, and only the top of the page warns of that.
- **The payrolls can run out with no warning.** There's none if the last payroll is three weeks or
  more away and no bill is planned after it.
- **The page can't know what has cleared.** If you accept a balance that still has a paid bill in
  it, that cash is offered again. Other spending can hide such a bill, or an early payment, from the
  check-in's question. An early payment then counts twice, until you tick it or its usual day has
  passed.
- **A customer's payment counts twice** if it's entered twice, or if it came in unticked and that
  customer is then made later. The check-in's question doesn't list a payment that's later than
  usual.
- **A second export cancels nothing** that the first put in your calendar. After Start over or a
  restore, it can also reuse an event's id.

These are the others:
- **The plan may not be the cheapest,** since the planner moves only one or two bills at a time. A
  bill may stay late if two others would have to move.
- **Any overdraft today leaves every undecided bill with no day,** and `S` then holds the bill,
  unless it reads "Later". The same goes for an overdraft later in the forecast, as after an unsafe
  date that you chose.
- **A supplier's yes can't be recorded** on or after the day that was asked for.
- **A bill can't be paid in parts.**
- **Saved books in which two items share an id aren't repaired.** The two are ticked off together,
  and their backup is refused, so delete one and enter it again.
- **Stet's pages are experimental,** and this one has only been tried in Chromium.

## The code

    stet prove --thorough            # proves the claims
    stet test --thorough --scripts   # runs the tests, some of them in Chromium
    stet release                     # writes the site to site/dist, for any static host

- `site/src/rules/` has the rules and their claims, with no vars or views. `planner.stet` proposes
  dates, and only `Plan.recommend` can accept one. Its steps are in `fitting.stet`, `ways.stet`,
  `distant_bills.stet` and `fridays.stet`. `status.stet` says where a bill then stands.
- `site/src/` has the state, and what each button does to it. A button that gives a bill a day has
  to call `deciding.choose`, or else a proof fails or the page doesn't build.
- `site/src/views/` has the screens, with their styles and page tests beside them.
- The tests share their books in `site/src/rules/fixtures.tests`, and their steps on the page in
  `site/src/visits.tests`.

Stet can build a page wrongly, whatever is proved. Stet 56 builds `verdict == some(:hold)` so that
it's true of `:pay_on` too, so test an optional's case with `is`. `site/src/agreement.tests`
compares the page with a native build of the rules.

The page uses Stet's look, data table, dialogs, toasts, tabs, tooltips, shortcuts, file button,
icons and undo. The chart and the calendar are drawn by hand, since Stet has no part for either. The
short lists of payrolls and invoices aren't data tables, since each is in date order and has nothing
to sort or filter. The combobox is left out because a payment is added under its customer, so
there's no name to pick.
