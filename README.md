# Pay Now or Wait

A queue of unpaid bills for a founder who's short of cash. Each date on which a bill could be paid
is tested against a daily cash forecast, to protect payroll while catching discounts and avoiding
late fees. It runs in the browser, keeps its data there, and has no server.

It's written in Stet, whose pages are experimental, and has only been tried in Chromium.

## Using it

The first visit shows a sample startup. **Start with my own numbers** clears it.

1. Under **Cash**, enter your payroll dates, your customers, how late each usually runs, and the
   payments that you expect from them.
2. Under **Bills**, add what you owe. Each bill shows the lowest balance ahead if you pay today, on
   the last discount day, on the due date, after the grace period, or ask for more time. Point at a
   choice to see it on the chart, or slide to any other day. A click or a number key is a verdict,
   `S` takes the suggestion, and `?` lists the other keys.
3. **Calendar** has the payments, to print or to export. **Ask for time** has the suppliers to
   write to, with a note for each and buttons for their answers.
4. Next Monday, **Check in**: tick off what has happened, and correct the balance.

To run it, with Node 22.15 or later:

    stet run --watch                 # serves it at http://127.0.0.1:8080
    stet prove --thorough            # proves the claims
    stet test --thorough --scripts   # runs the tests, some of them in Chromium
    stet release                     # writes the site to site/dist, for any static host

## The rules, and what's proved

The proofs cover all inputs, for calls that return. They don't rule out a panic, and they don't
cover what the page draws.

| Rule | What's proved | Where |
|-|-|-|
| No date is recommended if it would leave a forecast payroll short. | While a plan recommends any date, the cash and the expected receipts cover every payroll that's been entered, after all the plan's payments. No day of its forecast is overdrawn, either. | `plan.stet` |
| Discounts and late fees apply only on the days their terms allow. | A discount is given through its last day and never after. There's no fee through the last day of grace, and the full fee from the next. The forecast counts each payment at its own day's price. | `terms.stet`, `plan.stet` |
| Each day's balance is the previous one plus receipts minus payments, to the cent. | That holds in every forecast. A plan's receipts and payments for a day are just those in the books and the plan, each counted once. | `forecast.stet`, `outlook.stet`, `plan.stet` |

It's also proved that the plan never overrules a verdict, that the low worked out for a date is the
lowest balance of the forecast with the bill moved there, and that a date that's judged safe
overdraws no day.

**These are only tested:**
- That the planner finds good dates, or any at all. On generated books, no bill could be moved by
  itself to a safe day that's cheaper or needs no asking. The planner is greedy, so the plan as a
  whole may not be the cheapest.
- That a suggestion keeps the cushion.
- Reading forms, the check-in, the calendar and its export, the list of suppliers, backups and undo.
- All that the page shows. Page tests read the figures, lists and chart back, and compare them with
  answers that were worked out separately.

## What it takes the brief to mean

- **After a grace period** is the last day of grace, which is the last with no fee. Any later day
  is a request for more time, and includes the fee until the supplier agrees to drop it.
- **A late fee** is a flat sum, monthly interest or both. Interest is simple, and is charged for
  each 30 days or part since the due date. Percentages round to the nearest cent.
- **A bill with no verdict** counts on its suggested date. Critical bills are fitted in first, and
  then those whose lateness costs the most per dollar. Discounts are taken with the cash that's
  left. A bill's lows suppose that the others stay put, but after a verdict their suggestions may
  move, and the page says so.
- **A bill that fits on no day** is left out of the forecast, and the top of the page gives the sum.
- **An unsafe date** can be chosen after a warning. If that leaves any day overdrawn, nothing is
  recommended until it's put right.
- **The forecast** runs for eight weeks, or to the last thing entered. It knows only the payrolls
  that you enter, and warns when they run out. A date can be entered up to a year ahead.
- **What's overdue is counted cautiously.** A payroll or payment that has passed without being
  ticked off counts today. A customer who's later than usual isn't counted at all.
- **Balances are for the end of the day,** so a receipt can cover a payroll on the same day.
  Weekends and bank holidays are like any other day. Amounts are in dollars.

## The code

- `site/src/rules/` has the rules, with no vars or views. `planner.stet` proposes dates, and only
  `Plan.recommend` can accept one.
- `site/src/` has the state, and what each button does to it.
- `site/src/views/` has the screens, with their styles and page tests beside them.

It uses Stet's look, data table, dialogs, toasts, tabs, tooltips, shortcuts, file button, icons and
undo. The chart and the calendar are drawn by hand, since Stet has no part for either. The short
lists of payrolls and invoices aren't data tables, since each is in date order and has nothing to
sort or filter. The combobox is left out because a payment is added under its customer, so there's
no name to pick.
