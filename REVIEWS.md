# Reviews

## 9 January 2027, at 34ffa01

**I found no wrong answer, lost data, panic or slowness.** There's one flaw in the layout, and some
gaps for the owner to decide.

### What I tried

All of this was on the built page, in Chromium.

- 702 random books, with today on each day of the week, with Everything and with 8 weeks. The lows,
  the safe days, the Fridays, the calendar's balances and Take all suggestions all agreed with a
  model that I wrote separately.
- Odd amounts, rates, dates and names, edits of a run, sorting the queue, and the calendar's export.
- Double clicks, keys pressed in a select, two tabs, midnight, and time zones either side of UTC.
- Start over and then Undo, the same backup twice, a backup or saved books cut short, and full
  storage.
- 520 bills, 52 payrolls and 1,000 payments, with ample cash and with too little. No step took over
  a second.

### A flaw in the layout

**The calendar breaks sums across lines at the width of a sheet of paper.** Open the sample, take
all the suggestions, and look at Calendar with its print styles at the width of Letter or A4 (739 or
717 pixels), or on a screen that's 768 wide. Each sum should be on one line, since the calendar is
meant to be printed and paid from. Northwind's reads "+$21,500.0" with "0" under it, and Kestrel's
has "−" on one line and "$12,400.00" on the next. The figures themselves are right.

### For the owner to decide

The worst come first. README.md names all but the second and the last part of the third. Today is
Monday 1 March 2027, and there's no cushion.

1. **A suggestion that stays on a weekend reads "Safe", but can leave payroll short.** Cash is
   $1,000, $6,300 is expected on Saturday Mar 6, and payroll is $1,000 on Mar 12. Rent, $6,200 with
   a $310 fee, is due Sunday Mar 7. The page suggests Mar 7, with no late fees and "Every payroll is
   covered". Your bank sends it on Monday, and for that day the slider says "Mar 12 payroll $210.00
   short". Should such a suggestion warn, or be tested at Monday's price?
2. **Monday's check-in ticks off a weekend payroll that may not have gone out.** Cash is $20,000,
   payroll is $18,400 on Sunday Feb 28 and on Mar 15, $20,000 is expected on Mar 12, and Boards,
   $15,000, is due Mar 3. The check-in opens with Sunday's payroll ticked. The bank still shows
   $20,000, so I type that. The page asks only about the customer's payment, and I answer that it
   hasn't come in. The payroll leaves the books, and Boards is suggested for Mar 3, when there will
   be just $1,600. With no payment expected, nothing is asked at all. Payrolls on the 15th and the
   last day often fall on a weekend. Should one start unticked, or the question mention it?
3. **A customer's payment can still count twice.**
   - Cash is $5,000, $2,000 is expected on Mar 8, payroll is $4,500 on Mar 12, and Boards, $1,500,
     is due Mar 10. The payment comes early and $2,000 is spent elsewhere, so I type 5,000. Nothing
     is asked, and Boards is suggested, which would really leave payroll $1,000 short.
   - Cash is $5,000, $20,000 was due on Feb 26, payroll is $18,400 on Mar 12, and Boards, $15,000,
     is due Mar 10. The payment comes, and I type 25,000 without ticking it, which saves at once. I
     then make that customer 10 days late, and the payment counts again. Boards is suggested, which
     would really leave payroll $8,400 short. Should the check-in ask about overdue payments too?
4. **A small discount can keep a critical bill off its Friday.** Cash is $6,500, and $5,000 is
   expected on Saturday Mar 6. Rent, as in 1 and critical, is due Sunday. Boards, $1,000, is due Mar
   31, with 2% off through Mar 3. Boards is suggested for Mar 3, which saves $20, so Rent stays on
   Sunday and gains its $310 fee on Monday. The ticket asked that weekday suggestions stay as they
   are, but the help says "Suggestions avoid lateness first". Which should win?
5. **Other days on which the bank is shut have no warning.** For Rent due Sunday Mar 7, Ask for more
   time offers Sunday Mar 21. If the supplier agrees, that's the due date and the verdict, so the
   payment is a day late. A check-in on Monday takes a Sunday verdict as paid with no fee. A bill
   that's due on Saturday Dec 25 is suggested for Dec 24, whether or not your bank is open then.
6. **With weeks chosen, a day reads "Safe" though a later payroll would be short.** With 8 weeks,
   cash of $20,000, and payrolls of $1,000 on Apr 25 and $18,400 on Apr 30, Boards, $5,000, is
   suggested for Apr 23. The top of the page does warn of the $4,400 shortfall, as you asked.
7. **The plan can be far from the cheapest.** Cash is $10,000, and $5,000 is expected on Mar 22. A
   $100 bill with a $10 fee and a $10,000 bill with a $500 fee are both due Mar 10. The small one is
   paid on time, for $500 of fees. The other way round would cost $10.

## 9 January 2027, a second review, at 3ef5abd

**I found two bugs: a discount can make another bill late, and a check-in can erase the cushion.**
Neither leaves a forecast payroll short. There are also more gaps for the owner to decide.

### What I tried

All of this was on the built page, in Chromium, and I looked where the first review didn't. Nothing
panicked, and nothing went wrong but what's listed below.

- Nine runs of 13 Mondays, with runs of bills, suppliers' answers and check-ins, some across New
  Year and 29 February. Each week's cash matched a separate ledger and the last week's calendar.
- About 1,500 random presses, edits, undos and changes of date, comparing the page as it went with a
  fresh load of the same books. No figure, list or chart was stale.
- Bills that compete for the same cash, with discounts, grace and Critical together.
- A form that's open in two tabs, a frozen tab, the Back button, and 100 undos in a row.
- Dates typed key by key, shortcuts with Ctrl, Alt or Caps Lock, broken Unicode in names, a fee of
  $1 billion, odd backup files, the Email link, and exporting twice.
- Forms on a small phone, and a real print to PDF, which has the first review's broken sums too.

### Bugs

The worst comes first. Here and below, today is Monday 1 March 2027, there's no cushion, customers
are never late, and Plan ahead is Everything.

**1. A $10 discount is suggested at the price of a $200 late fee.** Cash is $9,950, and $20,000 is
expected on Mar 22. Boards, $5,000 with a $250 fee, is due Mar 10, with 2% off through Mar 3.
Lawyer, $5,000 with a $200 fee, is due Mar 11. They're suggested for Mar 3 and Mar 11, with no fee.
Now add Freight, $1,000, due May 28, with 1% off through Mar 5.
- *The right answer:* Freight waits until May 28, and every bill is on time. README.md says that
  "Discounts are taken with the cash that's left", and the help that "Suggestions avoid lateness
  first". The page gives just that plan if I choose Freight's due date myself.
- *What it did:* Freight is suggested for Mar 5, Lawyer reads "Ask for Mar 22", and late fees are
  $200.00. Take all suggestions makes those my verdicts. With 8 weeks, Lawyer is on time.
- *Two more inputs* put Lawyer off in the same way. Each has Hosting, $80, due Mar 9, in place of
  Freight.
  - Hosting has 14 days of grace and a $5 fee. It's suggested for Mar 9, though Mar 23 is free and
    would leave every bill on time.
  - Boards and Lawyer are critical, and Hosting has no fee. Hosting is paid on time and Lawyer
    isn't, though Critical means "pay this ahead of other bills". If I put Hosting off, Lawyer is
    suggested for Mar 11.

This is rare: in each input, Lawyer can be on time only with the $100 that Boards saves.

**2. A check-in that's open in one tab erases a cushion that was saved in another.** Cash is
$25,000, payroll is $18,400 on Mar 26, and Rent, $6,200, is due Mar 4. Open the check-in in one tab.
In a second, save a $5,000 cushion, which leaves Rent with no day. Go back to the first, and press
Save balance without typing anything.
- *The right answer:* the cushion stays, or the form is refused. I didn't touch that field, and
  README.md says that a form isn't saved if another tab has changed its item.
- *What it did:* it saved with no warning, and the cushion is $0. Rent is suggested for Mar 4, which
  leaves $400.00 after payroll.

### For the owner to decide

The worst come first, and the first five can leave a real payroll short. README.md names 3 and 4.

1. **A bill that's marked paid frees its cash again if the bank hasn't taken it yet.** Cash is
   $25,000, payroll is $18,400 on Mar 12, Rent, $6,200, is due today, and Boards, $5,000, is due Mar
   10. I send the rent, press Mark paid, and check in with the 25,000 that the bank still shows.
   Boards is now suggested for Mar 10, which would really leave payroll $4,600 short. Nothing is
   asked, or if a payment is expected, only whether that has come in. Should the check-in ask about
   checks and transfers that haven't cleared?
2. **A customer's payment can be entered twice,** as when a run is topped up, though a payroll's
   twin is refused. Cash is $5,000, payroll is $18,400 on Mar 12, $20,000 is expected on Mar 8, and
   Boards, $15,000, is due Mar 10. The same customer, sum and date save again with no warning.
   Boards is suggested, which would really leave payroll $8,400 short. Should the form ask?
3. **The payrolls can run out with no warning.** Cash is $60,000, payroll is $18,400 on Mar 12 and
   Mar 26, and Boards, $15,000, is due Mar 25. Boards is suggested, and the page says "Every payroll
   is covered" with no caveat, though the forecast runs to Apr 25. Once I take it and enter Apr 9's
   payroll, that's $10,200.00 short. Should it warn whenever the forecast runs well past the last?
4. **Payroll can rest on money that's expected on payday itself.** Cash is $18,400, and Mar 26 has
   both a payroll of $18,400 and an expected $20,000. Boards, $15,000, is suggested for its due
   date, Mar 24, with no caveat. If payroll leaves before the payment lands, it's $15,000 short.
5. **A second export doesn't take back a payment.** Cash is $25,000, and payroll is $18,400 on Mar
   12. I export Rent, $6,200, and Hosting, $80. Rent then rises to $7,000, which would leave payroll
   short, so I hold it. The next file leaves Rent out, and cancels nothing. Ids are reused too: once
   I'd restored an older backup, a new bill was exported with Rent's UID, by which a calendar would
   take it for the same event. I read the files, and had no calendar app to import them into.
6. **`S` can strand the rent, as Take all suggestions once did.** Cash is −$50, $100,000 is expected
   tomorrow, and Rent, $6,200 and critical, is due Mar 4. Today's overdraft leaves it with no day,
   so "Ask for more time" is marked Suggested, and `S` holds it. With $99,950 in the bank it's still
   held, and left out of the forecast. Should `S` skip a bill that has no day?
7. **A supplier's yes can't be recorded on the day that I asked for.** Lawyer, $3,000 with a $100
   fee, is due Mar 3, and my verdict is to ask for Mar 8. On that Monday, Ask for time says "There's
   nobody to ask", so "They agreed, with no fee" has gone, and the calendar says to pay $3,100.00.
