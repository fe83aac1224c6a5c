# Reviews

## 9 January 2027, at 34ffa01

**I found no wrong answer, lost data, panic or slowness.** There's one flaw in the layout, and some
gaps for the owner to decide.

### What I tried

All of this was on the built page, in Chromium.

- 702 random books, with today on each day of the week, with Everything and with 8 weeks. The lows,
  the safe days, the Fridays, the calendar's balances and Take all suggestions all agreed with a
  model that I wrote separately.
- Odd amounts, rates, dates and names, edits of a run, sorting the queue, and the calendar's export.
- Double clicks, keys pressed in a select, two tabs, midnight, and time zones either side of UTC.
- Start over and then Undo, the same backup twice, a backup or saved books cut short, and full
  storage.
- 520 bills, 52 payrolls and 1,000 payments, with ample cash and with too little. No step took over
  a second.

### A flaw in the layout

**The calendar breaks sums across lines at the width of a sheet of paper.** Open the sample, take
all the suggestions, and look at Calendar with its print styles at the width of Letter or A4 (739 or
717 pixels), or on a screen that's 768 wide. Each sum should be on one line, since the calendar is
meant to be printed and paid from. Northwind's reads "+$21,500.0" with "0" under it, and Kestrel's
has "−" on one line and "$12,400.00" on the next. The figures themselves are right.

### For the owner to decide

The worst come first. README.md names all but the second and the last part of the third. Today is
Monday 1 March 2027, and there's no cushion.

1. **A suggestion that stays on a weekend reads "Safe", but can leave payroll short.** Cash is
   $1,000, $6,300 is expected on Saturday Mar 6, and payroll is $1,000 on Mar 12. Rent, $6,200 with
   a $310 fee, is due Sunday Mar 7. The page suggests Mar 7, with no late fees and "Every payroll is
   covered". Your bank sends it on Monday, and for that day the slider says "Mar 12 payroll $210.00
   short". Should such a suggestion warn, or be tested at Monday's price?
2. **Monday's check-in ticks off a weekend payroll that may not have gone out.** Cash is $20,000,
   payroll is $18,400 on Sunday Feb 28 and on Mar 15, $20,000 is expected on Mar 12, and Boards,
   $15,000, is due Mar 3. The check-in opens with Sunday's payroll ticked. The bank still shows
   $20,000, so I type that. The page asks only about the customer's payment, and I answer that it
   hasn't come in. The payroll leaves the books, and Boards is suggested for Mar 3, when there will
   be just $1,600. With no payment expected, nothing is asked at all. Payrolls on the 15th and the
   last day often fall on a weekend. Should one start unticked, or the question mention it?
3. **A customer's payment can still count twice.**
   - Cash is $5,000, $2,000 is expected on Mar 8, payroll is $4,500 on Mar 12, and Boards, $1,500,
     is due Mar 10. The payment comes early and $2,000 is spent elsewhere, so I type 5,000. Nothing
     is asked, and Boards is suggested, which would really leave payroll $1,000 short.
   - Cash is $5,000, $20,000 was due on Feb 26, payroll is $18,400 on Mar 12, and Boards, $15,000,
     is due Mar 10. The payment comes, and I type 25,000 without ticking it, which saves at once. I
     then make that customer 10 days late, and the payment counts again. Boards is suggested, which
     would really leave payroll $8,400 short. Should the check-in ask about overdue payments too?
4. **A small discount can keep a critical bill off its Friday.** Cash is $6,500, and $5,000 is
   expected on Saturday Mar 6. Rent, as in 1 and critical, is due Sunday. Boards, $1,000, is due Mar
   31, with 2% off through Mar 3. Boards is suggested for Mar 3, which saves $20, so Rent stays on
   Sunday and gains its $310 fee on Monday. The ticket asked that weekday suggestions stay as they
   are, but the help says "Suggestions avoid lateness first". Which should win?
5. **Other days on which the bank is shut have no warning.** For Rent due Sunday Mar 7, Ask for more
   time offers Sunday Mar 21. If the supplier agrees, that's the due date and the verdict, so the
   payment is a day late. A check-in on Monday takes a Sunday verdict as paid with no fee. A bill
   that's due on Saturday Dec 25 is suggested for Dec 24, whether or not your bank is open then.
6. **With weeks chosen, a day reads "Safe" though a later payroll would be short.** With 8 weeks,
   cash of $20,000, and payrolls of $1,000 on Apr 25 and $18,400 on Apr 30, Boards, $5,000, is
   suggested for Apr 23. The top of the page does warn of the $4,400 shortfall, as you asked.
7. **The plan can be far from the cheapest.** Cash is $10,000, and $5,000 is expected on Mar 22. A
   $100 bill with a $10 fee and a $10,000 bill with a $500 fee are both due Mar 10. The small one is
   paid on time, for $500 of fees. The other way round would cost $10.
