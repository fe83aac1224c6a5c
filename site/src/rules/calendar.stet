// The plan laid out by day, for the payment calendar.
import ./books { Id }
import ./days { Day, monday_of }
import ./forecast { Flow }
import ./money { Usd }
import ./plan { Plan }

// `change` is negative for money that goes out. A bill is tentative until it has a verdict.
pub data Event {
  key id: Id,
  day: Day,
  flow: Flow,
  title: Text,
  change: Usd,
  is_tentative: Bool = false,
}

// Everything that the forecast counts, by date. In a day, receipts come first and bills last.
pub fn events(plan: Plan) -> List<Event> {
  var all = receipt_events(plan)
  for payroll in plan.books.payrolls {
    day = payroll.forecast_day(plan.today)
    all.push(Event {
      id: payroll.id,
      day,
      flow: :payroll,
      title: "Payroll",
      change: -payroll.amount,
    })
  }

  (all + payments(plan))
    .filter(event => plan.forecast.covers(event.day))
    .sorted_by(event => event.day)
}

fn receipt_events(plan: Plan) -> List<Event> {
  var all = List<Event>()
  for customer in plan.books.customers {
    for invoice in customer.invoices {
      day = plan.books.arrival(customer, invoice, plan.today) else continue
      all.push(Event {
        id: invoice.id,
        day,
        flow: :receipt,
        title: customer.name,
        change: invoice.amount,
      })
    }
  }

  all
}

// The bills that have a day, by date, even if it's past the end of the forecast.
pub fn payments(plan: Plan) -> List<Event> {
  var all = List<Event>()
  for slot in plan.slots {
    (bill, day) = (slot.bill, slot.day else continue)
    change = -bill.terms.price_on(day)
    all.push(Event {
      id: bill.id,
      day,
      flow: :bill,
      title: bill.title(plan.today),
      change,
      is_tentative: slot.is_recommended(),
    })
  }

  all.sorted_by(event => event.day)
}

// The days of the whole weeks, from Monday to Sunday, that take in today and every event.
pub fn calendar_days(events: [Event], today: Day) -> List<Day> {
  first = monday_of(today)
  last = monday_of(events.map(event => event.day).max() else today) + 6
  List.filled_by(last - first + 1, offset => first + offset)
}
