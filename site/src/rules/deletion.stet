// Deleting a bill, a payroll or a payment, by itself or with the later ones of its run.
import ./books { Bill, Books, Customer, Invoice, Payroll, Place }
import ./runs { Reach }

// The item as it was when Delete was pressed.
pub type Target = bill(Bill) | payroll(Payroll) | invoice(Customer, Invoice)

pub fn Target.place(self) -> Place {
  match self {
    :bill(bill) => bill.place()
    :payroll(payroll) => payroll.place()
    :invoice(_, invoice) => invoice.place()
  }
}

fn Target.is_in(self, books: Books) -> Bool {
  match self {
    :bill(bill) => books.bills.has(bill)
    :payroll(payroll) => books.payrolls.has(payroll)
    :invoice(_, invoice) => books.customers.any(customer => customer.invoices.has(invoice))
  }
}

fn is_kept(other: Place, chosen: Place, reach: Reach) -> Bool {
  claim result
    == not (other.id == chosen.id
      or (reach == :this_and_later
        and other.run is some(run)
        and chosen.run == run
        and other.id > chosen.id))

  other.id != chosen.id and not reach.goes_on_to(chosen, other)
}

// Returns false if the item has since changed or gone, when its id may be some other item's.
pub fn delete(edit books: Books, target: Target, reach: Reach) -> Bool {
  spec before = old books
  spec chosen = target.place()
  claim result == target.is_in(before)
  claim result or books == before
  claim if result {
    match target {
      :bill(_) => books == Books { ..before, bills: books.bills }
        and books.bills == before.bills.filter(bill => is_kept(bill.place(), chosen, reach))
      :payroll(_) => books == Books { ..before, payrolls: books.payrolls }
        and books.payrolls
          == before.payrolls.filter(payroll => is_kept(payroll.place(), chosen, reach))
      :invoice(_, _) => books == Books { ..before, customers: books.customers }
        and books.customers.size == before.customers.size
        and every i, customer in books.customers {
          was = before.customers[i]
          customer == Customer { ..was, invoices: customer.invoices }
            and customer.invoices
              == was.invoices.filter(invoice => is_kept(invoice.place(), chosen, reach))
        }
    }
  }

  if not target.is_in(books) { return false }
  place = target.place()
  match target {
    :bill(_) => books.bills.retain(bill => is_kept(bill.place(), place, reach))
    :payroll(_) => books.payrolls.retain(payroll => is_kept(payroll.place(), place, reach))
    :invoice(_, _) => {
      for edit customer in books.customers {
        customer.invoices.retain(invoice => is_kept(invoice.place(), place, reach))
      }
    }
  }

  true
}
