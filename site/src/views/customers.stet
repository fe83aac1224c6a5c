// The customers, how late each runs, and the day on which the forecast counts each payment.
import icons { Icon }
import ../editing
import ../rules/books { Customer, Invoice }
import ../rules/customer_drafts { CustomerDraft, InvoiceDraft }
import ../rules/days { long_date, short_date }
import ../rules/money { dollars }
import ../state
import ./row_buttons { RowButtons }

pub view Customers() {
  <section class="panel">
    <header>
      <hgroup>
        <h2>"Customers"</h2>
        <p>"A payment counts when that customer usually pays, and not when it's due."</p>
      </hgroup>
      <button on.click={editing.open(:customer(CustomerDraft {}))}>
        <Icon name={icons.plus}/>"Add customer"
      </button>
    </header>
    if state.books.customers.is_empty() {
      <p class="empty">"Add a customer, and then the payments that you expect from them."</p>
    }
    for customer in state.books.customers { <CustomerCard customer={customer}/> }
  </section>
}

view CustomerCard(customer: Customer) {
  <article class="customer">
    <header>
      <h3>{customer.name}</h3>
      <span class="badge" class.warning={customer.days_late > 7}>
        if customer.days_late == 0 {
          "Pays on time"
        } else {
          "Usually {customer.days_late.with_noun("day", "days")} late"
        }
      </span>
      <button
        class="ghost small add"
        aria-label="Add payment from {customer.name}"
        on.click={editing.open(:invoice(InvoiceDraft { customer }))}
      >
        <Icon name={icons.plus}/>"Add payment"
      </button>
      <RowButtons
        name={customer.name}
        on.revise={editing.open(:customer(CustomerDraft.of(customer)))}
        on.delete={editing.delete_customer(customer)}
      />
    </header>
    <ul class="entries invoices">
      for invoice in customer.invoices { <InvoiceRow customer={customer} invoice={invoice}/> }
    </ul>
  </article>
}

view InvoiceRow(customer: Customer, invoice: Invoice) {
  live arrival = state.books.arrival(customer, invoice, state.today)
  note = if invoice.note.is_empty() { "" } else { " · {invoice.note}" }

  <li>
    <span class="two-lines">
      if @arrival is some(day) {
        <b>"Expected {long_date(day, state.today)}"</b>
      } else {
        <b class="warning">"Later than usual, so not counted"</b>
      }
      <small>"Due {short_date(invoice.due, state.today)}{note}"</small>
    </span>
    <b class="figure">{dollars(invoice.amount)}</b>
    <RowButtons
      name="{customer.name} payment due {short_date(invoice.due, state.today)}"
      on.revise={editing.open(:invoice(InvoiceDraft.of(customer, invoice)))}
      on.delete={editing.delete(:invoice(customer, invoice))}
    />
  </li>
}
