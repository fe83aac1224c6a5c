// The page's frame.
import icons { Icon }
import site
import widgets/dialog
import widgets/tabs
import widgets/toasts
import ./editing
import ./rules/asks { asks }
import ./screens { Screen }
import ./state
import ./views/asks_screen { AsksScreen }
import ./views/bill_form { BillForm }
import ./views/bills_screen { BillsScreen }
import ./views/calendar_screen { CalendarScreen }
import ./views/cash_screen { CashScreen }
import ./views/check_in_form { CheckInForm }
import ./views/customer_forms { CustomerForm, InvoiceForm }
import ./views/notices { Notices }
import ./views/overview { Overview }
import ./views/payrolls { PayrollForm }

const config = site.Config { base: "./" }

view Page() {
  <div class="app">
    <header class="top-bar">
      <h1><Icon name={icons.hourglass}/>"Pay Now or Wait"</h1>
      <tabs.Tabs
        id="screens"
        class="screens"
        aria-label="Screens"
        items={Screen.all}
        selected={screens.current}
        on.select={screens.show(value)}
      >
        view label(screen) { <ScreenLabel screen={screen}/> }
      </tabs.Tabs>
      <div class="tools">
        <button
          class="ghost icon"
          aria-label="Undo last change"
          disabled={not state.can_undo}
          on.click={state.undo_last()}
        >
          <Icon name={icons.undo_2}/>
        </button>
        <button
          class="ghost icon"
          aria-label="Redo"
          disabled={not state.can_redo}
          on.click={state.redo_last()}
        >
          <Icon name={icons.redo_2}/>
        </button>
      </div>
    </header>
    <main>
      <Notices/>
      <Overview/>
      <tabs.Panel id="screens" class="screen">
        match screens.current {
          :bills => <BillsScreen/>
          :calendar => <CalendarScreen/>
          :asks => <AsksScreen/>
          :cash => <CashScreen/>
        }
      </tabs.Panel>
    </main>
    <OpenForm/>
    <dialog.ConfirmDialog/>
    <toasts.ToastList/>
  </div>
}

view ScreenLabel(screen: Screen) {
  live waiting = match screen {
    :bills => state.books.bills.count(bill => bill.verdict is none)
    :asks => asks(state.plan).size
    :calendar | :cash => 0
  }

  {screen.title}
  if @waiting > 0 { <span class="badge">{@waiting}</span> }
}

view OpenForm() {
  form = editing.form else return

  match form {
    :bill(draft) => <BillForm start={draft}/>
    :payroll(draft) => <PayrollForm start={draft}/>
    :customer(draft) => <CustomerForm start={draft}/>
    :invoice(draft) => <InvoiceForm start={draft}/>
    :check_in(draft) => <CheckInForm start={draft}/>
  }
}
