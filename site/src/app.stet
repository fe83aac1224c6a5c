// The page's frame.
import site
import widgets/dialog
import widgets/shortcuts
import widgets/tabs
import widgets/toasts
import widgets/tooltips
import ./commands
import ./deciding
import ./editing
import ./replacing
import ./rules/verdicts { is_safe_verdict }
import ./screens
import ./state
import ./views/asks_screen { AsksScreen }
import ./views/bill_form { BillForm }
import ./views/bills_screen { BillsScreen }
import ./views/calendar_screen { CalendarScreen }
import ./views/cash_screen { CashScreen }
import ./views/check_in_form { CheckInForm }
import ./views/customer_forms { CustomerForm, InvoiceForm }
import ./views/delete_form { DeleteForm }
import ./views/help { Help }
import ./views/notices { Notices }
import ./views/overview { Overview }
import ./views/payrolls { PayrollForm }
import ./views/top_bar { TopBar }

const config = site.Config { base: "./" }

// A bill gets a day only from a verdict, from a suggestion, or with books that replace the old
// ones.
claim never uses state.change_days except [
  state.change,
  deciding.decide,
  deciding.accept_all,
  replacing.replace_with,
]

claim never uses Storage.set except [state.change_days, state.restore]

// A day that isn't safe for its bill becomes a verdict only after the founder has confirmed it.
claim before deciding.decide(plan, index, verdict) {
  is_safe_verdict(plan, index, verdict) or dialog.confirm returned true
}

view Page() {
  var listener = shortcuts.Listener()

  // A key that's held down would give the same verdict to one bill after another.
  fn press(key: KeyEvent) {
    if @listener.press(key, commands.available) is some(wanted) and not key.repeat {
      commands.run(wanted)
    }
  }

  <div class="app" on.keydown={press(event)}>
    <TopBar/>
    <main>
      <Notices/>
      <Overview/>
      <tabs.Panel id="screens" class="screen">
        match screens.current {
          :bills => <BillsScreen/>
          :calendar => <CalendarScreen/>
          :asks => <AsksScreen/>
          :cash => <CashScreen/>
        }
      </tabs.Panel>
    </main>
    <OpenForm/>
    if commands.shows_help { <Help/> }
    <dialog.ConfirmDialog/>
    <toasts.ToastList/>
    <tooltips.Tooltips/>
  </div>
}

view OpenForm() {
  form = editing.form else return

  match form {
    :bill(draft) => <BillForm start={draft}/>
    :payroll(draft) => <PayrollForm start={draft}/>
    :customer(draft) => <CustomerForm start={draft}/>
    :invoice(draft) => <InvoiceForm start={draft}/>
    :check_in(draft) => <CheckInForm start={draft}/>
    :delete(target) => <DeleteForm target={target}/>
  }
}
