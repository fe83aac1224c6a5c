// Things to see to before the forecast can be trusted.
import icons { Icon }
import ../editing
import ../replacing
import ../rules/days { relative }
import ../screens
import ../state

pub view Notices() {
  if state.books.is_sample {
    <Notice
      icon={icons.flask_conical}
      button="Start with my own numbers"
      on.press={replacing.start_afresh()}
    >
      if state.is_unreadable {
        "What was saved here couldn't be read, so this is a sample. You can restore a backup under Cash."
      } else {
        "This is a sample startup. Pick a date for each bill, and see what it does to payroll."
      }
    </Notice>
  } else if screens.current == :cash
      and state.books.bills.is_empty()
      and not state.books.payrolls.is_empty() {
    <Notice icon={icons.inbox} button="Go to the bills" on.press={screens.show(:bills)}>
      "Once your payroll and customers are in, add the bills that you owe."
    </Notice>
  }
  if state.books.cash_day < state.today {
    <Notice icon={icons.calendar_clock} button="Check in" on.press={editing.check_in()}>
      "You last checked the balance {relative(state.books.cash_day, state.today)}. Tick off what has happened since."
    </Notice>
  }
}

view Notice(icon: icons.Drawing, button: Str, on.press, children: view()) {
  <aside class="notice">
    <Icon name={icon}/>
    <p>children()</p>
    <button class="small" on.click={on.press()}>{button}</button>
  </aside>
}
