// Things to see to before the forecast can be trusted.
import icons { Icon }
import ../editing
import ../rules/days { relative }
import ../state

pub view Notices() {
  if state.books.cash_day < state.today {
    <Notice icon={icons.calendar_clock} button="Check in" on.press={editing.check_in()}>
      "You last checked the balance {relative(state.books.cash_day, state.today)}. Tick off what has happened since."
    </Notice>
  }
}

view Notice(icon: icons.Drawing, button: Str, on.press, children: view()) {
  <aside class="notice">
    <Icon name={icon}/>
    <p>children()</p>
    <button class="small" on.click={on.press()}>{button}</button>
  </aside>
}
