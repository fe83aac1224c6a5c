// The page's screens, and which one is showing.
import ./rules/books { Id }
import ./state

pub table Screen | title: Str {
  bills          | "Bills"
  calendar       | "Calendar"
  asks           | "Ask for time"
  cash           | "Cash"
}

pub var current = Screen.bills

pub fn show(screen: Screen) { @current = screen }

pub fn show_bill(id: Id) {
  show(:bills)
  state.open_bill(id)
  Window.focus("desk")
}
