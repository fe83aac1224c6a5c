// The page's screens, and which one is showing.
pub table Screen | title: Str {
  bills          | "Bills"
  cash           | "Cash"
}

pub var current = Screen.bills

pub fn show(screen: Screen) { @current = screen }
