// Which of the page's tabs is showing.
pub table Tab | label: Str {
  screens     | "Screens"
  names       | "Action names"
  differences | "Differences"
  changes     | "Change lists"
}

pub var tab = Tab.differences

pub fn show(next: Tab) { @tab = next }
