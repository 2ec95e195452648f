// Which of the page's tabs is showing.
import ./rules/flow { ScreenId }
import ./rules/twins { Side }

pub table Tab | label: Str {
  screens     | "Screens"
  names       | "Action names"
  differences | "Differences"
  changes     | "Change lists"
}

pub var tab = Tab.differences

// The screen that the Screens tab opens on, if the analyst came there for one.
pub var sought: (Side, ScreenId)? = none

pub fn show(next: Tab) { (@tab, @sought) = (next, none) }

pub fn show_screen(side: Side, id: ScreenId) { (@tab, @sought) = (Tab.screens, (side, id)) }
