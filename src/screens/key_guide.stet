// The bottom line's list of the keys that work now. Whatever handles a screen's keys returns one.
import extra/term_ui as ui
import extra/tui { Run }
import ./palette

// Each entry is a key, and what it does.
pub type KeyGuide = List<(Str, Str)>

pub fn draw(keys: KeyGuide) {
  var runs = List<Run>()
  for (key, action) in keys {
    runs.push(Run { text: key, style: palette.heading })
    runs.push(Run { text: " {action}  " })
  }

  ui.styled_text(runs, wraps: false)
}
