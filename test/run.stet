// Plays a short game in the built program, PROGRAM, on a terminal of its own.
import exec
import net
import settings
import tasks
import extra/tui

// The keys to type, and what should then appear.
const playthrough: List<(Text, Text)> = [
  ("", "traveling comic"),
  ("\r   ", "6 green in 17 min"),
  ("6", "Gus constable"),
  ("    ", "You were there! Gus showed off his new handcuffs"),
  ("1", "Agnes baker"),
  ("t\r", "You tell Agnes and Bert about Gus's handcuffs."),
  ("n", "Tonight's seats"),
  ("sy", "Muttering, 7:00pm"),
  ("", " 1 story"),
  ("n", "Nobody."),
  ("\rsy", "The Much Muttering Bugle"),
  ("sy", "9:00am, second day"),
  ("n", "*Gus's handcuffs"),
  ("sy", "7:00pm, second day"),
  ("n", "You are backstage."),
  ("\rsy", "0 points tonight · 0 last night · 0 in all"),
]

// Plays the program's output on `screen`, which is a terminal emulator, until that shows `text`.
fn wait_for(terminal: net.Conn, edit screen: tui.Pane, text: Str) {
  while not screen.frame(0).text().contains(text) {
    output = tasks.limit_waits(10s, () => terminal.next()) catch _ { none }
    _ = screen.push(output else panic("it didn't show {text}, but {screen.frame(0).text()}"))
  }
}

fn main() {
  program = settings.program("PROGRAM") else panic("PROGRAM isn't set")
  options = exec.Start {
    input: :terminal,
    output: :terminal,
    rows: 24,
    columns: 80,
    input_permit: exec.any_input(),
  }

  :started(child) = exec.start("{program} 7", options) else panic("it didn't start")
  terminal = Exec.stream(child, :input) else panic("it has no terminal")
  var screen = tui.Pane.new(80, 24, 0)
  for (keys, text) in playthrough {
    terminal.add(keys.bytes)
    wait_for(terminal, edit screen, text)
  }

  terminal.add("qy".bytes)

  // Read to the end, since it can't end while the terminal's buffer is full.
  while tasks.limit_waits(10s, () => terminal.next()) is not none {}
  if not exec.wait_for_end(child) is :exited(0) { panic("it didn't end cleanly") }
}
