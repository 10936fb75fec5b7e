// What the screen shows, and what each key does.
import extra/term_ui as ui
import extra/tui { Key }
import ./clock
import ./day { Day }
import ./screens/map
import ./screens/palette
import ./village { Direction }

table arrow(direction: Direction) -> Key {
  :west  => :left
  :east  => :right
  :north => :up
  :south => :down
}

pub fn draw(edit today: Day) {
  ui.label("{village.name}, {clock.format(today.now)}", style: palette.strong)
  map.draw(today)
  for direction in Direction.all {
    if ui.is_pressed(arrow(direction)) { today.walk(direction) }
  }

  if ui.is_pressed(:char('q'), help: "quit") { ui.quit() }
  ui.key_help()
}
