// The dialog that covers the village from seven o'clock, when all that's left is to go backstage.
import extra/term_ui as ui
import /src/game { Game }
import ./key_guide { KeyGuide }

table wording(is_backstage: Bool) -> (Str, Str) {
  false => ("Everyone is heading for the hall. Press Enter to go backstage and finish your act.", "go backstage")
  true  => ("You are backstage. Enter opens the notebook.", "open the notebook")
}

// This waits for Enter, so that a key that's held down at seven doesn't act in the notebook.
pub fn dialog(edit state: Game) -> KeyGuide {
  (message, action) = wording(state.today.comic is none)
  ui.dialog("backstage", "Seven o'clock", () => {
    ui.text(message)

    // For a comic who is there already, this only opens the notebook.
    if ui.is_pressed(:enter) { state.go_backstage() }
    if ui.is_pressed(:char('q')) { state.question = :quit }
  })

  [("Enter", action), ("q", "quit")]
}
