// The dialogs that ask before something that can't be undone.
import extra/term_ui as ui
import /src/game { Game, Question }
import ./key_guide { KeyGuide }
import ./palette

pub const keys: KeyGuide = [("y", "yes"), ("n", "no")]

table wording(question: Question) -> (Str, Str) {
  :quit           => ("Leave the village?", "The game isn't saved.")
  :wait_backstage => ("Wait backstage until seven?", "The village will carry on without you.")
  :short_act      => ("Go on with a short act?", "There's room for more jokes.")
  :second_day     => ("Stay for a second day?", "The village will remember everything.")
  :new_game       => ("Start another day?", "This review will be thrown away.")
}

pub fn ask(edit state: Game, question: Question) {
  (title, detail) = wording(question)
  ui.dialog("question", title, () => {
    ui.text(detail)
    ui.label("y yes   n no", style: palette.heading)
    if ui.is_pressed(:char('n')) or ui.is_pressed(:escape) { state.question = none }
    if ui.is_pressed(:char('y')) {
      state.question = none
      match question {
        :quit => ui.quit()
        :wait_backstage => state.go_backstage()
        :short_act => state.go_on_stage()
        :second_day => state.stay()
        :new_game => state = Game.new(state.number +% 1)
      }
    }
  })
}
