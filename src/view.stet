// Chooses the screen, and draws what every screen has: a title bar, and a line that lists its keys.
import extra/term_ui as ui
import extra/tui { Style }
import ./act
import ./clock
import ./game { Game }
import ./screens/backstage
import ./screens/daytime
import ./screens/help
import ./screens/key_guide { KeyGuide }
import ./screens/notebook
import ./screens/palette
import ./screens/paper
import ./screens/questions
import ./screens/stage
import ./screens/telling
import ./village

const min_columns = 80
const min_rows = 24

pub fn draw(edit state: Game) {
  ui.with_size((columns, rows) => {
    if columns >= min_columns and rows >= min_rows { return draw_game(edit state) }
    ui.text("Make the terminal at least {min_columns} by {min_rows}, or press Ctrl-C to quit.")
    paper.keep_place()
  })
}

fn draw_game(edit state: Game) {
  // Any key interrupts a walk and dismisses a notice, and then does its own job.
  ui.intercept_keys(_ => {
    state.destination = none
    state.notice.clear()
    false
  })

  title_bar(state)
  var keys: KeyGuide = []
  ui.column(height: :fill, () => { keys = current_screen(edit state) })
  status_line(state, keys)
  if ui.is_pressed(:char('q')) { state.question = :quit }
  if ui.is_pressed(:char('?')) { state.shows_help = not state.shows_help }
  if state.question is some(question) { questions.ask(edit state, question) }
}

fn is_continued() -> Bool { ui.is_pressed(:char(' ')) or ui.is_pressed(:enter) }

// Draws the screen and handles its keys, and returns the guide to them.
fn current_screen(edit state: Game) -> KeyGuide {
  if state.shows_help {
    help.draw()
    paper.keep_place()
    if is_continued() or ui.is_pressed(:escape) { state.shows_help = false }
    return [("Enter", "play"), ("q", "quit")]
  }

  match state.screen {
    :village => {
      daytime.draw(state)
      if state.today.is_over() {
        backstage.dialog(edit state)
      } else {
        daytime.handle_keys(edit state)
      }
    }
    :telling => {
      daytime.draw(state)
      telling.dialog(edit state)
    }
    :notebook => {
      notebook.draw(edit state)
      notebook.handle_keys(edit state)
    }
    :stage(live) => {
      stage.draw(live)
      if is_continued() { state.continue_show() }
      [("Space", "go on"), ("q", "quit")]
    }
    :review(evening) => {
      paper.draw(evening, state.last_night_points)
      paper.handle_keys(edit state)
    }
  }
}

fn title_bar(state: Game) {
  ui.row(padding: (1, 0), style: Style { reverse: true }, () => {
    ui.label(dateline(state), style: palette.strong)
    ui.spacer()
    ui.label(progress(state))
  })
}

fn dateline(state: Game) -> Text {
  time = clock.format(state.today.now)
  if not state.is_second_day() { return "{village.name}, {time}" }

  // A long joke's title leaves no room for both the village and the day.
  if state.screen is :stage(_) {
    "{time}, second day"
  } else {
    "{village.name}, {time}, second day"
  }
}

fn progress(state: Game) -> Text {
  if state.screen is :stage(live) {
    return "{live.joke().title()} · joke {live.at + 1} of {live.jokes.size}"
  }

  if state.screen is :review(_) { return "day {state.number}" }
  collected = state.stories().size.with_noun("story", "stories")
  "{collected} · {state.act.jokes.size} of {act.max_jokes} jokes · show at {clock.format(clock.showtime)}"
}

fn status_line(state: Game, keys: KeyGuide) {
  if not state.notice.is_empty() { return ui.label(state.notice, style: palette.bad) }
  key_guide.draw(if state.question is none { keys } else { questions.keys })
}
