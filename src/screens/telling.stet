// The dialog for choosing a story to tell, which shows what it would do to each listener.
import extra/term_ui as ui
import extra/tui { Style }
import /src/day { Day }
import /src/game { Game }
import /src/people { Resident }
import /src/show
import /src/stories { Story }
import ./key_guide { KeyGuide }
import ./palette
import ./wording

// Beyond this, the list of stories scrolls under its headings.
const stories_shown = 12

// What one more telling would do to a listener.
table Effect | heading: Str   | style: Style {
  teaches    | "New to"       | palette.good
  repeats    | "Old news to"  | palette.notable
  wearies    | "Too much for" | palette.bad
}

type Column = title | listeners(Effect)

const columns: List<Column> = [Column.title] + Effect.all.map(each => Column.listeners(each))
const headings = columns.map(column => heading(column))

table heading(column: Column) -> ui.TableColumn {
  :title            => ui.TableColumn { title: "Story", width: :fixed(17) }
  :listeners(shown) => ui.TableColumn { title: shown.heading }
}

pub fn dialog(edit state: Game) -> KeyGuide {
  known = state.stories()
  ui.dialog("tell", "Tell which story?", width: :fixed(66), () => {
    state.cursor = ui.table_list(
      "stories",
      headings,
      known.size,
      state.cursor,
      height: :fixed(min(known.size, stories_shown) + 1),
      (row, column) => cell(state, known[row], columns[column]),
    )

    if state.is_second_day() { ui.label(wording.age_legend, style: palette.muted) }
    if ui.is_pressed(:enter) { state.tell_selected() }
    if ui.is_pressed(:escape) { state.screen = :village }
  })

  [("↑↓", "choose"), ("Enter", "tell everyone within earshot"), ("Esc", "never mind")]
}

fn cell(state: Game, story: Story, column: Column) {
  today = state.today
  match column {
    :title => ui.label(title(state, story))
    :listeners(shown) => {
      listeners = today.company().filter(listener => effect(today, story, listener) == shown)
      ui.label(listeners.map(listener => listener.initial()).join(""), style: shown.style)
    }
  }
}

// On the first day no story is yesterday's, so no room is left for a mark.
fn title(state: Game, story: Story) -> Text {
  if state.is_second_day() { wording.marked_title(state.today.talk, story) } else { story.title }
}

fn effect(today: Day, story: Story, listener: Resident) -> Effect {
  if not today.talk.knows(:resident(listener), story) { return :teaches }
  hearings = today.talk.hearings(:resident(listener), story)
  if show.is_next_hearing_too_many(hearings) { :wearies } else { :repeats }
}
