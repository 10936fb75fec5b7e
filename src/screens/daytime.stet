// The screen for the day in the village: the map, what's going on around the comic, and the diary.
import extra/term_ui as ui
import extra/tui { Key, Run, Style }
import /src/clock
import /src/day { Day }
import /src/diary
import /src/game { Game }
import /src/gossip
import /src/people { Resident }
import /src/show
import /src/stories { Story }
import /src/village { Direction, Place }
import ./key_guide { KeyGuide }
import ./map
import ./notebook
import ./palette

const pace_time = 45ms
const waiting_minutes = 5
const hunches_shown = 3

// Beyond this, the list of stories to tell scrolls under its headings.
const stories_shown = 12

const arrival = "You step off the bus without a single joke. Luckily, this village is an accident "
  + "waiting to happen. When a sign turns red, press its number to hurry there."

const second_morning = "Held over! You wake in a village that remembers everything, last night's "
  + "jokes included. Luckily, it has learned nothing. Watch for the red signs."

table keys(direction: Direction) -> (Key, Char) {
  :west  => (:left, 'h')
  :east  => (:right, 'l')
  :north => (:up, 'k')
  :south => (:down, 'j')
}

pub fn draw(state: Game) {
  today = state.today
  ui.row(height: :fixed(village.height), gap: 1, () => {
    map.draw(today)
    ui.column(width: :fill, gap: 1, () => {
      hunches(today)
      company(today)
    })
  })

  diary_lines(today, if state.is_second_day() { second_morning } else { arrival })
}

pub fn handle_keys(edit state: Game) -> KeyGuide {
  for direction in Direction.all {
    (arrow, letter) = keys(direction)
    if ui.is_pressed(arrow) or ui.is_pressed(:char(letter)) { state.today.walk(direction) }
  }

  for place in Place.all {
    if ui.is_pressed(:char(map.key(place))) { state.destination = place }
  }

  if state.destination is not none and ui.every("pace", pace_time) { state.travel() }
  if ui.is_pressed(:char(' ')) { state.today.wait(waiting_minutes) }
  if ui.is_pressed(:char('a')) { state.ask() }
  if ui.is_pressed(:char('t')) { state.offer_stories() }
  if ui.is_pressed(:char('n')) { state.screen = :notebook }
  [
    ("←↑↓→", "walk"),
    ("0-9", "go to"),
    ("Space", "wait"),
    ("a", "ask"),
    ("t", "tell"),
    ("n", "notebook"),
    ("?", "help"),
    ("q", "quit"),
  ]
}

fn hunches(today: Day) {
  ui.column(height: :fixed(hunches_shown + 1), () => {
    ui.label("Trouble brewing", style: palette.heading)
    if today.hunches().is_empty() { ui.label("All is quiet.", style: palette.muted) }
    for hunch in today.hunches().first_items(hunches_shown) {
      place = hunch.story.place
      ui.label("{map.key(place)} {place.label} in {hunch.time - today.now} min", style: palette.bad)
    }
  })
}

fn company(today: Day) {
  ui.column(() => {
    ui.label("Within earshot", style: palette.heading)
    if today.company().is_empty() { ui.label("Nobody.", style: palette.muted) }
    for resident in today.company() {
      has_news = gossip.answer(today.talk, resident) is not none
      runs: List<Run> = [
        Run { text: "{resident.label} " },
        Run { text: resident.job, style: palette.muted },
        Run { text: if has_news { " has news" } else { "" }, style: palette.notable },
      ]

      ui.styled_text(runs, wraps: false)
    }
  })
}

fn diary_lines(today: Day, opening: Str) {
  entries = diary.entries(today.talk)
  ui.separator()
  if entries.is_empty() { ui.text(opening) }

  // Each minute has a list of its own, so scrolling lasts only until the clock moves.
  name = "diary at {today.now}"
  ui.scroll_list(name, entries.size, follows_end: true, takes_focus: false, at => {
    entry = entries[at]
    style = match entry.tone {
      :discovery => palette.notable
      :ordinary => palette.plain
      :missed => palette.muted
    }

    ui.row(gap: 1, () => {
      ui.label(clock.format(entry.time), style: palette.muted, align: :right, width: :fixed(7))
      ui.text(entry.text, style: style, width: :fill)
    })
  })
}

const telling_columns = [
  ui.TableColumn { title: "Story", width: :fixed(17) },
  ui.TableColumn { title: "New to" },
  ui.TableColumn { title: "Old news to" },
  ui.TableColumn { title: "Too much for" },
]

pub fn telling_dialog(edit state: Game) -> KeyGuide {
  known = state.stories()
  ui.dialog("tell", "Tell which story?", width: :fixed(66), () => {
    state.cursor = ui.table_list(
      "stories",
      telling_columns,
      known.size,
      state.cursor,
      height: :fixed(min(known.size, stories_shown) + 1),
      (row, column) => telling_cell(state, known[row], column),
    )

    if state.is_second_day() { ui.label(notebook.age_legend, style: palette.muted) }
    if ui.is_pressed(:enter) { state.tell_selected() }
    if ui.is_pressed(:escape) { state.screen = :village }
  })

  [("↑↓", "choose"), ("Enter", "tell everyone within earshot"), ("Esc", "never mind")]
}

// What one more telling would do to a listener. These are in the order of the dialog's columns.
table Effect | style: Style {
  teaches    | palette.good
  repeats    | palette.notable
  wearies    | palette.bad
}

fn effect(today: Day, story: Story, listener: Resident) -> Effect {
  if not today.talk.knows(:resident(listener), story) { return :teaches }
  hearings = today.talk.hearings(:resident(listener), story) + 1
  if hearings < show.too_often { :repeats } else { :wearies }
}

fn telling_cell(state: Game, story: Story, column: Size) {
  today = state.today
  if column == 0 and state.is_second_day() {
    return ui.label(notebook.marked_title(today.talk, story))
  }

  if column == 0 { return ui.label(story.title) }
  shown = Effect.all[column - 1]
  listeners = today.company().filter(listener => effect(today, story, listener) == shown)
  ui.label(listeners.map(listener => listener.initial()).join(""), style: shown.style)
}
