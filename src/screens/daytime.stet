// The screen for the day in the village: the map, what's going on around the comic, and the diary.
import extra/term_ui as ui
import extra/tui { Key, Run }
import /src/clock
import /src/day { Day }
import /src/diary
import /src/game { Game }
import /src/gossip
import /src/village { Direction, Place }
import ./key_guide { KeyGuide }
import ./map
import ./palette

const pace_time = 45ms
const waiting_minutes = 5
const hunches_shown = 3

const arrival = "You step off the bus without a single joke. Luckily, this village is an accident "
  + "waiting to happen. When a sign turns red, press its number to hurry there."

const second_morning = "Held over! You wake in a village that remembers everything, last night's "
  + "jokes included. Luckily, it has learned nothing. Watch for the red signs."

table keys(direction: Direction) -> (Key, Char) {
  :west  => (:left, 'h')
  :east  => (:right, 'l')
  :north => (:up, 'k')
  :south => (:down, 'j')
}

pub fn draw(state: Game) {
  today = state.today
  ui.row(height: :fixed(village.height), gap: 1, () => {
    map.draw(today)
    ui.column(width: :fill, gap: 1, () => {
      hunches(today)
      company(today)
    })
  })

  diary_lines(today, if state.is_second_day() { second_morning } else { arrival })
}

pub fn handle_keys(edit state: Game) -> KeyGuide {
  for direction in Direction.all {
    (arrow, letter) = keys(direction)
    if ui.is_pressed(arrow) or ui.is_pressed(:char(letter)) { state.today.walk(direction) }
  }

  for place in Place.all {
    if ui.is_pressed(:char(map.key(place))) { state.destination = place }
  }

  if state.destination is not none and ui.every("pace", pace_time) { state.travel() }
  if ui.is_pressed(:char(' ')) { state.today.wait(waiting_minutes) }
  if ui.is_pressed(:char('a')) { state.ask() }
  if ui.is_pressed(:char('t')) { state.offer_stories() }
  if ui.is_pressed(:char('n')) { state.screen = :notebook }
  [
    ("←↑↓→", "walk"),
    ("0-9", "go to"),
    ("Space", "wait"),
    ("a", "ask"),
    ("t", "tell"),
    ("n", "notebook"),
    ("?", "help"),
    ("q", "quit"),
  ]
}

fn hunches(today: Day) {
  ui.column(height: :fixed(hunches_shown + 1), () => {
    ui.label("Trouble brewing", style: palette.heading)
    if today.hunches().is_empty() { ui.label("All is quiet.", style: palette.muted) }
    for hunch in today.hunches().first_items(hunches_shown) {
      place = hunch.story.place
      ui.label("{map.key(place)} {place.label} in {hunch.time - today.now} min", style: palette.bad)
    }
  })
}

fn company(today: Day) {
  ui.column(() => {
    ui.label("Within earshot", style: palette.heading)
    if today.company().is_empty() { ui.label("Nobody.", style: palette.muted) }
    for resident in today.company() {
      has_news = gossip.answer(today.talk, resident) is not none
      runs: List<Run> = [
        Run { text: "{resident.label} " },
        Run { text: resident.job, style: palette.muted },
        Run { text: if has_news { " has news" } else { "" }, style: palette.notable },
      ]

      ui.styled_text(runs, wraps: false)
    }
  })
}

fn diary_lines(today: Day, opening: Str) {
  entries = diary.entries(today.talk)
  ui.separator()
  if entries.is_empty() { ui.text(opening) }

  // Each minute has a list of its own, so scrolling lasts only until the clock moves.
  name = "diary at {today.now}"
  ui.scroll_list(name, entries.size, follows_end: true, takes_focus: false, at => {
    entry = entries[at]
    style = match entry.tone {
      :discovery => palette.notable
      :ordinary => palette.plain
      :missed => palette.muted
    }

    ui.row(gap: 1, () => {
      ui.label(clock.format(entry.time), style: palette.muted, align: :right, width: :fixed(7))
      ui.text(entry.text, style: style, width: :fill)
    })
  })
}
