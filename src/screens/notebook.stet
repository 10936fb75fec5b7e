// The comic's notebook: who knows each story, who will sit where, and the act so far.
import extra/term_ui as ui
import extra/tui { Run, Style }
import /src/act { Joke }
import /src/forecast { Outlook }
import /src/game { Game }
import /src/hearsay { Hearsay }
import /src/people { Resident }
import /src/show
import /src/stories { Story }
import ./key_guide { KeyGuide }
import ./palette
import ./wording

const title_width = 19
const theme_width = 8
const seat_width = 7

pub fn draw(edit state: Game) {
  known = state.stories()
  ui.row(height: :fixed(Resident.all.size + 1), gap: 1, () => {
    ui.column(width: :fixed(title_width + theme_width + 2 * Resident.all.size), () => {
      initials = Resident.all.map(resident => resident.initial()).join(" ")
      heading = "  Story".pad_end(title_width) + "Theme".pad_end(theme_width) + initials
      ui.label(heading, style: palette.heading)
      state.cursor = ui.list("notes", known.size, state.cursor, at => story_row(state, known[at]))
    })

    ui.column(width: :fill, () => seating_plan(state))
  })

  ui.label(legend(state), style: palette.muted)
  ui.label(
    if state.selected() is some(story) { stories.what_happened(story) } else { "No stories yet." },
    style: palette.notable,
  )
  ui.separator()
  running_order(state)
}

pub fn handle_keys(edit state: Game) -> KeyGuide {
  if ui.is_pressed(:enter) { state.pick_selected() }
  if ui.is_pressed(:char('s')) { state.request_show() }
  if ui.is_pressed(:escape) or ui.is_pressed(:char('n')) { state.leave_notebook() }
  for at in 0..state.act.jokes.size {
    if ui.is_pressed(:char(Char("12345"[at]))) { state.act.remove(at) }
  }

  if state.setup is none {
    [
      ("↑↓", "choose"),
      ("Enter", "start a joke"),
      ("1-5", "drop one"),
      ("s", "showtime"),
      ("Esc", "close"),
    ]
  } else {
    [("↑↓", "choose"), ("Enter", "use as the punchline"), ("Esc", "never mind")]
  }
}

fn legend(state: Game) -> Text {
  counts = "0 only saw it, · doesn't know it, {show.too_often}+ is sick of it."
  if state.is_second_day() {
    "Hearings: {counts} {wording.age_legend}"
  } else {
    "A number counts hearings. {counts}"
  }
}

fn story_row(state: Game, story: Story) {
  mark = if state.setup == story { "▸" } else { " " }
  var runs: List<Run> = [
    Run { text: "{mark}{wording.marked_title(state.today.talk, story).pad_end(title_width - 1)}" },
    Run {
      text: story.theme.name.pad_end(theme_width),
      style: if state.setup?.theme == story.theme { palette.notable } else { palette.muted },
    },
  ]

  for resident in Resident.all {
    cell = tally(state.today.talk, resident, story)

    // Two digits would run into the next column. The seating plan has room for them.
    runs.push(Run {
      text: if cell.text.char_count() > 1 { "+ " } else { "{cell.text} " },
      style: cell.style,
    })
  }

  ui.styled_text(runs, wraps: false)
}

fn tally(talk: Hearsay, resident: Resident, story: Story) -> Run {
  if not talk.knows(:resident(resident), story) { return Run { text: "·", style: palette.muted } }
  hearings = talk.hearings(:resident(resident), story)
  Run { text: "{hearings}", style: tally_style(show.too_often - hearings) }
}

table tally_style(patience: Int) -> Style {
  2..  => palette.good
  1    => palette.notable
  else => palette.bad
}

fn seating_plan(state: Game) {
  notes = seat_notes(state)
  ui.label("Tonight's seats", style: palette.heading)
  ui.canvas(
    (edit frame) => for resident in Resident.all {
      seat = state.seating.seat_of(resident)
      (left, top) = (seat.column * seat_width, 1 + seat.row * 3)
      frame.put(left, top, resident.label, palette.plain)
      frame.put_row(left, top + 1, [notes[Int(resident)]])
    }
  )

  ui.text("A laugher whispers one half to each puzzled neighbor.", style: palette.muted)
}

// Says how each resident would take the joke that's being written, or else the selected story.
fn seat_notes(state: Game) -> List<Run> {
  story = state.selected() else return Resident.all.map(_ => Run { text: "" })
  talk = state.today.talk
  setup = state.setup else story
  if setup == story {
    return Resident.all.map(resident => tally(talk, resident, story))
  }

  joke = Joke { setup, punchline: story }
  outlooks = forecast.outlooks(talk, state.seating, state.act.jokes, joke)
  outlooks.map(outlook => Run { text: outlook.name, style: outlook_style(outlook) })
}

table outlook_style(outlook: Outlook) -> Style {
  :laughs => palette.good
  :groans => palette.bad
  :half   => palette.notable
  :blank  => palette.muted
}

fn running_order(state: Game) {
  ui.label("Your act", style: palette.heading)
  for at, joke in state.act.jokes {
    bonus = if joke.is_neat() { " (shared theme: {joke.setup.theme.name})" } else { "" }
    callback = if joke.is_callback(state.today.talk) { " (callback)" } else { "" }
    ui.label("{at + 1}. {joke.title()}{bonus}{callback}")
  }

  if state.act.jokes.size < act.max_jokes {
    draft = if state.setup is some(setup) { "{setup.title} + …" } else { "…" }
    ui.label("{state.act.jokes.size + 1}. {draft}", style: palette.muted)
  }
}
