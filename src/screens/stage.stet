// The show, as seen from the back of the hall.
import extra/term_ui as ui
import extra/tui { Frame, Style }
import /src/hall { Seat }
import /src/patter
import /src/people { Resident }
import /src/performance { Performance }
import /src/show { Reaction, Reception }
import ./palette
import ./wording

const seat_width = 18
const seat_height = 4
const shake_time = 250ms

pub fn draw(live: Performance) {
  ui.canvas(
    height: :fixed(1),
    (edit frame) => frame.put(0, 0, "▜▛".repeat(frame.columns), palette.bad),
  )
  ui.row(height: :fixed(4), gap: 2, padding: (2, 0), () => {
    figure = if live.beat is :setup { " o\n/|\\\n/ \\" } else { "\\o/\n |\n/ \\" }
    ui.text(figure, style: palette.notable, width: :fixed(3))
    ui.column(width: :fill, () => {
      ui.text(patter.setup(live.joke().setup))
      if live.beat is not :setup {
        ui.text(patter.punchline(live.joke().punchline), style: palette.strong)
      }
    })
  })

  ui.separator()

  // The timer's only job is to keep the laughers shaking.
  _ = ui.every("shake", shake_time)
  is_upbeat = ui.elapsed().ms() / shake_time.ms() % 2 == 0
  ui.canvas(
    height: :fixed(hall.rows * seat_height),
    (edit frame) => audience(edit frame, live, is_upbeat),
  )
  ui.separator()
  if live.reception() is some(reception) { commentary(live, reception) }
}

table face(reaction: Reaction?, is_upbeat: Bool) -> (Str, Str, Style) {
  none                | _     => ("(o_o)", "", palette.plain)
  some(:laughs_first) | true  => ("\\(^O^)/", "HA HA!", palette.good)
  some(:laughs_first) | false => ("-(^o^)-", "HA HA!", palette.good)
  some(:laughs_late)  | _     => ("(^.^)", "Oh! Ha!", palette.notable)
  some(:puzzled)      | _     => ("(o_O)", "?", palette.muted)
  some(:groans(_, _)) | _     => ("(>_<)", "Not again", palette.bad)
}

// Returns the cell at the middle of a seat.
fn middle(frame: Frame, seat: Seat) -> (Int, Int) {
  margin = (frame.columns - hall.columns * seat_width) / 2
  (margin + seat.column * seat_width + seat_width / 2, seat.row * seat_height + 1)
}

table arrow(columns: Int, rows: Int) -> Str {
  1  | _ => "psst→"
  -1 | _ => "←psst"
  _  | 1 => "↓psst"
  _  | _ => "↑psst"
}

fn audience(edit frame: Frame, live: Performance, is_upbeat: Bool) {
  seating = live.evening.seating
  for resident in Resident.all {
    (x, y) = middle(frame, seating.seat_of(resident))
    (features, sound, style) = face(live.visible_reaction(resident), is_upbeat)
    put_centered(edit frame, x, y - 1, sound, style)
    put_centered(edit frame, x, y, features, style)
    put_centered(edit frame, x, y + 1, resident.label, palette.plain)
  }

  if live.beat is :whispers and live.reception() is some(reception) {
    for whisper in reception.whispers {
      (teller, listener) = (seating.seat_of(whisper.teller), seating.seat_of(whisper.listener))
      (a, b) = (middle(frame, teller), middle(frame, listener))
      text = arrow(listener.column - teller.column, listener.row - teller.row)
      put_centered(edit frame, (a.0 + b.0) / 2, (a.1 + b.1) / 2, text, palette.heading)
    }
  }
}

fn put_centered(edit frame: Frame, x: Int, y: Int, text: Str, style: Style) {
  frame.put(x - text.char_count() / 2, y, text, style)
}

table first_impression(laughs: Size) -> Str {
  0     => "Somewhere, a chair creaks."
  1..=3 => "A small outbreak of laughter."
  4..=8 => "A good, solid laugh."
  else  => "The hall erupts."
}

fn commentary(live: Performance, reception: Reception) {
  first = reception.reactions.count(reaction => reaction is :laughs_first)
  if live.beat is :punchline and not reception.whispers.is_empty() {
    return ui.label("{first_impression(first)} Heads lean together…", align: :center)
  }

  late = reception.reactions.count(reaction => reaction is :laughs_late)
  groans = reception.reactions.count(reaction => reaction is :groans(_, _))
  ui.label(first_impression(first), align: :center)
  ui.label("{first} laughed at once, {late} after a whisper, and {groans} groaned.", align: :center)
  ui.label(wording.format_points(reception.points()), style: palette.strong, align: :center)
}
