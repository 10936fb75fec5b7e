// Draws the village from above. A spot is two cells wide, so that it looks square.
import extra/term_ui as ui
import extra/tui { Color, Frame, Style }
import /src/day { Day }
import /src/people { Resident }
import /src/village { Place, Spot, Terrain }

const columns = village.width * 2

// A quotation mark follows someone for this long after they tell a story.
const chatter_minutes = 6

// From here to the end of `look` are all of the map's colors, which are numbers from the palette of
// 256. A terminal with 16 colors shows the nearest that it has, and that rules out some shades:
// - The lit area becomes yellow and the rest becomes black, so no ground or person can be a shade
//   that becomes one of those, as olive does.
// - Red means trouble, so nothing but a troubled sign can be a shade that becomes red, as brown and
//   pink do.
const lit_background = Color.numbered(58)             // olive
const unlit_background = Color.numbered(234)          // nearly black
const resident_color = Color.numbered(231)            // white
const comic_color = Color.numbered(226)               // bright yellow
const quiet_sign_color = Color.numbered(16)           // black
const quiet_sign_background = Color.numbered(187)     // cream
const troubled_sign_color = Color.numbered(231)       // white
const troubled_sign_background = Color.numbered(160)  // red

// Each kind of ground has a mark, and that mark's color. Grass and floor are blank, so their colors
// never show, and are here only because every row needs one.
table look(terrain: Terrain) -> (Str, u8) {
  :grass   => ("  ", 65)
  :flowers => ("*,", 176)
  :crops   => ("vv", 107)
  :lane    => ("░░", 102)
  :floor   => ("  ", 179)
  :wall    => ("██", 179)
  :tree    => ("♣♣", 34)
  :water   => ("≈≈", 39)
  :pump    => ("╓╴", 250)
}

// Returns the digit that sends the comic to this place.
pub fn key(place: Place) -> Char { Char("1234567890"[Int(place)]) }

pub fn draw(today: Day) {
  ui.canvas(width: :fixed(columns), height: :fixed(village.height), (edit frame) => {
    for y in 0..village.height {
      for x in 0..village.width { draw_ground(edit frame, today, Spot { x, y }) }
    }

    for place in Place.all { draw_sign(edit frame, today, place) }
    draw_people(edit frame, today)
  })
}

// Whatever the comic can see and hear is lit.
fn put(edit frame: Frame, today: Day, spot: Spot, text: Str, style: Style) {
  background = if today.is_near(:comic, spot) { lit_background } else { unlit_background }
  frame.put(spot.x * 2, spot.y, text, Style { ..style, background })
}

fn draw_ground(edit frame: Frame, today: Day, spot: Spot) {
  (glyph, color) = look(spot.terrain())
  put(edit frame, today, spot, glyph, Style { color: :numbered(color) })
}

// A sign goes on the side that has no door. It turns red when trouble is brewing there.
fn draw_sign(edit frame: Frame, today: Day, place: Place) {
  (first_word, _) = place.label.cut(' ')
  sign = "{key(place)} {first_word}"
  row = if place.top > village.height / 2 { place.top + place.rows } else { place.top - 1 }
  style = if today.hunches().any(hunch => hunch.story.place == place) {
    Style { color: troubled_sign_color, background: troubled_sign_background, bold: true }
  } else {
    Style { color: quiet_sign_color, background: quiet_sign_background }
  }

  frame.put(place.left * 2 + place.columns - sign.size / 2, row, sign, style)
}

// A spot has room for two marks, and the comic's always shows.
fn draw_people(edit frame: Frame, today: Day) {
  var marks = Map<Spot, Text>()
  if today.comic is some(spot) { marks[spot] = "@" }
  for resident in Resident.all {
    marks.get_or_insert(today.spot_of(resident), "").add(resident.initial())
  }

  for event in today.talk.events[today.talk.dawn..] {
    if event.teller() is some(teller) and today.now - event.time < chatter_minutes {
      spot = today.position(teller) else continue
      marks[spot].add("\"")
    }
  }

  for spot, text in marks {
    put(edit frame, today, spot, text.first_bytes(2), Style { color: resident_color, bold: true })
  }

  if today.comic is some(spot) {
    put(edit frame, today, spot, "@", Style { color: comic_color, bold: true })
  }
}
