import colors { ColorSupport }
import random
import extra/tui { Run }
import /src/clock
import /src/playing { Player, lit }

// Returns the background that a terminal with these colors shows for this one.
fn shown_as(background: Color, support: ColorSupport) -> Color {
  var terminal = tui.Pane.new(2, 2, 0)
  _ = terminal.push(tui.format_runs([Run { text: "x", style: Style { background } }], support))
  terminal.row(0)[0].style.background
}

fn is_red(color: Color) -> Bool {
  match color {
    :red | :numbered(1 | 9) => true
    // These make a cube, with six levels each of red, green and blue.
    :numbered(n) if 16 <= n < 232 => (n - 16) / 36 > 2 * max((n - 16) / 6 % 6, (n - 16) % 6)
    else => false
  }
}

type Sign { place: Place, text: Text, left: Size, row: Size }

// Passers-by can hide part of a sign, so this finds each one on the day's first screen.
fn signs() -> List<Sign> {
  var newcomer = Player.new(0)
  opening = newcomer.press("")
  Place.all.map(place => {
    text = "{key(place)} {place.label.cut(' ').0}"
    row = opening.lines().find_where(line => line.contains(text))
      else panic("each place has a sign")
    Sign { place, text, left: opening.lines()[row].cut_text(text).0.char_count(), row }
  })
}

fn red_signs(frame: Frame, support: ColorSupport) -> List<Place> {
  rows = frame.runs()
  signs().filter_map(sign => {
    cells = rows[sign.row].flat_map(run => run.text.char_list().map(c => (c, run.style.background)))
    var reds = List<Bool>()
    for at, letter in sign.text.char_list() {
      (shown, background) = cells[sign.left + at]
      if shown == letter { reds.push_unique(is_red(shown_as(background, support))) }
    }

    [is_all_red] = reds else panic("some of the sign shows, and it's all one color")
    if is_all_red { sign.place } else { none }
  })
}

// One character of the map, in the colors that a terminal shows it in.
type Cell { column: Size, row: Size, mark: Char, style: Style }

fn map_cells(frame: Frame, support: ColorSupport) -> List<Cell> {
  rows = frame.runs()
  var cells = List<Cell>()
  for row in 1..=village.height {
    var terminal = tui.Pane.new(80, 2, 0)
    _ = terminal.push(tui.format_runs(rows[row], support))
    marks = terminal.row(0).flat_map(run => run.text.char_list().map(mark => (mark, run.style)))
    for column, (mark, style) in marks[..village.width * 2] {
      cells.push(Cell { column, row, mark, style })
    }
  }

  cells
}

fn Cell.shows(self) -> Bool { @mark != ' ' and @style.color != @style.background }

fn Cell.has_red(self) -> Bool {
  is_red(@style.background) or @mark != ' ' and is_red(@style.color)
}

fn Sign.covers(self, cell: Cell) -> Bool {
  cell.row == @row and @left <= cell.column < @left + @text.size
}

fn marks_of(cells: [Cell]) -> Text { cells.map(cell => "{cell.mark}").join("") }

test "the map has the comic and a numbered sign for each place" {
  var player = Player.new(1)
  screen = player.press("")
  expect screen.contains("@") and screen.contains("1 bakery") and screen.contains("0 pub")
  expect Place.all.all(place => screen.contains(place.label.cut(' ').0))
}

test "no sign is red on a quiet morning, on a terminal with 16 colors" {
  var player = Player.new(7)
  expect player.press("").contains("All is quiet.")
  expect red_signs(player.render(), :ansi16) == []
}

test "on any color terminal, a sign is red just when a mishap is coming there" (
  number: u64,
  time: clock.Minute,
) {
  var player = Player.new(number)
  player.state.today.wait(time - clock.morning)
  frame = player.render()
  player.state.today.wait(30)
  sights = player.state.today.talk.events.filter(event => event.source is :sight)
  troubled = Place.all.filter(place => {
    sights.any(event => event.time > time and place.has(event.spot))
  })

  for support in [ColorSupport.ansi16, ColorSupport.ansi256, ColorSupport.true_color] {
    expect red_signs(frame, support) == troubled

    // The lit area shows too. The map's top left corner is out of the comic's sight.
    expect shown_as(lit, support) != shown_as(frame.runs()[1][0].style.background, support)
  }
}

test "with 16 colors, the lit lane and crops show, and only a troubled sign is red" {
  var player = Player.new(7)
  lit_as_shown = shown_as(lit, :ansi16)
  morning = map_cells(player.render(), :ansi16)
  seen = morning.filter(cell => cell.shows() and cell.style.background == lit_as_shown)
  expect marks_of(seen).contains("░░░░░░@░░░░░░░")
  expect marks_of(morning.filter(cell => cell.has_red())) == ""

  expect player.play("7").contains("9:11am")
  farm = map_cells(player.render(), :ansi16)
  crops = farm.filter(cell => cell.mark == 'v' and cell.style.background == lit_as_shown)
  expect not crops.is_empty() and crops.all(cell => cell.shows())
  expect marks_of(farm.filter(cell => cell.has_red())) == "6 green"
}

test "on any color terminal, every mark on the map shows, and only a troubled sign is red" {
  support = each(ColorSupport.ansi16, ColorSupport.ansi256, ColorSupport.true_color)
  (all_signs, lit_as_shown) = (signs(), shown_as(lit, support))
  var player = Player.new(7), rng = random.new(7)
  var lit_marks = Set<Char>(), unlit_marks = Set<Char>()

  // At seven, a dialog covers the map.
  while player.state.today.now < clock.showtime - 1 {
    if player.state.destination is none { player.state.destination = rng.choice(Place.all) }
    player.state.travel()
    hunches = player.state.today.hunches()
    troubled = all_signs.filter(sign => hunches.any(hunch => hunch.story.place == sign.place))
    cells = map_cells(player.render(), support)
    expect cells.filter(cell => cell.mark != ' ' and not cell.shows()) == []
    expect cells.filter(cell => cell.has_red() and not troubled.any(sign => sign.covers(cell)))
      == []
    for cell in cells {
      edit marks = if cell.style.background == lit_as_shown { lit_marks } else { unlit_marks }
      marks.add(cell.mark)
    }
  }

  // The day's walking has shown each kind of ground, and someone talking, both lit and unlit.
  for mark in "*v░█♣≈╓\"".chars { expect lit_marks.has(mark) and unlit_marks.has(mark) }
}
