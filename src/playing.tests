// Plays the game by its keys, and reads its screen. The tests of every screen share these.
import random
import extra/term_ui as ui
import extra/tui { Color, Frame }
import ./clock
import ./diary
import ./fixtures
import ./game { Game }
import ./gossip
import ./people { Resident }
import ./show { Show }
import ./stories { Story }
import ./view
import ./screens/map

pub const up = "\x1b[A"
pub const down = "\x1b[B"
pub const home = "\x1b[H"
pub const end = "\x1b[F"
pub const page_up = "\x1b[5~"
pub const page_down = "\x1b[6~"
pub const wheel_up = "\x1b[<64;10;20M"  // over the diary, or the paper
pub const wheel_down = "\x1b[<65;10;20M"
pub const escape = "\x1b"
pub const go_backstage = "nsy"

// The background of what the comic can see and hear.
pub const lit = Color.numbered(58)

// Returns the keys that move to this row of the notebook.
pub fn select(row: Size) -> Text { home + down.repeat(row) }

// Returns the keys that pick a setup in the notebook, and move to a punchline without picking it.
pub fn draft_joke(setup: Size, punchline: Size) -> Text { "{select(setup)}\r{select(punchline)}" }

// Returns the keys that pair these two rows of the notebook.
pub fn write_joke(setup: Size, punchline: Size) -> Text { "{draft_joke(setup, punchline)}\r" }

// A game on a screen of 80 by 24, with no terminal.
pub data Player { state: Game, session: ui.Session }

pub fn Player.new(number: u64) -> Player {
  Player { state: Game.new(number), session: ui.Session.new((80, 24)) }
}

pub fn Player.render(edit self) -> Frame {
  @session.render((edit provider) => with ui.View = edit provider { view.draw(edit @state) })
}

// Types these keys, and returns the text on the screen.
pub fn Player.press(edit self, keys: Str) -> Text {
  @session.send_keys(keys)
  @render().text()
}

pub fn Player.finish_walk(edit self) {
  while @state.destination is not none {
    @session.advance(50ms)
    _ = @press("")
  }
}

// Types these keys one at a time, and leaves each walk to finish.
pub fn Player.play(edit self, keys: Str) -> Text {
  for key in keys.chars {
    _ = @press("{key}")
    @finish_walk()
  }

  @press("")
}

// Walks to the place with that sign, if there is one, and waits until this time.
pub fn Player.wait_at(edit self, sign: Str, time: clock.Minute) {
  _ = @play(sign)
  while @state.today.now < time { _ = @press(" ") }
  expect @state.today.now == time
}

// Follows hunches until the comic knows this many stories. On a few days they lead to only three or
// four, so a test that takes any day has to ask around too.
pub fn Player.collect(edit self, count: Size, asks_around: Bool = false) {
  while @state.stories().size < count {
    expect not @state.today.is_over()
    if @state.today.hunches().first() is some(hunch) { _ = @press("{map.key(hunch.story.place)}") }
    @finish_walk()
    _ = @press(if asks_around { " a" } else { " " })
  }
}

// Asks for news, or else goes toward the nearest resident who has some.
pub fn Player.chase_news(edit self) {
  edit today = @state.today
  today.ask() catch _ {
    sources = Resident.all.filter(one => gossip.answer(today.talk, one) is not none)
    fixtures.step_toward(edit today, sources.map(one => today.spot_of(one)))
  }
}

// Returns the keys that pick any story as a setup, and move to another.
pub fn Player.draft_any(self, edit rng: random.Rng) -> Text {
  known = @state.stories().size
  setup = rng.below(known)
  draft_joke(setup, (setup + 1 + rng.below(known - 1)) % known)
}

pub fn Player.write_any_act(edit self, edit rng: random.Rng) {
  _ = @press(if @state.today.is_over() { "\r" } else { go_backstage })
  while @state.act.jokes.size < 5 { _ = @press("{@draft_any(edit rng)}\r") }
}

// Presses Space through the rest of the show, and returns the paper. A joke has up to three beats.
pub fn Player.finish_show(edit self) -> Text {
  for _ in 0..3 * @state.act.jokes.size { _ = @press(" ") }
  expect @state.screen is :review(_)
  @press("")
}

// Goes on with a short act, and returns the paper.
pub fn Player.perform(edit self) -> Text {
  _ = @press("sy")
  @finish_show()
}

// Returns the show that the open paper is about.
pub fn Player.evening(self) -> read Show {
  :review(evening) = @state.screen else panic("the paper is open")
  evening
}

// Returns where this story is in the notebook, and in the list of stories to tell.
pub fn Player.row_of(self, story: Story) -> Size {
  @state.stories().find(story) else panic("the comic knows it")
}

// Returns the whole diary, including what has scrolled off the screen.
pub fn Player.diary_lines(self) -> List<Text> {
  diary.entries(@state.today.talk).map(entry => "{clock.format(entry.time)} {entry.text}")
}

// Returns the row that the screen highlights, which has this title.
pub fn Player.chosen_row(edit self, title: Str) -> Text {
  frame = @render()
  expect ui.highlighted_text(frame).contains(title.trim())
  line_with(frame.text(), title)
}

// Returns those of the wanted words that are on these lines of the screen, in reading order.
pub fn words_on(screen: Str, from: Size, to: Size, wanted: [Text]) -> List<Text> {
  rows = screen.lines()[from..to].join("\n")
  rows.words().map(word => "{word}").filter(word => wanted.has(word))
}

pub fn line_with(screen: Str, text: Str) -> Text {
  screen.lines().first_where(line => line.contains(text)) else panic("{text} isn't on the screen")
}

// Returns what this line has below that heading.
pub fn cell_under(headings: Str, heading: Str, line: Str, width: Size) -> Text {
  left = headings.cut_text(heading).0.char_count()
  line.char_list()[left..left + width].map(c => "{c}").join("")
}

// Returns the line that each joke has in the act, or that it's under in the paper.
pub fn joke_lines(screen: Str) -> List<Str> {
  screen.lines().filter(line => line.contains(" + ") and line[1] == '.')
}

// Returns each joke's number and title, without the theme or the points that follow it.
pub fn jokes_on(screen: Str) -> List<Text> {
  joke_lines(screen).map(line => "{line.cut('(').0.trim()}")
}

// Returns a score as it should read. The game has its own function for this, which this checks.
pub fn expected_score(points: Int) -> Text {
  if points.abs() == 1 { "{points} point" } else { "{points} points" }
}
