import random
import /src/act { Joke }
import /src/fixtures
import /src/hall { Seating }
import /src/hearsay { Hearsay }
import /src/people
import /src/playing {
  Player, down, end, escape, expected_score, go_backstage, home, line_with, page_down, page_up,
  select, up, wheel_down, wheel_up, write_joke,
}
import /src/reader
import /src/scenes { after_the_bell, after_the_short_day, short_day_notes }
import /src/stories { Story }
import /src/village { Place }

// Returns what the paper has under the joke with that number.
fn Player.article(self, number: Size) -> reader.Article { reader.article(@evening(), number) }

// These are her own step, Dot's and June's.
const how_agnes_got_the_bell: List<Text> = [
  "got it in a whisper last night from Dot",
  "heard it at the post office (12:03pm yesterday) from June",
  "saw it at the church (10:05am yesterday)",
]

// Scrolls down the paper until this text shows, and returns its line.
fn Player.scroll_to(edit self, text: Str) -> Text {
  var screen = @press("")
  while not screen.contains(text) {
    earlier = replace(edit screen, @press(down))
    expect screen != earlier
  }

  line_with(screen, text)
}

// The short day's paper is open, and has been turned to its second page.
fn partway_down_the_paper() -> Player {
  var player = short_day_notes()
  _ = player.perform()
  lines = player.press(page_down).lines()
  expect lines[5].contains("Clem's bell       got it in a whisper from Clem")
  expect lines[6].starts_with("Gus laughed once it was explained.")
  player
}

const scrolling_keys: List<Text> = [up, down, page_up, page_down, home, end, wheel_up, wheel_down]

// Covers the screen for a while, and tries to scroll it meanwhile.
fn Player.interrupt(edit self, edit rng: random.Rng, size: (Int, Int)) {
  opens_help = rng.chance(0.5)
  if opens_help { _ = @press("?") }
  for _ in 0..=rng.below(3) {
    @session.resize(match rng.below(if opens_help { 4 } else { 2 }) {
      0 => (rng.below(80), rng.below(100))
      1 => (rng.below(200), rng.below(24))
      2 => (80 + rng.below(120), 24 + rng.below(100))
      else => size
    })

    covered = @press("")
    expect not covered.contains("Bugle") and not covered.contains("laughed")
    expect @press(scrolling_keys[rng.below(scrolling_keys.size)]) == covered
  }

  @session.resize(size)
  _ = @press("")
  if opens_help { _ = @press(["?", "\r", " ", escape][rng.below(4)]) }
}

test "an empty act gets a review too" {
  var player = Player.new(1)
  expect player.press("nsysy").contains("The comic told no jokes.")
}

test "the second paper's stars are for that night alone, and it gives the total" {
  var player = after_the_short_day()
  _ = player.press(go_backstage)
  page = player.perform()
  expect page.contains("☆☆☆☆☆  0 points tonight · 12 last night · 12 in all")
  expect page.contains("YOU DIDN'T HAVE TO BE THERE")
}

test "the paper prints each account in full, under its own laugher and joke" {
  var player = Player.new(u64(each(1..4)))
  player.collect(3)
  _ = player.press("t\rt{down}\r{go_backstage}")
  _ = player.press("{write_joke(0, 1)}{write_joke(2, 0)}")
  player.session.resize((80, 500))
  page = player.perform()
  evening = player.evening()

  var expected = "", total = 0
  for at, reception in evening.receptions {
    total += reception.points()
    points = expected_score(reception.points())
    expected.add("{at + 1}. {reception.joke.title()} ({points}) ")
    mentions = review.mentions(evening, at)
    for mention in mentions.sorted_by(each => not reception.of(each.resident).is_laugh()) {
      expected.add("{mention.summary} ")
      for origin in mention.origins { expected.add("{origin.story.title} {origin.account} ") }
    }

    for go_between in review.go_betweens(evening, at) {
      expected.add("{go_between.summary()} ")
      for origin in go_between.origins { expected.add("{origin.story.title} {origin.account} ") }
    }
  }

  expect evening.receptions.size == 2 and expected.contains(" from you ")
  expect page.words().list().join(" ").contains(expected)
  reader.expect_traced(evening)
  rating = page.lines()[3]
  expect rating.count("★") == review.stars(total) and rating.ends_with(" {expected_score(total)}")
}

// This is the example in README.md, key for key, so change the two together.
test "the short day's paper gives each laugher just their own steps" {
  var player = Player.new(7)
  player.state.shows_help = true
  expect player.play("\r6      ").contains("Muttering, 9:32am")
  expect player.play("2     ").contains("Muttering, 10:07am")
  screen = player.press("n\r{down}\rsysy   ")
  expect screen.contains("★☆☆☆☆  12 points")
  expect screen.lines()[5..12].map(line => line.trim_suffix("┃").trim_end()) == [
    "1. Gus's handcuffs + Clem's bell (12 points)",
    "Agnes laughed once it was explained.",
    "  Gus's handcuffs   heard it at the pub (6:24pm) from Ivor",
    "  Clem's bell       got it in a whisper from Dot",
    "Clem laughed at once.",
    "  Gus's handcuffs   heard it at the school (12:29pm) from Kit",
    "  Clem's bell       saw it at the church (10:05am)",
  ]

  joke = player.article(1)
  expect joke.account("Ivor", "Gus's handcuffs") == "heard it at the hall (2:50pm) from Hattie"
  expect joke.account("Hattie", "Gus's handcuffs") == "heard it at the school (12:29pm) from Kit"
  expect joke.account("Kit", "Gus's handcuffs") == "saw it on the green (9:32am)"
  expect joke.lines.size == 29
  expect joke.lines[28] == "Bert didn't get it. Ezra didn't get it. Len didn't get it."
}

test "a story that's in two jokes has its accounts under both" {
  var player = after_the_bell()
  player.wait_at("6", 14 * 60 + 14)
  _ = player.press("{go_backstage}{write_joke(0, 1)}{write_joke(1, 2)}")
  _ = player.perform()
  (first, second) = (player.article(1), player.article(2))
  expect first.lines[0] == "1. Gus's handcuffs + Clem's bell (12 points)"
  expect second.lines[0] == "2. Clem's bell + Ezra's scream (21 points)"
  expect second.account("Ezra", "Clem's bell") == "got it in a whisper from Gus"
  expect second.account("Ezra", "Ezra's scream") == "saw it at the farm (12:26pm)"
  expect first.account("Gus", "Clem's bell") == "got it in a whisper from Dot"
  expect second.account("Gus", "Clem's bell") == "got it in a whisper from Dot"
}

test "a laugh at a story that the comic spread is traced through the comic" {
  var player = after_the_bell()
  _ = player.play("1")
  _ = player.press("t{select(0)}\rt{select(1)}\r{go_backstage}{write_joke(0, 1)}")
  _ = player.perform()
  joke = player.article(1)
  expect joke.trail("Agnes", "Clem's bell").map(step => step.name) == ["Agnes", "you"]
  expect joke.lines.last_items(3) == [
    "You helped spread the word.",
    "  Gus's handcuffs   saw it on the green (9:32am)",
    "  Clem's bell       saw it at the church (10:05am)",
  ]
}

test "the second paper traces a laugh through last night's whisper" {
  var player = after_the_short_day()
  _ = player.play("6aa")
  notes = player.press("{go_backstage}{write_joke(1, 4)}")
  expect notes.contains("1. Clem's bell + Bert's swan")
  player.session.resize((80, 500))
  page = player.perform().words().list().join(" ")
  expect page.contains(
    "Agnes laughed at once. Clem's bell {how_agnes_got_the_bell[0]} Bert's swan "
  )
  expect player.article(1).trail("Agnes", "Clem's bell").map(step => step.account)
    == how_agnes_got_the_bell

  points = player.evening().points()
  expect page.contains(" {points} points tonight · 12 last night · {points + 12} in all")
}

test "an account stays the same, however often the story is heard on the second day" {
  var player = after_the_short_day()
  _ = player.play("1")
  _ = player.press("t{select(1)}\r".repeat(3))
  talk = player.state.today.talk
  expect talk.hearings(:resident(:agnes), :bell_rope) >= 4
  tellers = fixtures.persons([:agnes, :dot, :june])
  expect tellers.map(one => review.origin(talk, one, :bell_rope).account) == how_agnes_got_the_bell
}

test "the second paper's accounts are one step each, and keep their days" {
  var player = after_the_short_day()
  player.wait_at("4", 15 * 60 + 43)
  _ = player.press("{go_backstage}{write_joke(1, player.row_of(:barrel))}")
  expect player.perform().contains("1. Clem's bell + Bert's barrel (20 points)")
  expect player.article(1).trail("Bert", "Clem's bell").map(step => (step.name, step.account)) == [
    ("Bert", "heard it at the pub (5:59pm) from Ivor"),
    ("Ivor", "got it in a whisper last night from Clem"),
    ("Clem", "saw it at the church (10:05am yesterday)"),
  ]

  dots = "heard it at the post office (12:03pm yesterday) from June"
  expect player.article(1).account("Dot", "Clem's bell") == dots
  expect player.scroll_to(dots) == "  Clem's bell       {dots}  ┃"
}

test "the longest account fits on one line, between the longest title and the scroll bar" {
  longest = Story.all.max_by(story => story.title.size) else panic("there are stories")
  teller = people.everyone.max_by(person => person.label().size) else panic("there are people")
  spots = Place.all.flat_map(place => place.spots())
  spot = spots.max_by(each => each.whereabouts().size) else panic("there are places")

  var talk = Hearsay.new()
  talk.record(fixtures.event(:swan, :sight, people.everyone))
  talk.record(fixtures.event(longest, :sight, [teller]))
  telling = fixtures.event(longest, :told(teller), people.everyone.filter(one => one != teller))
  talk.record(hearsay.Event { ..telling, spot })
  talk.pass_night()
  var evening = Show.new(talk, Seating.new()), player = Player.new(1)
  evening.perform(Joke { setup: longest, punchline: :swan })
  player.state.screen = :review(evening)
  expect player.scroll_to("heard it")
    == "  Gus's tart thief  heard it at the post office (12:00pm yesterday) from Hattie┃"
}

test "the paper keeps its place while the help is open" {
  var player = partway_down_the_paper()
  page = player.press("")
  expect player.press("?").contains("Y O U   H A D")
  expect player.press(each("?", "\r", escape)) == page
}

test "the paper keeps its place while the terminal is too small" {
  var player = partway_down_the_paper()
  page = player.press("")
  player.session.resize((60, 20))
  expect player.press("").contains("at least 80 by 24")
  player.session.resize((80, 24))
  expect player.press("") == page
}

test "either paper reads the same, however often it's covered, and from any line" {
  seed = u64(each(0..4))
  var player = Player.new(seed), rng = random.new(seed)
  size = each((80, 24), (110, 31))
  player.session.resize(size)
  for night in 1..=2 {
    player.collect(5 * night, asks_around: true)
    player.write_any_act(edit rng)
    _ = player.press("s")
    expect player.finish_show().lines()[5].starts_with("1. ")

    // The twin scrolls in the same way, and is never interrupted.
    var twin = Player { state: player.state, session: ui.Session.new(size) }
    _ = twin.press("")
    for _ in 0..30 {
      key = scrolling_keys[rng.below(scrolling_keys.size)]
      page = player.press(key)
      expect page == twin.press(key)
      player.interrupt(edit rng, size)
      expect player.press("") == page
    }

    _ = player.press("{end}sy")
  }
}

test "keys that arrive all at once don't scroll the paper behind the help" {
  var player = partway_down_the_paper()
  page = player.press("")
  expect player.press("?{scrolling_keys[each(0..scrolling_keys.size)]}?") == page
}

test "the second paper opens at its top, wherever the first was left" {
  var player = partway_down_the_paper()
  _ = player.press("sy")
  player.wait_at("4", 15 * 60 + 43)
  _ = player.press("{go_backstage}{write_joke(1, player.row_of(:barrel))}")
  expect player.perform()
    .lines()[5]
    .starts_with("1. Clem's bell + Bert's barrel (20 points) (callback)")
}

test "a new paper opens at its top, even if every key since the last one arrives at once" {
  var player = after_the_bell()
  player.wait_at("6", 14 * 60 + 14)
  _ = player.press("{go_backstage}{write_joke(0, 1)}")
  expect player.perform() != player.press(page_down)
  page = player.press("sy{go_backstage}{write_joke(1, 2)}sy   ")
  expect page.lines()[5].starts_with("1. Clem's bell + Ezra's scream")
}
