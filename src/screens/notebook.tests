import random
import /src/fixtures
import /src/playing {
  Player, cell_under, down, draft_joke, escape, go_backstage, joke_lines, jokes_on, select,
  words_on, write_joke,
}
import /src/scenes {
  after_the_bell, after_the_short_day, listed_title, short_day_notes, with_all_24_stories,
}

fn has_row(notes: Str, title: Str, counts: Str) -> Bool {
  notes.lines().any(line => line.contains(title) and line.contains(counts))
}

// Returns what the notebook should show for this story, in the order of `Resident.all`.
fn Player.expected_counts(self, story: Story) -> List<Text> {
  talk = @state.today.talk
  fixtures.persons(Resident.all).map(person => {
    if talk.knows(person, story) { "{talk.hearings(person, story)}" } else { "·" }
  })
}

// Drops some of a full act, and writes one more joke.
fn Player.expect_exact_forecast(edit self, edit rng: random.Rng) {
  at = rng.below(5)
  for size in reverse at..5 { _ = @press("{1 + rng.below(size + 1)}") }
  var notes = ""
  while @state.act.jokes.size == at {
    notes = @press(@draft_any(edit rng))
    _ = @press("\r")
  }

  _ = @press("sy")
  while @state.screen is :stage(live) and live.at < at { _ = @press(" ") }
  :stage(before) = copy @state.screen else panic("the joke is about to be told")
  _ = @press(" ")
  :stage(after) = @state.screen else panic("the joke has just been told")

  foretold = words_on(notes, 2, 12, ["laughs", "groans", "half", "blank"])
  for resident in Resident.all {
    knew_half =
      before.joke().halves().any(half => before.evening.talk.knows(:resident(resident), half))
    seat = after.evening.seating.seat_of(resident)
    expect foretold[seat.row * 4 + seat.column] == match after.evening.receptions[at].of(resident) {
      :laughs_first => "laughs"
      :groans(_, _) => "groans"
      :laughs_late | :puzzled => if knew_half { "half" } else { "blank" }
    }
  }
}

test "the notebook shows each resident's count of hearings" {
  var player = Player.new(1)
  player.collect(1)
  screen = player.press("t\rt\rn")
  for story in player.state.stories() {
    expect has_row(screen, story.title, player.expected_counts(story).join(" "))
  }
}

test "the seating plan has each resident's count for the selected story" {
  var player = Player.new(1)
  player.collect(4)
  row = each(0..4)
  notes = player.press("{go_backstage}{select(row)}").lines()
  expected = player.expected_counts(player.state.stories()[row])
  for resident in Resident.all {
    seat = player.state.seating.seat_of(resident)
    counts = notes[4 + seat.row * 3].words().list()
    expect counts.last_items(4)[seat.column] == expected[Int(resident)]
  }
}

test "a count of ten or more is shown in full on the seating plan" {
  var player = Player.new(1)
  player.collect(1)
  story = player.state.stories()[0]
  while player.state.today.talk.hearings(:resident(:bert), story) < 10 {
    _ = player.play("0")
    _ = player.press(if player.state.today.company().has(:bert) { "t\r" } else { " " })
  }

  count = player.state.today.talk.hearings(:resident(:bert), story)
  rows = player.press("n").lines()[2..12].join("\n")
  expect rows.contains("+ ") and rows.words().has("{count}")
}

test "the village wakes with the counts that the show left" {
  var player = after_the_short_day()
  notes = player.press("n")
  expect has_row(notes, "*Gus's handcuffs", "2 2 3 2 1 2 2 3 2 2 1 ·")
  expect has_row(notes, "*Clem's bell", "1 · 1 2 · 1 1 1 1 1 1 ·")
}

test "each of 24 stories can be read in the notebook, with the headings and the act in view" {
  var player = with_all_24_stories()
  _ = player.press("n")
  for setup in 1..=5 { _ = player.press(write_joke(setup, 23)) }
  act_lines = jokes_on(player.press(select(0)))
  expect act_lines.size == 5

  for story in player.state.stories() {
    notes = player.press("")
    counts = player.expected_counts(story)
    row = player.chosen_row(listed_title(story))
    expect cell_under(notes.lines()[1], "A B C D E F G H I J K L", row, 23) == counts.join(" ")
    expect notes.contains(stories.what_happened(story)) and notes.contains("* is yesterday's.")
    expect jokes_on(notes) == act_lines
    _ = player.press(down)
  }
}

test "two picks make a joke, and its number drops it" {
  var player = Player.new(1)
  player.collect(2)
  known = player.state.stories()
  title = "1. {known[0].title} + {known[1].title}"
  expect player.press("n\r\r").contains("two different stories")
  expect player.press("\r{down}\r").contains(title)
  expect not player.press("1").contains(title)
  expect player.press(escape).contains("Within earshot")
}

test "a number drops that joke, and no other" {
  var player = Player.new(1)
  player.collect(4)
  _ = player.press("n")
  for (setup, punchline) in [(0, 1), (2, 1), (3, 0), (2, 3), (1, 3)] {
    _ = player.press(write_joke(setup, punchline))
  }

  at = each(0..5)
  written = copy player.state.act.jokes
  _ = player.press("{at + 1}")
  expect player.state.act.jokes == written.filter(joke => joke != written[at])
}

test "Esc abandons a half-written joke, and changes nothing else" {
  var player = Player.new(1)
  player.collect(2)
  notes = player.press("n")
  expect player.press("\r") != notes and player.press(escape) == notes
}

test "n abandons a half-written joke, and only another n closes the notebook" {
  var player = after_the_bell()
  outside = player.press("")
  notes = player.press("n")
  expect player.press("\r").contains("1. Gus's handcuffs + …")
  expect player.press("n") == notes
  expect player.press("n") == outside
}

test "last night's joke is refused in either order" {
  var player = after_the_short_day()
  setup = each(0, 1)
  notes = player.press("n{write_joke(setup, 1 - setup)}")
  expect notes.contains("They heard that one last night.") and notes.contains("0 of 5 jokes")
}

test "a joke that was dropped before the show wasn't performed" {
  var player = short_day_notes()
  _ = player.press("1")
  expect player.perform().contains("The comic told no jokes.")
  notes = player.press("syn")
  expect has_row(notes, "Gus's handcuffs", "1 1 2 1 · 1 1 2 1 1 0 ·")
  expect has_row(notes, "Clem's bell", "· · 0 1 · · · · · 0 · ·")
  expect player.press(write_joke(0, 1)).contains("1. Gus's handcuffs + Clem's bell\n")
}

test "half of last night's joke can open the show, to groans from those who are sick of it" {
  var player = after_the_short_day()
  player.collect(3)
  expect player.press("{go_backstage}{write_joke(0, 2)}").contains("1 of 5 jokes")
  _ = player.perform()
  for resident in [Resident.clem, Resident.hattie] {
    expect player.evening().receptions[0].of(resident) is :groans(:handcuffs, _)
  }
}

test "the act and the paper mark the callbacks, and no other jokes" {
  var player = after_the_short_day()
  player.collect(4)

  // The third is one of yesterday's mishaps, which the comic only overheard today.
  expect player.state.stories().map(story => player.state.today.talk.happened_yesterday(story))
    == [true, true, true, false]
  _ = player.press(go_backstage)
  for (setup, punchline) in [(0, 3), (1, 2), (3, 2)] {
    _ = player.press(write_joke(setup, punchline))
  }

  notes = player.press("")
  player.session.resize((80, 500))
  for screen in [notes, player.perform()] {
    expect joke_lines(screen).map(line => line.contains("(callback)")) == [true, false, true]
  }
}

test "the notebook foretells who has half of a joke" {
  var player = Player.new(1)
  player.collect(4)
  notes = player.press("n\r{down}")
  halves = player.state.stories()[..2]
  for resident in Resident.all {
    known = halves.count(half => player.state.today.talk.knows(:resident(resident), half))
    seat = player.state.seating.seat_of(resident)
    outlooks: List<Text> = ["blank", "half", "laughs"]
    expect words_on(notes, 2, 12, outlooks)[seat.row * 4 + seat.column] == outlooks[known]
  }
}

test "the notebook foretells the groans at a story that earlier jokes wear out" {
  var player = Player.new(2)
  player.collect(5)
  _ = player.press("t\r{go_backstage}")
  for punchline in 1..=3 { _ = player.press(write_joke(0, punchline)) }
  foretold = words_on(player.press(draft_joke(0, 4)), 2, 12, ["laughs", "groans"])

  _ = player.press("\r")
  _ = player.perform()
  reactions = player.evening().receptions[3].reactions
  laughs = reactions.count(reaction => reaction is :laughs_first)
  groans = reactions.count(reaction => reaction is :groans(_, _))
  expect groans > laughs
  expect (foretold.count(word => word == "laughs"), foretold.count(word => word == "groans"))
    == (laughs, groans)
}

test "wherever a joke comes in the act, it lands as the notebook foretold" (
  number: u64,
  whims: u64,
) {
  set_time_limit(120s)
  var player = Player.new(number), rng = random.new(whims)
  player.collect(5, asks_around: true)
  player.write_any_act(edit rng)
  player.expect_exact_forecast(edit rng)
}

test "the forecast is exact on the second night too" (number: u64, whims: u64) {
  set_time_limit(120s)
  var player = Player.new(number), rng = random.new(whims)
  player.collect(5, asks_around: true)
  player.write_any_act(edit rng)
  _ = player.press("s")
  _ = player.finish_show()
  _ = player.press("sy")
  while not player.state.today.is_over() { player.chase_news() }
  expect player.state.is_second_day()
  player.write_any_act(edit rng)
  player.expect_exact_forecast(edit rng)
}
