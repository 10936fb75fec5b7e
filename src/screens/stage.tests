import /src/playing { Player, draft_joke, go_backstage, jokes_on, words_on, write_joke }
import /src/scenes { before_flos_laugh, short_day_notes }

test "a joke goes from the notebook to the stage, and then into the paper" {
  var player = Player.new(1)
  player.collect(2)
  known = player.state.stories()
  listener = player.state.today.company()[0]
  opening = player.press("t\rn{write_joke(0, 1)}sysy")
  expect opening.contains(patter.setup(known[0]).first_bytes(40)) and not opening.contains("HA HA")
  landing = player.press(" ")
  expect landing.contains(patter.punchline(known[1]).first_bytes(40)) and landing.contains("HA HA")
  expect player.press(" ").contains("psst")

  player.session.resize((80, 100))
  page = player.press(" ")
  expect page.contains("Bugle") and page.contains("{listener.label} laughed at once.")
  expect page.contains("saw it")
}

test "a full act is performed in the seats and the order that the notebook showed" {
  var player = Player.new(u64(each(1..4)))
  player.collect(4)
  _ = player.press("t\rt\rt\r{go_backstage}")
  notes = player.press(draft_joke(0, 1))
  _ = player.press("\r")
  for (setup, punchline) in [(2, 1), (3, 0), (2, 3), (1, 3)] {
    _ = player.press(write_joke(setup, punchline))
  }

  written = player.press("\r")
  expect written.contains("The act is full.")

  names = Resident.all.map(resident => "{resident.label}")
  seats = words_on(notes, 2, 12, names)
  expect seats.size == 12 and words_on(player.press("s"), 7, 19, names) == seats

  // The first joke lands just as the notebook foretold, seat by seat.
  foretold = words_on(notes, 2, 12, ["laughs", "groans", "half", "blank"]).map(word => {
    if word == "laughs" { "HA!" } else if word == "groans" { "again" } else { "?" }
  })

  heard = words_on(player.press(" "), 7, 19, ["HA!", "again", "?"])
  expect heard.size == 12 and heard.join(" ") == foretold.join(" ")

  player.session.resize((80, 500))
  page = player.finish_show()
  expect page.contains("Bugle") and jokes_on(page).size == 5 and jokes_on(page) == jokes_on(written)
}

test "the stage shows which way each whisper goes, and counts the reactions" {
  var player = before_flos_laugh(know_setup: [:bert, :gus], are_sick: [:dot, :kit, :len])
  expect not player.press(" ").contains("psst")
  screen = player.press(" ")
  arrows: List<Text> = ["↑psst", "←psst", "psst→", "↓psst"]
  expect words_on(screen, 7, 19, arrows) == arrows
  expect screen.contains("1 laughed at once, 2 after a whisper, and 3 groaned.")
  expect screen.contains("-2 points")
}

// Returns the lines between the rule under the seats and the list of keys.
fn commentary_on(screen: Str) -> List<Str> {
  screen.lines()[20..23].map(line => line.trim()).filter(line => not line.is_empty())
}

test "a joke's points wait for its whispers" {
  var player = short_day_notes()
  expect commentary_on(player.press("sy "))
    == ["A small outbreak of laughter. Heads lean together…"]
  expect commentary_on(player.press(" ")) == [
    "A small outbreak of laughter.",
    "3 laughed at once, 6 after a whisper, and 0 groaned.",
    "12 points",
  ]
}
