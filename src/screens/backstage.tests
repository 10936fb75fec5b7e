import extra/tui { Frame }
import /src/clock
import /src/diary
import /src/people { Resident }
import /src/playing { Player, escape, go_backstage, lit }
import /src/scenes { after_the_bell, after_the_handcuffs, visitor }
import /src/village { Place }

// Makes the screen so tall that a dialog can't hide anyone on the map, and returns its text.
fn Player.uncover_map(edit self) -> Text {
  @session.resize((80, 48))
  @press("")
}

fn shows_no_comic(screen: Str) -> Bool { screen.contains("Nobody.") and not screen.contains("@") }

fn has_lit_area(frame: Frame) -> Bool {
  frame.runs().any(row => row.any(run => run.style.background == lit))
}

test "at seven, the comic is called backstage" {
  var player = Player.new(1)
  player.state.today.wait(595)
  expect player.press("  1j").contains("Seven o'clock")
  expect player.press("\r").contains("Your act")
}

test "at seven, q asks whether to leave, and Esc brings the call back" {
  var player = after_the_bell()
  player.wait_at("", clock.showtime)
  call = player.press("")
  expect call.contains("Everyone is heading for the hall.")
  expect player.press("q").contains("Leave the village?")
  expect player.press(escape) == call and not player.session.has_quit()
  _ = player.press("qy")
  expect player.session.has_quit()
}

test "closing the notebook backstage says so, and Enter opens it again" {
  var player = Player.new(1)
  if each(true, false) {
    _ = player.press(go_backstage)
  } else {
    player.state.today.wait(600)
    expect player.press("").contains("Everyone is heading for the hall.")
    _ = player.press("\r")
  }

  notes = player.press("")
  closed = player.press(each(escape, "n"))
  expect closed.contains("You are backstage. Enter opens the notebook.")
  expect closed.contains("Enter open the notebook") and not closed.contains("go backstage")
  expect player.press("q").contains("Leave the village?")
  expect player.press("n\r") == notes
}

test "a comic who is called backstage at seven leaves the village, even in mid-story" {
  var player = after_the_handcuffs()
  player.state.today.wait(clock.showtime - 1 - player.state.today.now)
  expect player.press("t\r").contains("6:59pm You tell")
  _ = player.press("\r{escape}")
  expect shows_no_comic(player.uncover_map())
}

test "a comic who goes backstage from the pub misses what happens there" {
  var player = Player.new(42)
  expect player.play("0").contains("9:12am")
  screen = player.press(go_backstage)
  expect player.state.stories() == []
  expect screen.contains("Muttering, 7:00pm") and screen.contains(" 0 stories")
  lines = player.diary_lines()
  expect lines.size == 12 and lines.all(line => line.contains("A commotion"))
  expect lines.has("12:44pm A commotion at the pub. Someone must have seen it.")
  _ = player.press(escape)
  expect shows_no_comic(player.uncover_map())
}

test "backstage is out of sight and earshot of the hall" {
  var player = Player.new(7)
  expect player.play("9").contains("9:02am")
  _ = player.press(go_backstage)
  expect player.state.stories() == []
  expect player.diary_lines().has("1:33pm A commotion at the hall. Someone must have seen it.")
}

test "the comic has just the story that they took backstage" {
  var player = after_the_handcuffs()
  _ = player.press(go_backstage)
  expect player.state.stories() == [:handcuffs]
  lines = player.diary_lines()
  expect lines.size == 12 and lines[0].contains("You were there! Gus")
  expect lines[1..].all(line => line.contains("A commotion"))
}

test "the notebook is the same whether the comic left from the hall's doorway or the green" {
  var from_hall = after_the_handcuffs(), from_green = after_the_handcuffs()
  expect from_hall.press("jjj").contains("9:40am") and from_green.press("hlh").contains("9:40am")
  expect from_hall.press(go_backstage) == from_green.press(go_backstage)
}

test "waiting with Space is waiting in the village" {
  var player = Player.new(42)
  _ = player.play("0")
  while not player.state.today.is_over() { _ = player.press(" ") }
  expect player.diary_lines().any(line => line.starts_with("12:44pm You were there! Len showed"))
  screen = player.uncover_map()
  expect screen.contains(" 3 stories") and screen.contains("@") and has_lit_area(player.render())
}

test "whenever and wherever the comic leaves, the village carries on without them" (
  number: u64,
  place: Place,
  time: clock.Minute,
) {
  var player = visitor(number, place, time)
  known = player.state.stories()
  before = player.state.today.talk.events.size
  _ = player.press(if time == clock.showtime { "\r" } else { go_backstage })
  expect player.state.today.is_over() and player.state.stories() == known

  // Nothing involves the comic, and nobody tells a story to an empty room.
  events = player.state.today.talk.events
  for event in events[before..] {
    expect not event.involves(:comic) and event.audience.size > 0
  }

  // The routines and mishaps are those of a day when the comic stays, and each mishap is missed.
  stayed = visitor(number, place, clock.showtime).state.today
  expect Resident.all.all(one => player.state.today.spot_of(one) == stayed.spot_of(one))
  missed = stayed.talk.events[before..].filter(event => event.source is :sight).map(event => {
    (event.time, "A commotion {event.spot.whereabouts()}. Someone must have seen it.")
  })

  entries = diary.entries(player.state.today.talk).filter(entry => entry.time > time)
  expect entries.map(entry => (entry.time, entry.text)) == missed

  _ = player.press(escape)
  expect shows_no_comic(player.uncover_map()) and not has_lit_area(player.render())
}
