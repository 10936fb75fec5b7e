import random
import /src/playing { Player, page_up, up, wheel_up }
import /src/scenes { after_the_bell, visitor }

// Returns the lines between the rule under the map and the list of keys.
fn diary_on(screen: Str) -> List<Text> {
  screen.lines()[village.height + 2..23].map(line => "{line.trim_suffix("┃").trim()}")
}

// It's 3:02pm on day 7, and the diary no longer fits on the screen.
fn with_a_long_diary() -> Player {
  var player = after_the_bell()
  player.wait_at("2", 15 * 60 + 2)
  player
}

// Sends the event, if any, and leaves time for one pace of a walk. Returns the text on the screen.
fn Player.step(edit self, event: tui.Event?) -> Text {
  if event is some(input) { @session.send_event(input) }
  @session.advance(50ms)
  @press("")
}

test "the three soonest mishaps are listed, with their keys and their times" (
  number: u64,
  time: clock.Minute,
) {
  var player = Player.new(number)
  player.state.today.wait(time - clock.morning)
  screen = player.press("")
  listed = screen.lines().filter(line => line.ends_with(" min"))
  player.state.today.wait(30)
  coming =
    player.state.today.talk.events.filter(event => event.source is :sight and event.time > time)
  expect listed.size == min(coming.size, 3)
  for at, line in listed {
    place = coming[at].story.place
    expect line.ends_with("{map.key(place)} {place.label} in {coming[at].time - time} min")
  }
}

test "an arrow or a letter takes a pace, and Space waits" {
  var player = Player.new(1)
  expect player.press("{up}h").contains("9:02am")
  expect player.press(" ").contains("9:07am")
}

test "a number walks to a place, and another key interrupts the walk" {
  var player = Player.new(1)
  _ = player.press("1x")
  expect player.state.destination is none
  _ = player.press("1")
  player.finish_walk()
  expect player.press("").contains("Agnes baker")
}

test "a refusal is shown until the next key" {
  var player = Player.new(1)
  expect player.press("a").contains("Nobody here knows anything")
  expect player.press("ja").contains("nobody within earshot")
  expect player.press("t").contains("You need a story")
  expect player.press("x").contains("a ask")
}

test "asking gets one answer, and takes ten minutes" {
  var player = Player.new(7)
  expect player.play("1       6").contains("has news")
  (events, time) = (player.state.today.talk.events.size, player.state.today.now)
  expect player.press("a").contains(" 1 story") and player.state.today.now == time + 10
  expect player.state.today.talk.events[events..].count(event => event.time == time) == 1
}

test "an answer carries from whoever gives it, so someone within earshot can miss it" {
  var player = Player.new(7)
  player.wait_at("6", 12 * 60 + 42)
  expect player.state.today.company() == [:flo, :ivor]
  expect player.press("a").contains("12:42pm Flo tells you: Ezra")
  expect player.state.stories().has(:duckling)
  expect not player.state.today.talk.knows(:resident(:ivor), :duckling)
}

test "a question that starts before seven gets its answer in full" {
  var player = after_the_bell()
  player.wait_at("", 18 * 60 + 57)
  expect player.press("").contains(" 3 stories")
  screen = player.press("a")
  expect screen.contains("Muttering, 7:00pm") and screen.contains(" 4 stories")
  expect diary_on(screen)
    .join(" ")
    .ends_with(
      "6:57pm Clem tells Dot, Hattie and you: Ivor went to cut a ribbon, and cut his own suspenders. "
        + "Down it all came."
    )
}

test "a diary that was scrolled back shows what a walk and a question bring" {
  var player = with_a_long_diary()
  back = each(page_up, wheel_up)
  expect player.press("") != player.press(back)
  arrival = player.play("7")
  expect arrival.contains("Muttering, 3:20pm")
  expect arrival.contains("3:18pm Flo tells Ezra, Gus, June and you")

  expect player.press(back) != arrival
  answer = player.press("a")
  expect answer.contains("Muttering, 3:30pm")
  expect answer.contains("3:20pm Flo tells June and you: Flo's pig ran between her legs")
}

test "a refusal leaves the diary where it is, and waiting brings it back" {
  var player = with_a_long_diary()
  morning = diary_on(player.press(page_up))
  expect morning[0].starts_with("9:32am")
  refusal = player.press("a")
  expect refusal.contains("nobody within earshot") and diary_on(refusal) == morning

  later = player.press(" ")
  expect later.contains("Muttering, 3:07pm")
  expect diary_on(later).last() == "1:33pm A commotion at the hall. Someone must have seen it."
}

test "whatever moves the clock shows the diary's newest line, and nothing else moves the diary" {
  // The twin makes the same moves, but never scrolls.
  seed = u64(each(0..8))
  var player = visitor(seed, :green, 15 * 60), twin = visitor(seed, :green, 15 * 60)
  var rng = random.new(seed), returns = 0
  expect player.press("") == twin.press("")
  while not player.state.today.is_over() {
    (time, is_telling) = (player.state.today.now, player.state.screen is :telling)
    is_walking = player.state.destination is not none

    // A key would interrupt a walk, and the telling dialog would take either for itself.
    back = if is_walking or rng.chance(0.5) { wheel_up } else { page_up }
    before = player.press(if is_telling { "" } else { back })
    was_scrolled = diary_on(before) != diary_on(twin.press(""))

    // Any key will do that stays in the village. A walk goes on by itself.
    moves = twin.session.active_events().filter(event => {
      event is :key(key, _) and key is not :page_up | :page_down | :char('n' | '?' | 'q')
    })

    chosen = if is_walking { none } else { moves.get(rng.below(moves.size)) }
    (after, unscrolled) = (player.step(chosen), twin.step(chosen))
    if player.state.today.now > time {
      newest = player.diary_lines().last() else panic("there have been mishaps")
      expect diary_on(after).join(" ").ends_with(newest) and after == unscrolled
      if was_scrolled { returns += 1 }
    } else if not is_telling and player.state.screen is :village {
      expect diary_on(after) == diary_on(before)
    }
  }

  expect returns > 10
}
