import random
import extra/tui { Frame }
import ./diary
import ./people { Resident }
import ./playing { Player, down, escape, go_backstage, lit, up, write_joke }
import ./scenes {
  after_the_handcuffs, after_the_short_day, short_day_notes, visitor, with_all_24_stories,
}
import ./village { Place }

test "quitting asks first" {
  var player = Player.new(1)
  expect player.press("q").contains("Leave the village?")
  _ = player.press("n")
  expect not player.session.has_quit() and player.state.screen is :village
  _ = player.press("qy")
  expect player.session.has_quit()
}

test "at seven, the comic is called backstage" {
  var player = Player.new(1)
  player.state.today.wait(595)
  expect player.press("  1j").contains("Seven o'clock")
  expect player.press("\r").contains("Your act")
}

test "closing the notebook backstage says so, and Enter opens it again" {
  var player = Player.new(1)
  if each(true, false) {
    _ = player.press(go_backstage)
  } else {
    player.state.today.wait(600)
    expect player.press("").contains("Everyone is heading for the hall.")
    _ = player.press("\r")
  }

  notes = player.press("")
  closed = player.press(each(escape, "n"))
  expect closed.contains("You are backstage. Enter opens the notebook.")
  expect closed.contains("Enter open the notebook") and not closed.contains("go backstage")
  expect player.press("q").contains("Leave the village?")
  expect player.press("n\r") == notes
}

// Makes the screen so tall that a dialog can't hide anyone on the map, and returns its text.
fn Player.uncover_map(edit self) -> Text {
  @session.resize((80, 48))
  @press("")
}

fn shows_no_comic(screen: Str) -> Bool { screen.contains("Nobody.") and not screen.contains("@") }

fn has_lit_area(frame: Frame) -> Bool {
  frame.runs().any(row => row.any(run => run.style.background == lit))
}

test "a comic who goes backstage from the pub misses what happens there" {
  var player = Player.new(42)
  expect player.play("0").contains("9:12am")
  screen = player.press(go_backstage)
  expect player.state.stories() == []
  expect screen.contains("Muttering, 7:00pm") and screen.contains(" 0 stories")
  lines = player.diary_lines()
  expect lines.size == 12 and lines.all(line => line.contains("A commotion"))
  expect lines.has("12:44pm A commotion at the pub. Someone must have seen it.")
  _ = player.press(escape)
  expect shows_no_comic(player.uncover_map())
}

test "backstage is out of sight and earshot of the hall" {
  var player = Player.new(7)
  expect player.play("9").contains("9:02am")
  _ = player.press(go_backstage)
  expect player.state.stories() == []
  expect player.diary_lines().has("1:33pm A commotion at the hall. Someone must have seen it.")
}

test "the comic has just the story that they took backstage" {
  var player = after_the_handcuffs()
  _ = player.press(go_backstage)
  expect player.state.stories() == [:handcuffs]
  lines = player.diary_lines()
  expect lines.size == 12 and lines[0].contains("You were there! Gus")
  expect lines[1..].all(line => line.contains("A commotion"))
}

test "the notebook is the same whether the comic left from the hall's doorway or the green" {
  var from_hall = after_the_handcuffs(), from_green = after_the_handcuffs()
  expect from_hall.press("jjj").contains("9:40am") and from_green.press("hlh").contains("9:40am")
  expect from_hall.press(go_backstage) == from_green.press(go_backstage)
}

test "saying no to going backstage leaves the comic in the village" {
  var player = after_the_handcuffs()
  before = player.press("")
  expect before.contains("Gus constable") and before.contains("Kit paper boy")
  expect player.press("nsnn") == before
  expect player.play("1t\r").contains("9:54am You tell Agnes and Bert about Gus's handcuffs.")
}

test "waiting with Space is waiting in the village" {
  var player = Player.new(42)
  _ = player.play("0")
  while not player.state.today.is_over() { _ = player.press(" ") }
  expect player.diary_lines().any(line => line.starts_with("12:44pm You were there! Len showed"))
  screen = player.uncover_map()
  expect screen.contains(" 3 stories") and screen.contains("@") and has_lit_area(player.render())
}

test "a comic who is called backstage at seven leaves the village, even in mid-story" {
  var player = after_the_handcuffs()
  player.state.today.wait(clock.showtime - 1 - player.state.today.now)
  expect player.press("t\r").contains("6:59pm You tell")
  _ = player.press("\r{escape}")
  expect shows_no_comic(player.uncover_map())
}

test "whenever and wherever the comic leaves, the village carries on without them" (
  number: u64,
  place: Place,
  time: clock.Minute,
) {
  var player = visitor(number, place, time)
  known = player.state.stories()
  before = player.state.today.talk.events.size
  _ = player.press(if time == clock.showtime { "\r" } else { go_backstage })
  expect player.state.today.is_over() and player.state.stories() == known

  // Nothing involves the comic, and nobody tells a story to an empty room.
  events = player.state.today.talk.events
  for event in events[before..] {
    expect not event.involves(:comic) and event.audience.size > 0
  }

  // The routines and mishaps are those of a day when the comic stays, and each mishap is missed.
  stayed = visitor(number, place, clock.showtime).state.today
  expect Resident.all.all(one => player.state.today.spot_of(one) == stayed.spot_of(one))
  missed = stayed.talk.events[before..].filter(event => event.source is :sight).map(event => {
    (event.time, "A commotion {event.spot.whereabouts()}. Someone must have seen it.")
  })

  entries = diary.entries(player.state.today.talk).filter(entry => entry.time > time)
  expect entries.map(entry => (entry.time, entry.text)) == missed

  _ = player.press(escape)
  expect shows_no_comic(player.uncover_map()) and not has_lit_area(player.render())
}

test "another day can follow the review" {
  var player = Player.new(1)
  expect player.press("nsysypy").contains("9:00am") and player.state.number == 2
}

test "the game waits while the terminal is too small" {
  var player = Player.new(1)
  player.session.resize(each((79, 24), (80, 23)))
  expect player.press(" ").contains("at least 80 by 24")
  player.session.resize((80, 24))
  expect player.press("").contains("9:00am")
}

test "random keys lead through a whole day to a review" {
  seed = u64(each(0..4))
  var player = Player.new(seed), rng = random.new(seed)
  moves = "{up},{down},{escape},\r, ,a,t,n,?,h,1,3,5,6,0".split(',').list()
  player.collect(3)
  for turn in 0..5000 {
    if player.state.screen is :review(_) { break }
    key: Text = if turn > 300 and rng.chance(0.2) { "sy" } else { moves[rng.below(moves.size)] }
    _ = player.press(key)
    player.finish_walk()
  }

  expect player.state.screen is :review(_)
}

test "bursts of keys, clicks and resizes don't panic, and lead to the show only from backstage" {
  set_time_limit(120s)
  seed = u64(each(0..4))
  var player = Player.new(seed), rng = random.new(seed)
  player.collect(3)
  for _ in 0..1500 {
    if rng.chance(0.02) {
      player.session.resize((rng.below(200), rng.below(100)))
      _ = player.render()
      player.session.resize((80, 24))
    }

    if player.session.has_quit() { player.session = ui.Session.new((80, 24)) }
    _ = player.render()
    events = player.session.active_events()
    for _ in 0..=rng.below(3) { player.session.send_event(events[rng.below(events.size)]) }
    player.session.advance(50ms)
    _ = player.render()
    if player.state.screen is :stage(_) | :review(_) { expect player.state.today.comic is none }
  }
}

test "the first paper offers to stay, and the second day starts where the first did" {
  var player = short_day_notes(), newcomer = Player.new(7)
  page = player.perform()
  expect page.lines()[23].contains("s stay another day") and page.lines()[23].ends_with("q quit")
  expect player.press("s").contains("Stay for a second day?")
  expect player.press("n") == page

  morning = player.press("sy")
  expect morning.lines()[0].contains("Much Muttering, 9:00am, second day")
  expect morning.lines()[0].contains(" 2 stories · 0 of 5 jokes")
  expect player.diary_lines().is_empty()
  expect morning.contains("Held over!") and not morning.contains("off the bus")

  // Nobody is shown as still talking from yesterday.
  (today, yesterday) = (morning.lines(), newcomer.press("").lines())
  for row in 1..=village.height {
    expect today[row].char_list().first_items(54) == yesterday[row].char_list().first_items(54)
  }
}

// Waits out the day, and returns its mishaps.
fn Player.mishaps(edit self) -> List<(Text, clock.Minute)> {
  _ = @press(go_backstage)
  talk = @state.today.talk
  sights = talk.events[talk.dawn..].filter(event => event.source is :sight)
  sights.map(event => ("{event.story.title}", event.time))
}

test "the second day has the other mishaps, at times and in seats that play can't change" {
  var busy = after_the_short_day(), idle = Player.new(7)
  _ = idle.press("{go_backstage}sysy")
  troubles = busy.mishaps()
  expect troubles.map(trouble => trouble.0).sorted().join(", ")
    == "Agnes's cake, Bert's barrel, Clem's sermon, Dot's teeth, Ezra's pocket, Flo's pumpkin, "
      + "Gus's tart thief, Hattie's lesson, Ivor's wig, June's nap, Kit's bicycle, Len's big catch"
  expect idle.mishaps() == troubles
  expect idle.state.seating == busy.state.seating and busy.state.seating != Game.new(7).seating
}

test "there's no third night, and the next number is a fresh village" {
  var player = after_the_short_day(), newcomer = Player.new(8)
  expect player.press(go_backstage).contains("7:00pm, second day")
  expect player.state.stories() == [:handcuffs, :bell_rope]
  expect player.press(escape).contains("You are backstage. Enter opens the notebook.")
  expect player.press("\r").contains("Your act")

  page = player.perform()
  expect not page.contains("s stay") and player.press("s") == page
  expect player.press("py") == newcomer.press("")
  expect player.press(go_backstage) == newcomer.press(go_backstage)
  expect player.state.today.talk == newcomer.state.today.talk
  expect player.perform() == newcomer.perform()
}

test "the top line has room for the longest joke on the second night" {
  var player = with_all_24_stories()
  longest = player.state.stories()
    .sorted_by(story => story.title.size)
    .last_items(2)
    .map(story => player.row_of(story))
  top = player.press("{go_backstage}{write_joke(longest[0], longest[1])}sy").lines()[0]
  expect top.starts_with(" 7:00pm, second day ") and top.ends_with("thief · joke 1 of 1")
}
