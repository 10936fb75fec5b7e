import /src/clock
import /src/playing { Player, escape, go_backstage }
import /src/scenes { after_the_handcuffs, after_the_short_day, short_day_notes }
import /src/village

// Waits out the day, and returns its mishaps.
fn Player.mishaps(edit self) -> List<(Text, clock.Minute)> {
  _ = @press(go_backstage)
  talk = @state.today.talk
  sights = talk.events[talk.dawn..].filter(event => event.source is :sight)
  sights.map(event => ("{event.story.title}", event.time))
}

test "quitting asks first" {
  var player = Player.new(1)
  expect player.press("q").contains("Leave the village?")
  _ = player.press("n")
  expect not player.session.has_quit() and player.state.screen is :village
  _ = player.press("qy")
  expect player.session.has_quit()
}

test "saying no to going backstage leaves the comic in the village" {
  var player = after_the_handcuffs()
  before = player.press("")
  expect before.contains("Gus constable") and before.contains("Kit paper boy")
  expect player.press("nsnn") == before
  expect player.play("1t\r").contains("9:54am You tell Agnes and Bert about Gus's handcuffs.")
}

test "the first paper offers to stay, and the second day starts where the first did" {
  var player = short_day_notes(), newcomer = Player.new(7)
  page = player.perform()
  expect page.lines()[23].contains("s stay another day") and page.lines()[23].ends_with("q quit")
  expect player.press("s").contains("Stay for a second day?")
  expect player.press("n") == page

  morning = player.press("sy")
  expect morning.lines()[0].contains("Much Muttering, 9:00am, second day")
  expect morning.lines()[0].contains(" 2 stories · 0 of 5 jokes")
  expect player.diary_lines().is_empty()
  expect morning.contains("Held over!") and not morning.contains("off the bus")

  // Nobody is shown as still talking from yesterday.
  (today, yesterday) = (morning.lines(), newcomer.press("").lines())
  for row in 1..=village.height {
    expect today[row].char_list().first_items(54) == yesterday[row].char_list().first_items(54)
  }
}

test "the second day has the other mishaps, at times and in seats that play can't change" {
  var busy = after_the_short_day(), idle = Player.new(7)
  _ = idle.press("{go_backstage}sysy")
  troubles = busy.mishaps()
  expect troubles.map(trouble => trouble.0).sorted().join(", ")
    == "Agnes's cake, Bert's barrel, Clem's sermon, Dot's teeth, Ezra's pocket, Flo's pumpkin, "
      + "Gus's tart thief, Hattie's lesson, Ivor's wig, June's nap, Kit's bicycle, Len's big catch"
  expect idle.mishaps() == troubles
  expect idle.state.seating == busy.state.seating and busy.state.seating != Game.new(7).seating
}

test "another day can follow the review" {
  var player = Player.new(1)
  expect player.press("nsysypy").contains("9:00am") and player.state.number == 2
}

test "the number after the largest is 0" {
  var player = Player.new(u64.max_value())
  expect player.press("{go_backstage}sy").lines()[0].ends_with("day 18446744073709551615")
  expect player.press("py{go_backstage}sy").lines()[0].ends_with("day 0")
}

test "there's no third night, and the next number is a fresh village" {
  var player = after_the_short_day(), newcomer = Player.new(8)
  expect player.press(go_backstage).contains("7:00pm, second day")
  expect player.state.stories() == [:handcuffs, :bell_rope]
  expect player.press(escape).contains("You are backstage. Enter opens the notebook.")
  expect player.press("\r").contains("Your act")

  page = player.perform()
  expect not page.contains("s stay") and player.press("s") == page
  expect player.press("py") == newcomer.press("")
  expect player.press(go_backstage) == newcomer.press(go_backstage)
  expect player.state.today.talk == newcomer.state.today.talk
  expect player.perform() == newcomer.perform()
}
