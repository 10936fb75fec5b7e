// Moments in a game that the tests of several screens start from.
import ./act { Joke }
import ./clock
import ./day
import ./fixtures
import ./hall { Seating }
import ./hearsay { Hearsay }
import ./people { Person, Resident }
import ./performance
import ./playing { Player, go_backstage, write_joke }
import ./show { Show }
import ./stories { Story }
import ./village { Place }

// It's 9:37am on day 7, and the comic is on the green, having seen Gus's handcuffs.
pub fn after_the_handcuffs() -> Player {
  var player = Player.new(7)
  expect player.play("   6    ").contains("9:37am")
  player
}

// It's 10:07am on day 7, and the comic has seen Gus's handcuffs and Clem's bell.
pub fn after_the_bell() -> Player {
  var player = Player.new(7)
  player.wait_at("6", 9 * 60 + 32)
  player.wait_at("2", 10 * 60 + 7)
  player
}

// The comic pairs those two stories backstage.
pub fn short_day_notes() -> Player {
  var player = after_the_bell()
  expect player.press("{go_backstage}{write_joke(0, 1)}")
    .contains("1. Gus's handcuffs + Clem's bell")
  player
}

// It's 9:00am, the morning after that joke was performed.
pub fn after_the_short_day() -> Player {
  var player = short_day_notes()
  expect player.perform().contains(" 12 points")
  _ = player.press("sy")
  player
}

// It's late on the second day, and the comic has company, and time to tell two stories.
pub fn with_all_24_stories() -> Player {
  var player = Player.new(7)
  while not player.state.today.is_over() { player.chase_news() }
  _ = player.press("\rsysy")
  while player.state.stories().size < 24 {
    expect not player.state.today.is_over()
    player.chase_news()
  }

  player
}

// Returns a story's title as both lists should show it on the second day of day 7.
pub fn listed_title(story: Story) -> Text {
  var first_day = day.Day.new(7)
  first_day.go_backstage()
  is_yesterdays = first_day.talk.events.any(event => event.story == story)
  "{if is_yesterdays { "*" } else { " " }}{story.title}"
}

// The comic walks to a place, and is there or on the way at this time.
pub fn visitor(number: u64, place: Place, time: clock.Minute) -> Player {
  var player = Player.new(number)
  player.state.destination = place
  while player.state.today.now < time {
    if player.state.destination is none {
      player.state.today.wait(1)
    } else {
      player.state.travel()
    }
  }

  player
}

// A joke is about to be told, and only Flo knows both halves. Bert is in front of her, Ezra and Gus
// are on either side, and June is behind.
pub fn before_flos_laugh(know_setup: [Resident], are_sick: [Resident]) -> Player {
  flo = Person.resident(:flo)
  var talk = Hearsay.new()
  talk.record(fixtures.event(:swan, :sight, [flo] + fixtures.persons(know_setup)))
  talk.record(fixtures.event(:wig, :sight, [flo]))
  for _ in 0..3 {
    talk.record(fixtures.event(:wig, :told(flo), fixtures.persons(are_sick)))
  }

  joke = Joke { setup: :swan, punchline: :wig }
  live = performance.start(Show.new(talk, Seating.new()), [joke]) else panic("there's a joke")
  var player = Player.new(1)
  player.state.screen = :stage(live)
  player
}
