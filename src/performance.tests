import ./fixtures { event, persons }
import ./hall { Seating }
import ./hearsay { Hearsay }

test "first laughs come before late ones, and each joke is performed once" {
  var talk = Hearsay.new()
  talk.record(event(:swan, :sight, persons([:agnes, :bert])))
  talk.record(event(:wig, :sight, persons([:agnes])))
  jokes: List<Joke> = [
    Joke { setup: :swan, punchline: :wig },
    Joke { setup: :pig, punchline: :tuba },
  ]
  var live = start(Show.new(talk, Seating.new()), jokes) else panic("there are jokes")
  expect live.visible_reaction(:agnes) is none
  expect live.advance() and live.visible_reaction(:agnes) == :laughs_first
  expect live.visible_reaction(:bert) == :puzzled
  expect live.advance() and live.visible_reaction(:bert) == :laughs_late

  // Nobody gets the second joke, so it has no beat for whispers.
  expect live.advance() and live.advance() and not live.advance()
  expect live.evening.receptions.map(reception => reception.joke) == jokes
}
