// The seats in these tests are:   Agnes  Bert  Clem  Dot
//                                 Ezra   Flo   Gus   Hattie
//                                 Ivor   June  Kit   Len
import ./fixtures { event, persons }

const swan_and_wig = Joke { setup: :swan, punchline: :wig }

fn seen_by(swan: [Resident], wig: [Resident]) -> Hearsay {
  var talk = Hearsay.new()
  talk.record(event(:swan, :sight, persons(swan) + [Person.comic]))
  talk.record(event(:wig, :sight, persons(wig) + [Person.comic]))
  talk
}

fn performed(take talk: Hearsay) -> Show {
  var evening = Show.new(talk, Seating.new())
  evening.perform(swan_and_wig)
  evening
}

fn Show.who(self, reaction: Reaction) -> List<Resident> {
  Resident.all.filter(resident => @receptions[@receptions.size - 1].of(resident) == reaction)
}

test "half a joke is no joke, even if a neighbor has the other half" {
  evening = performed(seen_by([:agnes], [:bert]))
  expect evening.who(:puzzled).size == 12 and evening.points() == 0
  expect not evening.talk.knows(:resident(:agnes), :wig)
}

test "a whisper goes one seat, and no further" {
  evening = performed(seen_by([:agnes], [:agnes, :bert, :clem, :flo]))
  expect evening.who(:laughs_first) == [:agnes] and evening.who(:laughs_late) == [:bert]
  expect evening.points() == 3
}

test "someone who knows neither half needs two laughing neighbors" {
  evening = performed(seen_by([:agnes, :clem], [:agnes, :clem]))
  expect evening.who(:laughs_late) == [:bert]
  expect evening.talk.stories_of(:resident(:dot)) == [:swan]
}

test "four laughing neighbors explain a half only once" {
  around: List<Resident> = [:bert, :ezra, :gus, :june]
  evening = performed(seen_by(around, around + [Resident.flo]))
  expect evening.talk.hearings(:resident(:flo), :swan) == 1
}

test "the third hearing turns a laugh into a groan, and a groaner explains nothing" {
  var talk = seen_by([:agnes], [:agnes, :bert])
  for _ in 0..2 { talk.record(event(:wig, :told(:comic), persons([:agnes]))) }
  expect performed(talk).who(:laughs_first) == [:agnes]
  talk.record(event(:wig, :told(:comic), persons([:agnes])))
  evening = performed(talk)
  expect evening.who(:groans(:wig, 3)) == [:agnes] and evening.points() == -2
  expect evening.receptions[0].whispers.is_empty()
}

test "you needn't get a joke to groan at it" {
  var talk = seen_by([], [])
  for _ in 0..4 { talk.record(event(:swan, :told(:comic), persons([:len]))) }
  expect performed(talk).who(:groans(:swan, 4)) == [:len]
}

test "a whisper sets up later jokes, until the story wears out" {
  var evening = performed(seen_by([:agnes], [:agnes, :bert]))
  for _ in 0..2 {
    evening.perform(swan_and_wig)
    expect evening.who(:laughs_first).has(:bert)
  }

  evening.perform(swan_and_wig)
  expect evening.who(:groans(:swan, 3)).has(:bert)
}

test "a shared theme earns a point more from each first laugh" {
  var talk = seen_by([:agnes, :bert], [])
  talk.record(event(:pig, :sight, persons([:agnes])))
  var evening = Show.new(talk, Seating.new())
  evening.perform(Joke { setup: :swan, punchline: :pig })
  expect evening.points() == 3 + 1
}

test "a whisper during a later joke doesn't rescue an earlier one" {
  var talk = seen_by([:agnes, :bert], [:bert])
  talk.record(event(:pig, :sight, persons([:agnes])))
  var evening = Show.new(talk, Seating.new())
  evening.perform(Joke { setup: :wig, punchline: :pig })
  evening.perform(swan_and_wig)
  expect evening.receptions[0].joke.is_clear_to(evening.talk, :resident(:agnes))
  expect evening.receptions.map(reception => reception.of(:agnes)) == [:puzzled, :laughs_late]
}

// It's the second night of day 7. The front row and Ezra know everything, and Len is sick of it
// all. Flo and Gus lack only the setup. The comic first heard of the tuba today.
fn second_night_points(setup: Story, punchline: Story) -> Int {
  front = persons([:agnes, :bert, :clem, :dot, :ezra])
  var talk = Hearsay.new()
  for story in [Story.bell_rope, Story.tuba] { talk.record(event(story, :sight, front)) }
  talk.pass_night()
  for story in [Story.organ, Story.wedding_cake, Story.teeth] {
    talk.record(event(story, :sight, front))
  }

  agnes = Person.resident(:agnes)
  talk.record(event(:tuba, :told(agnes), [:comic]))
  talk.record(event(punchline, :told(agnes), persons([:flo, :gus])))
  for _ in 0..3 { talk.record(event(setup, :told(agnes), persons([:len]))) }

  var evening = Show.new(talk, Seating.new())
  evening.perform(Joke { setup, punchline })
  expect evening.who(:laughs_first).size == 5 and evening.who(:laughs_late).size == 2
  expect evening.who(:groans(setup, 3)) == [:len]
  evening.points()
}

test second_night_points {
  :bell_rope, :organ        => 20
  :organ, :bell_rope        => 20
  :wedding_cake, :bell_rope => 15
  :wedding_cake, :teeth     => 15
  :bell_rope, :tuba         => 10
  :wedding_cake, :organ     => 10
}
