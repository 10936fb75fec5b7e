import ./act { Joke }
import ./fixtures { event, persons }
import ./hall { Seating }
import ./village { Spot }

test "the review traces both halves for each laugher, and counts a groaner's hearings" {
  var talk = Hearsay.new()
  talk.record(event(:swan, :sight, persons([:agnes, :bert])))
  talk.record(event(:wig, :sight, persons([:ivor])))
  talk.record(event(:wig, :told(:resident(:ivor)), [:comic]))
  talk.record(Event { ..event(:wig, :told(:comic), persons([:agnes])), time: 13 * 60 + 5 })
  for _ in 0..3 { talk.record(event(:wig, :told(:comic), persons([:dot]))) }
  var evening = Show.new(talk, Seating.new())
  evening.perform(Joke { setup: :swan, punchline: :wig })

  report = mentions(evening, 0)
  expect report[..4].map(each => each.summary) == [
    "Agnes laughed at once.",
    "Bert laughed once it was explained.",
    "Clem didn't get it.",
    "Dot groaned, having heard about Ivor's wig 3 times.",
  ]

  seen = "saw it at the pond (12:00pm)"
  told = "heard it at the pond (1:05pm) from you"
  expect report[0].origins.map(each => each.account) == [seen, told]
  expect report[1].origins.map(each => each.account) == [seen, "got it in a whisper from Agnes"]
  expect report[2].origins.is_empty() and report[3].origins.is_empty()
  expect go_betweens(evening, 0) == [
    GoBetween { person: :resident(:ivor), origins: [Origin { story: :wig, account: seen }] },
    GoBetween {
      person: :comic,
      origins: [Origin { story: :wig, account: "heard it at the pond (12:00pm) from Ivor" }],
    },
  ]
}

test "tellers who didn't laugh are go-betweens, for just the halves that they got to a laugher" {
  var talk = Hearsay.new()
  talk.record(event(:swan, :sight, persons([:kit, :len])))
  talk.record(event(:swan, :told(:resident(:len)), [:comic]))
  talk.record(event(:swan, :told(:comic), persons([:bert])))
  talk.record(event(:swan, :told(:resident(:bert)), persons([:agnes])))
  talk.record(event(:wig, :sight, persons([:len]) + [Person.comic]))
  talk.record(event(:wig, :told(:comic), persons([:dot])))
  talk.record(event(:wig, :told(:resident(:dot)), persons([:agnes, :bert])))

  // Kit tells Agnes only what she knows, and Len is sick of the wig.
  talk.record(event(:swan, :told(:resident(:kit)), persons([:agnes, :hattie])))
  for _ in 0..3 { talk.record(event(:wig, :told(:comic), persons([:len]))) }
  var evening = Show.new(talk, Seating.new())
  evening.perform(Joke { setup: :swan, punchline: :wig })

  listed = go_betweens(evening, 0)
  expect listed.map(each => each.summary())
    == ["Dot helped spread the word.", "Len helped spread the word.", "You helped spread the word."]
  expect listed.map(each => each.origins.map(half => half.story))
    == [[:wig], [:swan], [:swan, :wig]]
  expect listed[1].origins[0].account == "saw it at the pond (12:00pm)"
}

test "a joke that nobody laughs at has no go-betweens" {
  var talk = Hearsay.new()
  talk.record(event(:swan, :sight, [:comic]))
  talk.record(event(:swan, :told(:comic), persons([:agnes])))
  var evening = Show.new(talk, Seating.new())
  evening.perform(Joke { setup: :swan, punchline: :wig })
  expect go_betweens(evening, 0).is_empty()
}

test "the second paper gives each step its own day" {
  var talk = Hearsay.new()
  talk.record(event(:swan, :sight, persons([:agnes])))
  talk.record(event(:swan, :whispered(:resident(:agnes)), persons([:bert])))
  talk.pass_night()
  talk.record(event(:swan, :told(:resident(:bert)), persons([:clem])))
  talk.record(event(:swan, :whispered(:resident(:clem)), persons([:dot])))
  expect persons([:dot, :clem, :bert, :agnes]).map(one => origin(talk, one, :swan).account) == [
    "got it in a whisper from Clem",
    "heard it at the pond (12:00pm) from Bert",
    "got it in a whisper last night from Agnes",
    "saw it at the pond (12:00pm yesterday)",
  ]
}

test "a story that's told among the crops was heard at the farm" {
  var talk = Hearsay.new()
  talk.record(event(:pig, :sight, [:comic]))
  crops = Spot { x: 26, y: 6 }
  talk.record(Event { ..event(:pig, :told(:comic), persons([:june])), spot: crops })
  expect origin(talk, :resident(:june), :pig).account.starts_with("heard it at the farm")
}

expect [-120, 0, 1, 180].map(points => stars(points)) == [0, 0, 1, 5]

test stars {
  39  => 1
  40  => 2
  74  => 2
  75  => 3
  104 => 3
  105 => 4
  129 => 4
  130 => 5
}
