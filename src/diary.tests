import ./fixtures { event, persons }

test "the diary gives away nothing that the comic didn't see or hear" {
  var talk = Hearsay.new()
  talk.record(event(:sermon, :sight, persons([:clem, :dot])))
  talk.record(event(:sermon, :told(:resident(:dot)), persons([:gus])))
  talk.record(event(:sermon, :told(:resident(:gus)), persons([:flo, :kit]) + [Person.comic]))
  talk.record(event(:sermon, :told(:resident(:dot)), [:comic]))
  expect entries(talk).map(entry => entry.text) == [
    "A commotion at the pond. Someone must have seen it.",
    "Gus tells Flo, Kit and you: A goat ate Clem's sermon while he was blessing it.",
    "Dot tells you about Clem's sermon.",
  ]
}

test "the diary warns of a third hearing" {
  var talk = Hearsay.new()
  talk.record(event(:sermon, :sight, [:comic]))
  for _ in 0..3 { talk.record(event(:sermon, :told(:comic), persons([:gus]))) }
  expect entries(talk).map(entry => entry.text) == [
    "You were there! A goat ate Clem's sermon while he was blessing it.",
    "You tell Gus about Clem's sermon.",
    "You tell Gus about Clem's sermon.",
    "You tell Gus about Clem's sermon. Gus can't stand it any more.",
  ]
}

test "the second day's diary starts empty, but allows for what was heard yesterday" {
  var talk = Hearsay.new()
  talk.record(event(:sermon, :sight, [:comic]))
  for _ in 0..2 { talk.record(event(:sermon, :told(:comic), persons([:gus]))) }
  talk.pass_night()
  expect entries(talk).is_empty()
  talk.record(event(:sermon, :told(:resident(:gus)), [:comic]))
  talk.record(event(:sermon, :told(:comic), persons([:gus])))
  expect entries(talk).map(entry => entry.text) == [
    "Gus tells you about Clem's sermon.",
    "You tell Gus about Clem's sermon. Gus can't stand it any more.",
  ]
}
