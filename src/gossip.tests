import ./act { Joke }
import ./fixtures { event, persons }
import ./hall { Seating }
import ./show { Show }

// Agnes and Bert saw Agnes's mishap together, and then Bert had his own.
fn two_mishaps() -> Hearsay {
  var talk = Hearsay.new()
  talk.record(event(:wedding_cake, :sight, persons([:agnes, :bert])))
  talk.record(event(:swan, :sight, persons([:bert])))
  talk
}

test "residents don't bring up their own mishaps" {
  expect topics(two_mishaps(), :bert, persons([:clem])) == [:wedding_cake]
}

test "residents don't repeat a story to someone they've shared it with" {
  expect topics(two_mishaps(), :bert, persons([:agnes])) == []
}

test "residents do repeat a story that someone heard elsewhere" {
  var talk = two_mishaps()
  talk.record(event(:wedding_cake, :told(:resident(:agnes)), persons([:clem])))
  expect topics(talk, :bert, persons([:clem])) == [:wedding_cake]
}

test "when asked, residents tell on others before they own up" {
  var talk = two_mishaps()
  for story in [Story.wedding_cake, Story.swan] {
    expect answer(talk, :bert) == story
    talk.record(event(story, :told(:resident(:bert)), [:comic]))
  }

  expect answer(talk, :bert) is none
}

test "when asked, residents tell their latest news first" {
  var talk = two_mishaps()
  talk.record(event(:wig, :sight, persons([:bert])))
  expect answer(talk, :bert) == :wig
}

test "what was shared yesterday isn't volunteered today" {
  var talk = two_mishaps()
  talk.pass_night()
  expect topics(talk, :bert, persons([:agnes])) == []
  expect topics(talk, :bert, persons([:agnes, :clem])) == [:wedding_cake]
}

test "a joke is shared by those who knew its story, and a whisper by just those two" {
  // Agnes sits beside Bert, and nowhere near Len.
  var talk = Hearsay.new()
  for witness in [Resident.agnes, Resident.len] {
    talk.record(event(:wig, :sight, persons([witness])))
  }

  talk.record(event(:pig, :sight, persons([:agnes])))
  expect topics(talk, :len, persons([:agnes])) == [:wig]
  var evening = Show.new(talk, Seating.new())
  evening.perform(Joke { setup: :wig, punchline: :pig })
  var morning = copy evening.talk
  morning.pass_night()

  expect topics(morning, :len, persons([:agnes])) == []
  expect topics(morning, :bert, persons([:agnes])) == []
  expect topics(morning, :agnes, persons([:bert])) == [:pig]
  expect topics(morning, :bert, persons([:len])) == [:wig]
  expect topics(morning, :len, persons([:bert])) == [:wig]
  expect answer(morning, :bert) == :wig
}
