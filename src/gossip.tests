import ./fixtures { event, persons }

// Agnes and Bert saw Agnes's mishap together, and then Bert had his own.
fn two_mishaps() -> Hearsay {
  var talk = Hearsay.new()
  talk.record(event(:wedding_cake, :sight, persons([:agnes, :bert])))
  talk.record(event(:swan, :sight, persons([:bert])))
  talk
}

test "residents don't bring up their own mishaps" {
  expect topics(two_mishaps(), :bert, persons([:clem])) == [:wedding_cake]
}

test "residents don't repeat a story to someone they've shared it with" {
  expect topics(two_mishaps(), :bert, persons([:agnes])) == []
}

test "residents do repeat a story that someone heard elsewhere" {
  var talk = two_mishaps()
  talk.record(event(:wedding_cake, :told(:resident(:agnes)), persons([:clem])))
  expect topics(talk, :bert, persons([:clem])) == [:wedding_cake]
}

test "when asked, residents tell on others before they own up" {
  var talk = two_mishaps()
  for story in [Story.wedding_cake, Story.swan] {
    expect answer(talk, :bert) == story
    talk.record(event(story, :told(:resident(:bert)), [:comic]))
  }

  expect answer(talk, :bert) is none
}

test "when asked, residents tell their latest news first" {
  var talk = two_mishaps()
  talk.record(event(:wig, :sight, persons([:bert])))
  expect answer(talk, :bert) == :wig
}
