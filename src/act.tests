import ./fixtures { event }

fn seen_it_all() -> Hearsay {
  var talk = Hearsay.new()
  for story in Story.all { talk.record(event(story, :sight, [:comic])) }
  talk
}

test "a joke is a new pair of different stories that the comic knows" {
  var act = Act.new()
  talk = seen_it_all()
  expect act.add(Hearsay.new(), Joke { setup: :swan, punchline: :wig }) fails :unknown_story
  expect act.add(talk, Joke { setup: :swan, punchline: :swan }) fails :same_story
  act.add(talk, Joke { setup: :swan, punchline: :wig })
  expect act.add(talk, Joke { setup: :wig, punchline: :swan }) fails :repeated
}

test "last night's pair is refused in either order, but its halves can be used again" {
  var act = Act.new(retired: [Joke { setup: :swan, punchline: :wig }])
  talk = seen_it_all()
  expect act.add(talk, Joke { setup: :swan, punchline: :wig }) fails :heard_last_night
  expect act.add(talk, Joke { setup: :wig, punchline: :swan }) fails :heard_last_night
  act.add(talk, Joke { setup: :swan, punchline: :pig })
  act.add(talk, Joke { setup: :pig, punchline: :wig })
  expect act.jokes.size == 2
}

test "a full act has room again once a joke is dropped" {
  var act = Act.new()
  talk = seen_it_all()
  for setup in Story.all[..5] { act.add(talk, Joke { setup, punchline: :wig }) }
  closer = Joke { setup: :pig, punchline: :tuba }
  expect act.add(talk, closer) fails :full
  act.remove(0)
  act.add(talk, closer)
  expect act.jokes[0].setup == Story.all[1] and act.jokes[4] == closer
}

expect Joke { setup: :swan, punchline: :pig }.is_neat()
expect not Joke { setup: :swan, punchline: :wig }.is_neat()
