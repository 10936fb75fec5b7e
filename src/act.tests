import ./fixtures { event }

fn seen_it_all() -> Hearsay {
  var talk = Hearsay.new()
  for story in Story.all { talk.record(event(story, :sight, [:comic])) }
  talk
}

test "a joke is a new pair of different stories that the comic knows" {
  var routine = Act.new()
  talk = seen_it_all()
  expect routine.add(Hearsay.new(), Joke { setup: :swan, punchline: :wig }) fails :unknown_story
  expect routine.add(talk, Joke { setup: :swan, punchline: :swan }) fails :same_story
  routine.add(talk, Joke { setup: :swan, punchline: :wig })
  expect routine.add(talk, Joke { setup: :wig, punchline: :swan }) fails :repeated
}

test "last night's pair is refused in either order, but its halves can be used again" {
  var routine = Act.new(retired: [Joke { setup: :swan, punchline: :wig }])
  talk = seen_it_all()
  expect routine.add(talk, Joke { setup: :swan, punchline: :wig }) fails :heard_last_night
  expect routine.add(talk, Joke { setup: :wig, punchline: :swan }) fails :heard_last_night
  routine.add(talk, Joke { setup: :swan, punchline: :pig })
  routine.add(talk, Joke { setup: :pig, punchline: :wig })
  expect routine.jokes.size == 2
}

test "a full act has room again once a joke is dropped" {
  var routine = Act.new()
  talk = seen_it_all()
  for setup in Story.all[..5] { routine.add(talk, Joke { setup, punchline: :wig }) }
  closer = Joke { setup: :pig, punchline: :tuba }
  expect routine.add(talk, closer) fails :full
  routine.remove(0)
  routine.add(talk, closer)
  expect routine.jokes[0].setup == Story.all[1] and routine.jokes[4] == closer
}

expect Joke { setup: :swan, punchline: :pig }.is_neat()
expect not Joke { setup: :swan, punchline: :wig }.is_neat()
