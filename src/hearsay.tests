import ./fixtures { event }

const agnes = Person.resident(:agnes)
const bert = Person.resident(:bert)

test "seeing isn't a hearing, and nor is telling" {
  var talk = Hearsay.new()
  talk.record(event(:swan, :sight, [bert]))
  talk.record(event(:swan, :told(bert), [agnes]))
  expect talk.knows(bert, :swan) and talk.hearings(bert, :swan) == 0
  expect talk.knows(agnes, :swan) and talk.hearings(agnes, :swan) == 1
  expect not talk.knows(:comic, :swan) and not talk.knows(agnes, :wig)
}

test "one telling is one hearing, even for someone who is listed twice" {
  var talk = Hearsay.new()
  talk.record(event(:swan, :sight, [bert]))
  talk.record(event(:swan, :told(bert), [agnes, agnes]))
  expect talk.hearings(agnes, :swan) == 1
}

test "a trail follows first hearings, even after a story has gone round in a circle" {
  var talk = Hearsay.new()
  talk.record(event(:swan, :sight, [bert]))
  talk.record(event(:swan, :told(bert), [:comic]))
  talk.record(event(:swan, :told(:comic), [agnes]))
  talk.record(event(:swan, :told(agnes), [bert, :comic]))
  links = talk.trail(agnes, :swan).map(link => (link.person, link.at))
  expect links == [(agnes, 2), (:comic, 1), (bert, 0)]
}

test "a night changes no count, and a story is yesterday's if its mishap was" {
  var talk = Hearsay.new()
  talk.record(event(:swan, :sight, [bert]))
  talk.record(event(:swan, :told(bert), [agnes]))
  expect not talk.happened_yesterday(:swan)
  talk.pass_night()
  expect talk.hearings(agnes, :swan) == 1 and talk.knows(bert, :swan)
  talk.record(event(:wig, :sight, [bert]))
  talk.record(event(:swan, :told(agnes), [:comic]))
  expect talk.happened_yesterday(:swan) and not talk.happened_yesterday(:wig)
  expect talk.is_yesterday(1) and not talk.is_yesterday(2)
}
