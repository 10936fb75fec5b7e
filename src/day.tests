test "a pace takes a minute, and a wall stops the comic and the clock" {
  var today = Day.new(1)
  for _ in 0..10 { today.walk(:south) }
  expect today.comic == Spot { x: 13, y: 13 } and today.now == clock.morning + 3
}

test "the day stops at showtime" {
  var today = Day.new(1)
  for _ in 0..1000 { today.pass_minute() }
  today.walk(:north)
  expect today.is_over() and today.comic == Day.new(1).comic
}

test "residents reach each place in their routines within 40 minutes" {
  var today = Day.new(1)
  resident = each(Resident.all)
  for stint, place in resident.routine {
    while today.now < resident.stint_start(stint) + 40 { today.pass_minute() }
    expect place.has(today.spot_of(resident))
  }
}

test "everyone has one mishap, at its place, in front of just those who are nearby" (seed: u64) {
  var today = Day.new(seed)
  while not today.is_over() {
    before = today.talk.events.size
    today.pass_minute()
    for event in today.talk.events[before..].filter(each => each.source is :sight) {
      expect event.spot == today.spot_of(event.story.victim) and event.story.place.has(event.spot)
      for person in people.everyone {
        expect event.audience.has(person) == village.is_nearby(event.spot, today.position(person))
      }
    }
  }

  sights = today.talk.events.filter(event => event.source is :sight)
  expect Resident.all.all(resident => sights.count(event => event.story.victim == resident) == 1)
}

test "a comic who follows a hunch sees the mishap" {
  var today = Day.new(1)
  while today.hunches().is_empty() { today.pass_minute() }
  hunch = today.hunches()[0]
  today.comic = hunch.story.place.spots()[0]
  while today.now < hunch.time {
    expect not today.talk.knows(:comic, hunch.story)
    today.pass_minute()
  }

  expect today.talk.knows(:comic, hunch.story) and not today.hunches().has(hunch)
}
