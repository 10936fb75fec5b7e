import ./fixtures

test "a pace takes a minute, and a wall stops the comic and the clock" {
  var today = Day.new(1)
  for _ in 0..10 { today.walk(:south) }
  expect today.comic == Spot { x: 13, y: 13 } and today.now == clock.morning + 3
}

test "the day stops at showtime" {
  var today = Day.new(1)
  for _ in 0..1000 { today.pass_minute() }
  today.walk(:north)
  expect today.is_over() and today.comic == Day.new(1).comic
}

test "residents reach each place in their routines within 40 minutes" {
  var today = Day.new(1)
  resident = each(Resident.all)
  for stint, place in resident.routine {
    while today.now < resident.stint_start(stint) + 40 { today.pass_minute() }
    expect place.has(today.spot_of(resident))
  }
}

test "everyone has one mishap, and mishaps and gossip reach just those who are nearby" (seed: u64) {
  var today = Day.new(seed)
  while not today.is_over() {
    before = today.talk.events.size
    today.pass_minute()
    for event in today.talk.events[before..] {
      expect event.spot == today.position(event.teller() else :resident(event.story.victim))
      if event.source is :sight { expect event.story.place.has(event.spot) }
      for person in people.everyone {
        is_nearby = village.is_nearby(event.spot, today.position(person) else panic("nobody left"))
        expect event.audience.has(person) == (is_nearby and event.teller() != person)
      }
    }
  }

  sights = today.talk.events.filter(event => event.source is :sight)
  expect Resident.all.all(resident => sights.count(event => event.story.victim == resident) == 1)
}

test "a comic who follows a hunch sees the mishap" {
  var today = Day.new(1)
  while today.hunches().is_empty() { today.pass_minute() }
  hunch = today.hunches()[0]
  today.comic = hunch.story.place.spots()[0]
  while today.now < hunch.time {
    expect not today.talk.knows(:comic, hunch.story)
    today.pass_minute()
  }

  expect today.talk.knows(:comic, hunch.story) and not today.hunches().has(hunch)
}

test "a hunch comes 30 minutes ahead" {
  var today = Day.new(1)
  last = today.planned[11]
  today.wait(last.time - 31 - today.now)
  expect not today.hunches().has(last)
  today.wait(1)
  expect today.hunches().has(last)
}

// The comic joins Agnes and Bert in the bakery, at the start of the day.
fn at_the_bakery() -> Day {
  var today = Day.new(1)
  today.comic = today.spot_of(:agnes)
  today
}

test "a story that the comic tells is heard once by everyone nearby" {
  var today = at_the_bakery()
  today.talk.record(fixtures.event(:swan, :sight, [:comic]))
  today.tell(:swan)
  expect today.talk.events[1].audience == fixtures.persons([:agnes, :bert])
  expect today.talk.hearings(:resident(:agnes), :swan) == 1 and today.now == clock.morning + 10
}

test "asking gets a new story, and bystanders hear it too" {
  var today = at_the_bakery()
  today.talk.record(fixtures.event(:wig, :sight, fixtures.persons([:bert])))
  today.ask()
  expect today.talk.hearings(:comic, :wig) == 1
    and today.talk.hearings(:resident(:agnes), :wig) == 1
  expect today.now == clock.morning + 10
  expect today.ask() fails :nothing_new
}

test "talk needs a story, company and time" {
  var today = Day.new(1)
  expect today.tell(:swan) fails :unknown_story
  today.talk.record(fixtures.event(:swan, :sight, [:comic]))
  today.walk(:south)
  expect today.tell(:swan) fails :nobody_near
  expect today.ask() fails :nobody_near
  today.wait(600)
  expect today.tell(:swan) fails :too_late
  expect today.ask() fails :too_late
}

test "the spot that the comic leaves from makes no difference" (
  seed: u64,
  time: Minute,
  place: village.Place,
) {
  var here = Day.new(seed)
  here.wait(time - clock.morning)
  var there = copy here
  there.comic = place.spots()[0]
  here.go_backstage()
  there.go_backstage()
  expect here.talk.events == there.talk.events and here.comic == there.comic
}

test "residents gossip as they would if the comic were far off in the woods" (
  seed: u64,
  time: Minute,
) {
  var backstage = Day.new(seed)
  backstage.wait(time - clock.morning)
  var far_off = copy backstage
  far_off.comic = Spot { x: -100, y: -100 }
  backstage.go_backstage()
  while not far_off.is_over() { far_off.pass_minute() }
  expect backstage.talk.events == far_off.talk.events
}

fn second_day(seed: u64) -> Day {
  var first = Day.new(seed)
  first.go_backstage()
  Day.second(random.new(seed), first.talk)
}

test "on the second day, everyone starts where they did and keeps to the same routine" {
  var first = Day.new(1), second = second_day(1)
  while not first.is_over() {
    expect second.now == first.now
    expect people.everyone.all(person => second.position(person) == first.position(person))
    first.pass_minute()
    second.pass_minute()
  }

  expect second.is_over()
}

test "over the two days each mishap happens once, in its own place" (seed: u64) {
  var today = second_day(seed)
  today.go_backstage()
  sights = today.talk.events.filter(event => event.source is :sight)
  expect Story.all.all(story => sights.count(event => event.story == story) == 1)
  expect sights.all(event => event.story.place.has(event.spot))

  todays = today.talk.events[today.talk.dawn..].filter(event => event.source is :sight)
  expect Resident.all.all(resident => todays.count(event => event.story.victim == resident) == 1)
}
