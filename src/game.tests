import ./hall { Seat }
import ./model
import ./people { Resident }
import ./reader

fn seats_on(number: u64) -> List<Seat> {
  seating = Game.new(number).seating
  Resident.all.map(resident => seating.seat_of(resident))
}

test "on any day, each seat has one resident in it" (number: u64) {
  seats = seats_on(number)
  for row in 0..3 {
    for column in 0..4 {
      expect seats.count(seat => seat == Seat { row, column }) == 1
    }
  }
}

test "the seats change from day to day" {
  expect Set.of(List.filled_by(10, number => seats_on(u64(number)))).size == 10
}

// Goes somewhere, and then asks, tells a story or waits. It may be refused.
fn Game.wander(edit self, edit rng: random.Rng) {
  @destination = rng.choice(Place.all)
  while @destination is not none { @travel() }
  for _ in 0..rng.below(4) {
    if rng.chance(0.4) { @ask() } else if @select_any(edit rng) { @tell_selected() }
  }

  @today.wait(rng.below(10))
}

// Returns false if the comic has no stories.
fn Game.select_any(edit self, edit rng: random.Rng) -> Bool {
  known = @stories().size
  if known > 0 { @cursor = rng.below(known) }
  known > 0
}

// Plays through to the paper at random, and expects the plain version to agree with it.
fn Game.play_day(edit self, edit rng: random.Rng, edit minds: model.Minds) {
  while not @today.is_over() { @wander(edit rng) }
  @go_backstage()
  for _ in 0..rng.below(30) {
    if @select_any(edit rng) { @pick_selected() }
  }

  notes = copy self
  @go_on_stage()
  while @screen is :stage(_) { @continue_show() }
  :review(evening) = @screen else panic("the review follows the show")
  minds.expect_show(evening, notes.today.talk, notes.seating, notes.act.jokes)
  reader.expect_traced(evening)
}

fn Game.mishaps(self) -> List<(Story, clock.Minute)> {
  @today.talk.events.filter(event => event.source is :sight).map(event => (event.story, event.time))
}

test "a whole game, played at random, agrees with the plain version of the rules" (
  number: u64,
  whims: u64,
) {
  set_time_limit(120s)
  var state = Game.new(number), rng = random.new(whims), minds = model.Minds.new()
  state.play_day(edit rng, edit minds)
  performed = copy state.act.jokes
  state.stay()
  expect state.cursor == 0 and state.setup is none
  minds.expect_morning(state.today.talk)
  state.play_day(edit rng, edit minds)
  for joke in state.act.jokes {
    expect not performed.any(other => other.has(joke.setup) and other.has(joke.punchline))
  }

  // Each mishap has happened once. The times and the seats are those of a comic who did nothing.
  expect Story.all.all(story => state.mishaps().count(mishap => mishap.0 == story) == 1)
  var idle = Game.new(number)
  idle.go_backstage()
  idle.go_on_stage()
  idle.stay()
  idle.go_backstage()
  expect idle.mishaps() == state.mishaps() and idle.seating == state.seating
}
