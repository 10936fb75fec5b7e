import ./hall { Seat }
import ./model
import ./people { Resident }

fn seats_on(number: u64) -> List<Seat> {
  seating = Game.new(number).seating
  Resident.all.map(resident => seating.seat_of(resident))
}

test "on any day, each seat has one resident in it" (number: u64) {
  seats = seats_on(number)
  for row in 0..3 {
    for column in 0..4 {
      expect seats.count(seat => seat == Seat { row, column }) == 1
    }
  }
}

test "the seats change from day to day" {
  expect Set.of(List.filled_by(10, number => seats_on(u64(number)))).size == 10
}

// Goes somewhere, and then asks, tells a story or waits. It may be refused.
fn Game.wander(edit self, edit rng: random.Rng) {
  @destination = rng.choice(Place.all)
  while @destination is not none { @travel() }
  for _ in 0..rng.below(4) {
    if rng.chance(0.4) { @ask() } else if @select_any(edit rng) { @tell_selected() }
  }

  @today.wait(rng.below(10))
}

// Returns false if the comic has no stories.
fn Game.select_any(edit self, edit rng: random.Rng) -> Bool {
  known = @stories().size
  if known > 0 { @cursor = rng.below(known) }
  known > 0
}

test "a whole game, played at random, agrees with the plain version of the rules" (
  number: u64,
  whims: u64,
) {
  var state = Game.new(number), rng = random.new(whims)
  while not state.today.is_over() { state.wander(edit rng) }
  state.go_backstage()
  for _ in 0..rng.below(30) {
    if state.select_any(edit rng) { state.pick_selected() }
  }

  notes = copy state
  state.go_on_stage()
  while state.screen is :stage(_) { state.continue_show() }
  :review(evening) = state.screen else panic("the review follows the show")
  model.expect_show(evening, notes.today.talk, notes.seating, notes.routine.jokes)
}
