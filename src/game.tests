import ./hall { Seat }
import ./people { Resident }

fn seats_on(number: u64) -> List<Seat> {
  seating = Game.new(number).seating
  Resident.all.map(resident => seating.seat_of(resident))
}

test "on any day, each seat has one resident in it" (number: u64) {
  seats = seats_on(number)
  for row in 0..3 {
    for column in 0..4 {
      expect seats.count(seat => seat == Seat { row, column }) == 1
    }
  }
}

test "the seats change from day to day" {
  expect Set.of(List.filled_by(10, number => seats_on(u64(number)))).size == 10
}
