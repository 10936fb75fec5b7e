// Who sits where.
import random { Rng }
import ./people { Resident }

pub const columns = 4
pub const rows = 3

// Row 0 is at the front.
pub data Seat { row: Int, column: Int }

type SeatNumber = Int where 0 <= it < rows * columns

// Each resident's seat, in the order of `Resident.all`.
pub type Seating { numbers: List<SeatNumber> } where numbers.size == Resident.all.size
  claim @numbers.all_distinct(number => number)

// Each resident has a seat of their own.
claim every seating: Seating, a: Resident, b: Resident {
  if a != b { seating.seat_of(a) != seating.seat_of(b) }
}

// Seats everyone in alphabetical order, a row at a time.
pub fn Seating.new() -> Seating {
  Seating { numbers: List.filled_by(rows * columns, at => SeatNumber(at)) }
}

pub fn Seating.shuffle(edit self, edit rng: Rng) { rng.shuffle(edit @numbers) }

pub fn Seating.seat_of(self, resident: Resident) -> Seat {
  claim 0 <= result.row < rows and 0 <= result.column < columns

  number = @numbers[Int(resident)]
  Seat { row: number / columns, column: number % columns }
}

pub fn Seating.are_neighbors(self, a: Resident, b: Resident) -> Bool {
  // Neighbors are one seat apart, in any of four directions.
  claim result == are_adjacent(@seat_of(a), @seat_of(b))

  (here, there) = (@seat_of(a), @seat_of(b))
  (here.row - there.row).abs() + (here.column - there.column).abs() == 1
}

spec fn are_adjacent(a: Seat, b: Seat) -> Bool {
  a.row == b.row and (a.column == b.column + 1 or b.column == a.column + 1)
    or a.column == b.column and (a.row == b.row + 1 or b.row == a.row + 1)
}

expect rows * columns == Resident.all.size

test "neighbors sit beside, before or behind, and rows don't wrap round" {
  seating = Seating.new()
  expect Resident.all.filter(other => seating.are_neighbors(:flo, other))
    == [:bert, :ezra, :gus, :june]
  expect Resident.all.filter(other => seating.are_neighbors(:dot, other)) == [:clem, :hattie]
}
