// One day in the village. Time passes only when the comic does something.
import ./clock { Minute }
import ./village { Direction, Spot }

pub type Day { pub readonly now: Minute, pub readonly comic: Spot }

pub fn Day.new() -> Day { Day { now: clock.morning, comic: Spot { x: 13, y: 10 } } }

pub fn Day.is_over(self) -> Bool { @now == clock.showtime }

// A pace takes a minute. Bumping into something takes no time.
pub fn Day.walk(edit self, direction: Direction) {
  next = @comic.moved(direction)
  if @is_over() or not next.terrain().is_walkable { return }
  @comic = next
  @pass_minute()
}

pub fn Day.pass_minute(edit self) {
  if @is_over() { return }
  @now += 1
}
