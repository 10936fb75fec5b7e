// One day in the village. Time passes only when the comic does something.
import ./clock { Minute }
import ./people { Resident }
import ./village { Direction, Spot }

type Walker { spot: Spot, route: Deque<Spot> }

pub type Day { pub readonly now: Minute, pub readonly comic: Spot, walkers: Map<Resident, Walker> }

pub fn Day.new() -> Day {
  walkers = Map.of(Resident.all, resident => {
    (resident, Walker { spot: resident.spot_at(resident.routine[0]), route: Deque() })
  })

  Day { now: clock.morning, comic: Spot { x: 13, y: 10 }, walkers }
}

pub fn Day.spot_of(self, resident: Resident) -> Spot { @walkers[resident].spot }

pub fn Day.residents_near(self, spot: Spot) -> List<Resident> {
  Resident.all.filter(resident => village.is_nearby(spot, @spot_of(resident)))
}

pub fn Day.is_over(self) -> Bool { @now == clock.showtime }

// A pace takes a minute. Bumping into something takes no time.
pub fn Day.walk(edit self, direction: Direction) {
  next = @comic.moved(direction)
  if @is_over() or not next.terrain().is_walkable { return }
  @comic = next
  @pass_minute()
}

pub fn Day.pass_minute(edit self) {
  if @is_over() { return }
  @now += 1
  @follow_routines()
}

fn Day.follow_routines(edit self) {
  for resident in Resident.all {
    edit walker = @walkers[resident]
    for stint, place in resident.routine {
      if resident.stint_start(stint) != @now { continue }
      goal = resident.spot_at(place)
      walker.route = village.route(walker.spot, spot => spot == goal)
    }

    if walker.route.pop_front() is some(next) { walker.spot = next }
  }
}
