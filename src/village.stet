// The village's map: its places, the ways between them, and who is near enough to see or hear.

pub const name = "Much Muttering"
pub const width = 27
pub const height = 15

const plan: List<Text> = [
  "#####^######^^#####^^#####^",
  "#___#.#____#^.#___#..#___#^",
  "#___#.#____#*.#___#..#___#.",
  "##_##.###_##..##_##*.##_##.",
  ":::::::::::::::::::::::::::",
  ".......:...........:.wwwwww",
  ".~~~...:.*.......^.:.wwwwww",
  "~~~~~..:..o........:.......",
  ".~~~...:.........*.:.......",
  "^......:...........:.wwwwww",
  ":::::::::::::::::::::::::::",
  ".###_##..####_####..###_###",
  ".#____#*.#_______#.*#_____#",
  "^#____#..#_______#..#_____#",
  "^######^.#########^.#######",
]

pub table Terrain | symbol: u8 | is_walkable: Bool {
  grass           | '.'        | true
  flowers         | '*'        | true
  crops           | 'w'        | true
  lane            | ':'        | true
  floor           | '_'        | true
  wall            | '#'        | false
  tree            | '^'        | false
  water           | '~'        | false
  pump            | 'o'        | false
}

pub data Spot { x: Int, y: Int }

pub table Direction | dx: Int | dy: Int {
  west              | -1      | 0
  east              | 1       | 0
  north             | 0       | -1
  south             | 0       | 1
}

// The rectangle is where people stand. A building's walls and door are just outside it.
pub table Place | label: Str = name | left: Int | top: Int | columns: Int | rows: Int
    | is_indoors: Bool {
  bakery      | _             | 1  | 1  | 3 | 2 | true
  church      | _             | 7  | 1  | 4 | 2 | true
  school      | _             | 15 | 1  | 3 | 2 | true
  forge       | _             | 22 | 1  | 3 | 2 | true
  pond        | _             | 5  | 6  | 2 | 3 | false
  green       | _             | 12 | 6  | 3 | 3 | false
  farm        | _             | 22 | 7  | 3 | 2 | false
  post_office | "post office" | 2  | 12 | 4 | 2 | true
  hall        | _             | 10 | 12 | 7 | 2 | true
  tavern      | "pub"         | 21 | 12 | 5 | 2 | true
}

pub fn Place.has(self, spot: Spot, margin: Int = 0) -> Bool {
  @left - margin <= spot.x < @left + @columns + margin
    and @top - margin <= spot.y < @top + @rows + margin
}

pub fn Place.spots(self) -> List<Spot> {
  List.filled_by(@columns * @rows, at => Spot { x: @left + at % @columns, y: @top + at / @columns })
}

pub fn Spot.moved(self, direction: Direction) -> Spot {
  Spot { x: @x + direction.dx, y: @y + direction.dy }
}

// Beyond the edge of the map there are only woods.
pub fn Spot.terrain(self) -> Terrain {
  if not (0 <= @x < width and 0 <= @y < height) { return :tree }
  symbol = plan[@y][@x]
  Terrain.all.first_where(kind => kind.symbol == symbol) else panic("the plan has a stray symbol")
}

// Returns the building that this spot is in, which includes its doorway.
fn Spot.building(self) -> Place? {
  for place in Place.all {
    if place.is_indoors and place.has(self, margin: 1) { return place }
  }

  none
}

// Says where this is, as in "at the pond".
pub fn Spot.whereabouts(self) -> Text {
  place = Place.all.first_where(each => each.has(self, margin: 1)) else {
    return match @terrain() {
      :lane => "in the lane"
      :crops => "at the farm"
      else => "on the grass"
    }
  }

  if place is :green { "on the green" } else { "at the {place.label}" }
}

// Two people can see and hear each other if they're in one building, or are both outdoors and
// within about three paces.
pub fn is_nearby(a: Spot, b: Spot) -> Bool {
  building = a.building()
  if building != b.building() { return false }
  building is not none or (a.x - b.x).pow(2) + (a.y - b.y).pow(2) <= 10
}

// Returns the steps of a shortest walk to a goal, which is no steps if `start` is one.
pub fn route(start: Spot, is_goal: fn(Spot) -> Bool) -> Deque<Spot> {
  var came_from = Map.of_pairs([(start, start)]), frontier = Deque<Spot>(), end = start
  while not is_goal(end) {
    for direction in Direction.all {
      next = end.moved(direction)
      if came_from.has(next) or not next.terrain().is_walkable { continue }
      came_from[next] = end
      frontier.push_back(next)
    }

    end = frontier.pop_front() else panic("every goal can be reached on foot")
  }

  var steps = Deque<Spot>()
  while end != start {
    steps.push_front(end)
    end = came_from[end]
  }

  steps
}

// Returns which way to go to reach the nearest goal, or none if `start` is one.
pub fn first_step(start: Spot, is_goal: fn(Spot) -> Bool) -> Direction? {
  next = try route(start, is_goal).first()
  Direction.all.first_where(direction => start.moved(direction) == next) else {
    panic("a route goes a pace at a time")
  }
}
