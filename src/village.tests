type Column = Int where 0 <= it < width
type Row = Int where 0 <= it < height

expect plan.size == height and plan.all(row => row.size == width)

test "everyone at one place is nearby, and nobody at another is" {
  for here in Place.all {
    for there in Place.all {
      expect here.spots().all(a => there.spots().all(b => is_nearby(a, b) == (here == there)))
    }
  }
}

test "walls stop sight and sound" {
  expect not is_nearby(Spot { x: 1, y: 2 }, Spot { x: 1, y: 4 })
}

test "outdoors, sight and sound carry three paces" {
  expect is_nearby(Spot { x: 5, y: 4 }, Spot { x: 8, y: 4 })
  expect not is_nearby(Spot { x: 5, y: 4 }, Spot { x: 9, y: 4 })
}

test "outdoors, earshot is a circle" {
  middle = Spot { x: 13, y: 7 }
  picture = List.filled_by(7, row => {
    List
      .filled_by(9, column => if is_nearby(middle, Spot { x: 9 + column, y: 4 + row }) {
        "#"
      } else {
        "."
      })
      .join("")
  })

  expect picture.join("\n") == """
    ...###...
    ..#####..
    .#######.
    .#######.
    .#######.
    ..#####..
    ...###...
    """
}

test "a doorway is indoors" {
  doorway = Spot { x: 13, y: 11 }
  expect Place.hall.spots().all(spot => is_nearby(doorway, spot))
  expect not is_nearby(doorway, doorway.moved(:north))
}

test "being nearby is mutual" (a: (Column, Row), b: (Column, Row)) {
  here = Spot { x: a.0, y: a.1 }
  there = Spot { x: b.0, y: b.1 }
  expect is_nearby(here, there) == is_nearby(there, here)
}

test "there's a walk between any two places, one pace at a time" {
  var here = each(Place.all).spots()[0]
  goal = each(Place.all)
  for step in route(here, spot => goal.has(spot)) {
    expect step.terrain().is_walkable and (step.x - here.x).abs() + (step.y - here.y).abs() == 1
    here = step
  }

  expect goal.has(here)
}

test "a spot is named after its place" {
  expect Place.tavern.spots()[0].whereabouts() == "at the pub"
  expect Place.green.spots()[0].whereabouts() == "on the green"
  expect Spot { x: 19, y: 4 }.whereabouts() == "in the lane"
}

test "wherever someone can stand, the spot's name is true of it" {
  spot = Spot { x: each(0..width), y: each(0..height) }
  if not spot.terrain().is_walkable { return }
  words = spot.whereabouts()
  if Place.all.first_where(each => words.ends_with(" the {each.label}")) is some(place) {
    expect place.has(spot, margin: 2) and place.is_indoors == (spot.terrain() is :floor)
  } else {
    expect not Place.all.any(place => place.has(spot))
    ground = if spot.terrain() is :flowers { Terrain.grass } else { spot.terrain() }
    expect words.ends_with(" the {ground.name}")
  }
}
