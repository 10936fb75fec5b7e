test "a pace takes a minute, and a wall stops the comic and the clock" {
  var today = Day.new()
  for _ in 0..10 { today.walk(:south) }
  expect today.comic == Spot { x: 13, y: 13 } and today.now == clock.morning + 3
}

test "the day stops at showtime" {
  var today = Day.new()
  for _ in 0..1000 { today.pass_minute() }
  today.walk(:north)
  expect today.is_over() and today.comic == Day.new().comic
}

test "residents reach each place in their routines within 40 minutes" {
  var today = Day.new()
  resident = each(Resident.all)
  for stint, place in resident.routine {
    while today.now < resident.stint_start(stint) + 40 { today.pass_minute() }
    expect place.has(today.spot_of(resident))
  }
}
