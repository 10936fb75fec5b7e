expect Set.of(Resident.all.map(resident => "{resident.initial()}")).size == Resident.all.size

test "no two residents stand on one spot" {
  place = each(Place.all)
  visitors = Resident.all.filter(resident => resident.routine.has(place))
  expect Set.of(visitors.map(resident => resident.spot_at(place))).size == visitors.size
}
