// Tries every way that doesn't pass through an area twice.
pub fn least_minutes(from: Area, to: Area, closed: [Road], visited: List<Area>) -> Int? {
  if from == to { return 0 }
  var totals = List<Int>()
  for road in Road.all {
    for (near, far) in [(road.start, road.end), (road.end, road.start)] {
      if near != from or closed.has(road) or visited.has(far) { continue }
      if least_minutes(far, to, closed, visited + [from]) is some(rest) {
        totals.push(road.minutes + rest)
      }
    }
  }

  totals.min()
}

test "a route is found whenever there is one, and none is quicker" (
  from: Area,
  to: Area,
  closed: List<Road>,
) {
  expect quickest_route(from, to, closed)?.minutes == least_minutes(from, to, closed, [])
}

test "a closed bridge sends people round by the next one" {
  route = quickest_route(:village, :school_hill, [:iron_bridge]) else panic("there's a way round")
  expect route.legs.map(leg => leg.road) == [:cider_lane, :covered_bridge, :mill_street]
  expect route.minutes == 60
}

test "with all three crossings closed, the river cuts the town in two" {
  reached = quickest_routes(:flats, [:iron_bridge, :covered_bridge, :causeway])
  expect reached.map(route => route.to) == [:flats, :school_hill, :millside, :quarry_end]
}
