// Finding the way across town.
import ./geography { Area, Road }

// One road of a route, and the end at which it's entered.
pub data Leg { road: Road, from: Area }

pub fn Leg.to(self) -> Area { @road.far_end(@from) }

pub fn Leg.reversed(self) -> Leg { Leg { road: @road, from: @to() } }

// Only this file can make a Route, so every one joins up from its start to its end.
pub type Route {
  pub readonly from: Area,
  pub readonly to: Area,
  pub readonly legs: List<Leg> = [],
  pub readonly minutes: Int = 0,
}
  claim every leg in @legs { leg.road.touches(leg.from) }
  claim every i in 1..@legs.size { @legs[i].from == @legs[i - 1].to() }
  claim if @legs.is_empty() {
    @from == @to
  } else {
    @legs[0].from == @from and @legs[@legs.size - 1].to() == @to
  }
  claim @minutes == @legs.sum(leg => leg.road.minutes)

pub fn Route.avoids(self, closed: [Road]) -> Bool { @legs.all(leg => not closed.has(leg.road)) }

fn Route.extended(self, road: Road) -> Route {
  proved require road.touches(@to)

  leg = Leg { road, from: @to }
  Route { from: @from, to: leg.to(), legs: @legs + [leg], minutes: @minutes + road.minutes }
}

// Returns the quickest route to each area that can be reached without using a closed road.
pub fn quickest_routes(from: Area, closed: [Road]) -> List<Route> {
  claim every route in result { route.from == from and route.avoids(closed) }

  claim result.size > 0 and result[0].legs.is_empty()

  var found: List<Route> = [Route { from, to: from }]
  while nearest_new_area(found, closed) is some(route) { found.push(route) }
  found
}

// This is one round of Dijkstra's algorithm, which needs no heap in a town of nine areas.
fn nearest_new_area(found: [Route], closed: [Road]) -> Route? {
  var best: Route? = none
  for route in found {
    for road in Road.all {
      if not road.touches(route.to) or closed.has(road) { continue }
      if found.any(other => other.to == road.far_end(route.to)) { continue }
      if best is some(rival) and rival.minutes <= route.minutes + road.minutes { continue }
      best = route.extended(road)
    }
  }

  best
}

pub fn quickest_route(from: Area, to: Area, closed: [Road]) -> Route? {
  claim if result is some(route) {
    route.from == from and route.to == to and route.avoids(closed)
  }

  quickest_routes(from, closed).first_where(route => route.to == to)
}
