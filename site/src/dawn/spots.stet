// Where each building and each resident is drawn.
import ../map/layout { Point, along, center, distance, slope }
import ../town/census { RollEntry }
import ../town/place { Place }
import ../town/roster { HouseholdId, home_area, households_per_area, shelter_at }
import ../town/routes { Leg }

// Turning by this much for each dot packs a crowd as evenly as the seeds of a sunflower.
const golden_turn = 0.381966

// A dot is 10 wide, so only their rims can overlap.
const least_spacing = 9.0

// Five houses stand in a ring around each shelter.
pub fn building(address: HouseholdId) -> Point {
  middle = center(home_area(address))
  if shelter_at(address) is not none { return middle }
  lot = middle.toward(F64(address % households_per_area) / 5.0, 67.0)
  Point { x: lot.x, y: lot.y - 5.0 }
}

// Returns a point for each entry of the roll.
pub fn resident_spots(roll: [RollEntry]) -> List<Point> {
  var spots = List<Point>()
  for i, entry in roll {
    rank = roll[..i].count(other => other.place == entry.place)
    wanted = spot(entry.place, rank, roll.count(other => other.place == entry.place))
    spots.push(free_spot_near(wanted, spots))
  }

  spots
}

// Crowds in different places can run into each other, as two cars do when they meet on a road.
fn free_spot_near(wanted: Point, taken: [Point]) -> Point {
  var found = wanted, tries = 0
  while taken.any(other => distance(found, other) <= least_spacing) {
    found = huddle(wanted, tries)
    tries += 1
  }

  found
}

fn spot(place: Place, rank: Int, crowd: Int) -> Point {
  anchor = position(place)
  :indoors(address) = place else return huddle(anchor, rank)

  // The first few places in a shelter's huddle are under its roof.
  if shelter_at(address) is not none { return huddle(anchor, rank + 11) }
  in_row = min(crowd - rank / 5 * 5, 5)
  Point {
    x: anchor.x + F64(rank % 5 * 2 + 1 - in_row) * 5.0,
    y: anchor.y + 16.0 + F64(rank / 5) * 10.0,
  }
}

fn huddle(middle: Point, rank: Int) -> Point {
  middle.toward(F64(rank) * golden_turn, 6.2 * (F64(rank) + 0.5).sqrt())
}

pub fn position(place: Place) -> Point {
  match place {
    :indoors(address) => building(address)
    :outside(area) => center(area).toward(0.5, 66.0)
    :driving(leg, minutes_along) => on_road(leg, F64(minutes_along) / F64(leg.road.minutes))
    :ditch(leg) => on_road(leg, 0.4).toward(0.5 + slope(leg.road) / 360.0, 30.0)
  }
}

// Only the middle of a road shows between two neighborhoods, so a whole drive is drawn within that.
fn on_road(leg: Leg, progress: F64) -> Point {
  share = 0.3 + 0.4 * progress
  along(leg.road, if leg.from == leg.road.start { share } else { 1.0 - share })
}
