// Where a household can be. It's always in just one place, and its people stay together.
import ./geography { Area }
import ./roster { HouseholdId, home_area }
import ./routes { Leg }

pub type Place =
  | indoors(address: HouseholdId)
  | outside(area: Area)
  | driving(leg: Leg, minutes_along: Int)
  | ditch(leg: Leg)

// This is none for someone who's out on a road.
pub fn Place.area(self) -> Area? {
  claim (result is none) == (self is :driving(_, _) | :ditch(_))
  claim if self is :indoors(address) { result is some(area) and Int(area) == address / 6 }
  claim if self is :outside(area) { result == area }

  match self {
    :indoors(address) => home_area(address)
    :outside(area) => area
    :driving(_, _) | :ditch(_) => none
  }
}

// Your neighbors are whoever is in the same neighborhood just now, wherever they usually live.
pub fn are_neighbors(one: Place, other: Place) -> Bool {
  claim result == (any area: Area { one.area() == area and other.area() == area })

  one.area() is not none and one.area() == other.area()
}
