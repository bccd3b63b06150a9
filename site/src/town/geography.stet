// Tamarack Falls: its neighborhoods, the roads between them, and the places that might take people
// in.
import json { Json }

pub table Area | title: Str     | is_riverside: Bool {
  north_hill   | "North Hill"   | false
  orchards     | "the Orchards" | false
  millside     | "Millside"     | true
  quarry_end   | "Quarry End"   | false
  pine_hollow  | "Pine Hollow"  | false
  village      | "the Village"  | false
  school_hill  | "School Hill"  | false
  depot        | "Depot Square" | false
  flats        | "the Flats"    | true
}

// The minutes are for a car that's creeping over ice.
pub table Road   | title: Str           | start: Area  | end: Area    | minutes: Int {
  ridge_road     | "Ridge Road"         | :north_hill  | :orchards    | 20
  sugarbush_road | "Sugarbush Road"     | :north_hill  | :pine_hollow | 30
  cider_lane     | "Cider Lane"         | :orchards    | :village     | 20
  pine_street    | "Pine Street"        | :pine_hollow | :village     | 20
  tannery_road   | "Tannery Road"       | :pine_hollow | :depot       | 20
  main_street    | "Main Street"        | :depot       | :village     | 20
  covered_bridge | "the Covered Bridge" | :orchards    | :millside    | 20
  iron_bridge    | "the Iron Bridge"    | :village     | :school_hill | 20
  causeway       | "the Causeway"       | :depot       | :flats       | 30
  mill_street    | "Mill Street"        | :millside    | :school_hill | 20
  river_road     | "River Road"         | :flats       | :school_hill | 20
  quarry_road    | "Quarry Road"        | :millside    | :quarry_end  | 20
  ledge_road     | "Ledge Road"         | :school_hill | :quarry_end  | 30
}

Road is Json

// The beds are for guests, so they don't count the household that keeps the place.
pub table Shelter | title: Str            | area: Area   | beds: Int | is_hall: Bool {
  farm            | "the Thibault farm"   | :north_hill  | 8         | false
  grange          | "the Grange hall"     | :orchards    | 26        | true
  legion          | "the Legion hall"     | :millside    | 24        | true
  lodge           | "the Lindqvist place" | :quarry_end  | 8         | false
  cabin           | "the Okafor cabin"    | :pine_hollow | 6         | false
  church          | "St. Anne's"          | :village     | 28        | true
  gym             | "the school gym"      | :school_hill | 36        | true
  diner           | "Rosie's Diner"       | :depot       | 14        | false
  cottage         | "the Pruitt house"    | :flats       | 6         | false
}

Shelter is Json

pub fn Road.touches(self, area: Area) -> Bool { @start == area or @end == area }

// Where the road comes out, for someone who enters it at `from`.
pub fn Road.far_end(self, from: Area) -> Area {
  if from == @start { @end } else { @start }
}

pub fn Area.roads(self) -> List<Road> { Road.all.filter(road => road.touches(self)) }

// Each neighborhood has just one shelter.
pub fn Area.shelter(self) -> Shelter {
  claim result.area == self

  Shelter.all[Int(self)]
}
