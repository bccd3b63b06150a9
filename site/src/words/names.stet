// What people and places are called.
import ../town/geography { Area }
import ../town/place { Place }
import ../town/roster { HouseholdId, family, home_area, shelter_at, size }

pub fn capitalized(text: Str) -> Text {
  text.first_bytes(1).upper_ascii() + text[text.first_bytes(1).size..]
}

// The first name in a household is the one who does the phoning.
pub fn first_name(id: HouseholdId) -> Text { family(id).names[0] }

pub fn full_name(id: HouseholdId) -> Text { "{first_name(id)} {family(id).surname}" }

pub fn household_name(id: HouseholdId) -> Text {
  if size(id) == 1 { return full_name(id) }
  surname = family(id).surname
  if surname.ends_with("s") or surname.ends_with("ch") {
    "the {surname}es"
  } else {
    "the {surname}s"
  }
}

pub fn building_name(address: HouseholdId) -> Text {
  if shelter_at(address) is some(shelter) {
    shelter.title
  } else {
    "the {family(address).surname} house"
  }
}

pub fn in_area(area: Area) -> Text {
  match area {
    :north_hill | :school_hill => "on {area.title}"
    :quarry_end | :depot => "at {area.title}"
    :orchards | :millside | :pine_hollow | :village | :flats => "in {area.title}"
  }
}

pub fn whereabouts(id: HouseholdId, place: Place) -> Text {
  match place {
    :indoors(address) if address == id and shelter_at(id) is none =>
      "at home {in_area(home_area(id))}"
    :indoors(address) => "at {building_name(address)} {in_area(home_area(address))}"
    :outside(area) => "outdoors {in_area(area)}"
    :driving(leg, _) => "driving on {leg.road.title}"
    :ditch(leg) => "in a ditch by {leg.road.title}"
  }
}

pub fn people(count: Int) -> Text { count.with_noun("person", "people") }

expect [3, 5, 31].map(id => household_name(id)) == ["the Hatches", "Orpha Ames", "the Patels"]
expect capitalized(whereabouts(31, :indoors(36))) == "At the school gym on School Hill"
expect whereabouts(31, :indoors(31)) == "at home in the Village"

pub fn duration(minutes: Int) -> Text {
  if minutes < 60 { return "{minutes} min" }
  if minutes % 60 == 0 { "{minutes / 60} h" } else { "{minutes / 60} h {minutes % 60} min" }
}

expect [0, 60, 135].map(duration) == ["0 min", "1 h", "2 h 15 min"]

// A name as it's printed on a map.
pub fn map_label(title: Str) -> Text { capitalized(title.strip_prefix("the ") else title) }
