// Storms and towns that are simple enough for a test to work out what should happen, and ways to
// read back what did.
import ../words/story { story_of }
import ./cast { bells, delgados, everett, fisks, nakamuras }
import ./clock { time_of_night }
import ./facts { Fact }
import ./geography { Area }
import ./household { Event }
import ./roster { HouseholdId, every_household, headcount, size }
import ./simulation { nightfall, pass_time }
import ./storm { Radio, Storm, Traits }
import ./town { Town, air_to }

// The power is out everywhere, but every road is open and every shelter is warm.
pub fn blackout(radio: Radio = :batteries(until: 600)) -> Storm {
  Storm {
    number: 1,
    power_fails_at: Map.of(Area.all, area => (area, 0)),
    road_closes_at: Map(),
    heat_fails_at: Map(),
    traits: every_household.map(_ => Traits {
      radio,
      is_handy: false,
      patience: 9000,
      bedtime: 600,
    }),
    rumors: [],
    worries: [],
  }
}

// The Bells have a stove. Everett has been cold for longer than his patience, and knows of no bed.
pub fn cold_on_school_hill(take storm: Storm = blackout()) -> Town {
  storm.traits[bells].is_handy = true
  storm.traits[everett].radio = :missing
  storm.traits[everett].patience = 20
  var town = nightfall(storm)
  pass_time(edit town, 30)
  town
}

// Brings in families from the other neighborhoods, until there are this many guests.
pub fn fill(edit town: Town, address: HouseholdId, guests: Int) {
  for id in every_household.filter(id => id % 6 != 0 and id != fisks and id / 6 != address / 6) {
    if headcount(town.guests(address)) + size(id) <= guests { town.put(id, :indoors(address)) }
  }

  expect headcount(town.guests(address)) == guests
}

// The Fisks will soon want to leave, and there's a stove near their house and near Everett's.
pub fn restless_fisks() -> Storm {
  var storm = blackout()
  storm.traits[fisks].patience = 5
  storm.traits[everett].radio = :missing
  for id in [delgados, nakamuras] { storm.traits[id].is_handy = true }
  storm
}

pub fn at_everetts(take storm: Storm, word: Fact) -> Town {
  var town = nightfall(storm)
  town.put(fisks, :indoors(everett))
  air_to(edit town, word, [fisks])
  town
}

// The gym has no heat, so that nothing they see on the way out can change their minds.
pub fn bound_for_the_diner(take storm: Storm) -> Town {
  storm.heat_fails_at[:gym] = 0
  at_everetts(storm, :room(:diner, :beds(14)))
}

pub fn events(town: Town, id: HouseholdId) -> List<Event> {
  town.households[id].diary.map(entry => entry.event)
}

// The lines of a story that show until the player asks for everything.
pub fn told_of(town: Town, id: HouseholdId) -> List<Text> {
  story_of(town, id)
    .filter(passage => not passage.is_background)
    .map(passage => "{time_of_night(passage.at)} {passage.text}")
}
