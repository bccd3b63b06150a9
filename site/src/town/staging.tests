// Storms that are simple enough for a test to work out what should happen.
import ./geography { Area }
import ./household { Event }
import ./roster { HouseholdId, every_household }
import ./storm { Radio, Storm, Traits }
import ./town { Town }

// The power is out everywhere, but every road is open and every shelter is warm.
pub fn blackout(radio: Radio = :batteries(until: 600)) -> Storm {
  Storm {
    number: 1,
    power_fails_at: Map.of(Area.all, area => (area, 0)),
    road_closes_at: Map(),
    heat_fails_at: Map(),
    traits: every_household.map(_ => Traits {
      radio,
      is_handy: false,
      patience: 9000,
      bedtime: 600,
    }),
    rumors: [],
    worries: [],
  }
}

pub fn events(town: Town, id: HouseholdId) -> List<Event> {
  town.households[id].diary.map(entry => entry.event)
}
