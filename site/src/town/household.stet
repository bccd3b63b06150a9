// One household's state, and its record of the night.
import ./facts { Space }
import ./geography { Road, Shelter }
import ./place { Place }
import ./roster { HouseholdId, keeper_of }
import ./routes { Leg }

pub type Goal = shelter(Shelter) | relative(HouseholdId) | home

// When a household sets out because of something that was on air, `broadcast` is its number. It
// has fled the dam only if nothing else would have sent it out then.
pub type Event =
  | lost_heat(address: HouseholdId)
  | fled_dam(address: HouseholdId, broadcast: Int?)
  | set_out(goal: Goal, broadcast: Int?)
  | left_with(HouseholdId)
  | went_along(relatives: HouseholdId, goal: Goal)
  | heeded_warning(leg: Leg, minutes_along: Int)
  | turned_back(Road)
  | slid_off(Road)
  | pulled_out(road: Road, helper: HouseholdId)
  | towed(HouseholdId)
  | admitted(Shelter)
  | turned_away(shelter: Shelter, space: Space)
  | came_home
  | brought_home(relatives: HouseholdId)
  | had_no_way_to(elder: HouseholdId)
  | reached_relative(elder: HouseholdId, was_there: Bool)
  | visited(helper: HouseholdId)
  | taken_in(host: HouseholdId)
  | took_in(HouseholdId)
  | looked_in(elder: HouseholdId, was_warm: Bool)
  | looked_in_on_by(neighbor: HouseholdId)
  | fetched(elder: HouseholdId, address: HouseholdId)
  | fetched_by(neighbor: HouseholdId, address: HouseholdId)

pub data Entry { at: Int, event: Event }

pub type Welcome = let_in | fetched_by(neighbor: HouseholdId) | turned_away(Space)

// A party at the door of a keeper who was at home, and whose diary then had `entries_before`.
pub data Arrival {
  keeper: HouseholdId,
  at: Int,
  entries_before: Int,
  party: List<HouseholdId>,
  welcome: Welcome,
}

pub data Snapshot { place: Place, is_warm: Bool }

pub data Household {
  place: Place,
  goal: Goal? = none,
  // The minutes since they were last warm.
  chill: Int = 0,
  diary: List<Entry> = [],
  // There's one snapshot for each tick so far, from the start of the night.
  trail: List<Snapshot> = [],
}

// What something that these relatives did was to the old person with them, who made no choice and
// may have heard nothing.
pub fn Event.for_passenger_of(self, relatives: HouseholdId) -> Event {
  match self {
    :set_out(goal, _) => :went_along(relatives, goal)
    :came_home => :brought_home(relatives)
    else => self
  }
}

pub fn Household.has_fled(self) -> Bool { @diary.any(entry => entry.event is :fled_dam(_, _)) }

pub fn Goal.address(self, traveler: HouseholdId) -> HouseholdId {
  match self {
    :shelter(shelter) => keeper_of(shelter)
    :relative(elder) => elder
    :home => traveler
  }
}
