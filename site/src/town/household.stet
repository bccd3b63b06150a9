// One household's state, and its record of the night.
import ./facts { Space }
import ./geography { Road, Shelter }
import ./place { Place }
import ./roster { HouseholdId, keeper_of, shelter_at }
import ./routes { Leg }

pub type Goal = shelter(Shelter) | relative(HouseholdId) | home

// When a household sets out because of something that was on air, `broadcast` is its number. It
// has fled the dam only if nothing else would have sent it out then.
pub type Event =
  | lost_heat(address: HouseholdId)
  | fled_dam(address: HouseholdId, broadcast: Int?)
  | set_out(goal: Goal, broadcast: Int?)
  | left_with(HouseholdId)
  | went_along(relatives: HouseholdId, goal: Goal)
  | heeded_warning(leg: Leg, minutes_along: Int)
  | turned_back(Road)
  | slid_off(Road)
  | pulled_out(road: Road, helper: HouseholdId)
  | towed(HouseholdId)
  | admitted(Shelter)
  | turned_away(shelter: Shelter, space: Space)
  | came_home
  | brought_home(relatives: HouseholdId)
  | had_no_way_to(elder: HouseholdId)
  | reached_relative(elder: HouseholdId, was_there: Bool)
  | visited(helper: HouseholdId)
  | taken_in(host: HouseholdId)
  | took_in(HouseholdId)
  | looked_in(elder: HouseholdId, was_warm: Bool)
  | looked_in_on_by(neighbor: HouseholdId)
  | fetched(elder: HouseholdId, address: HouseholdId)
  | fetched_by(neighbor: HouseholdId, address: HouseholdId)
  | let_in(guest: HouseholdId, passenger: HouseholdId?)
  | let_in_fetched(elder: HouseholdId, neighbor: HouseholdId)
  | sent_away(guest: HouseholdId, passenger: HouseholdId?, space: Space)

pub data Entry { at: Int, event: Event }

pub data Snapshot { place: Place, is_warm: Bool }

pub data Household {
  place: Place,
  goal: Goal? = none,
  // The minutes since they were last warm.
  chill: Int = 0,
  diary: List<Entry> = [],
  // There's one snapshot for each tick so far, from the start of the night.
  trail: List<Snapshot> = [],
}

// What something that these relatives did was to the old person with them, who made no choice and
// may have heard nothing.
pub fn Event.for_passenger_of(self, relatives: HouseholdId) -> Event {
  match self {
    :set_out(goal, _) => :went_along(relatives, goal)
    :came_home => :brought_home(relatives)
    else => self
  }
}

// If this brought a party to a shelter's door, it returns the keeper and what it was to them. A
// keeper who did the fetching has it in their diary already.
pub fn Event.for_keeper(
  self,
  guest: HouseholdId,
  passenger: HouseholdId?,
) -> (HouseholdId, Event)? {
  match self {
    :admitted(shelter) => (keeper_of(shelter), :let_in(guest, passenger))
    :turned_away(shelter, space) => (keeper_of(shelter), :sent_away(guest, passenger, space))
    :fetched_by(neighbor, address) if shelter_at(address) is not none and neighbor != address =>
      (address, :let_in_fetched(guest, neighbor))
    else => none
  }
}

pub fn Event.is_answering_door(self) -> Bool {
  self is :let_in(_, _) | :let_in_fetched(_, _) | :sent_away(_, _, _)
}

pub fn Household.has_fled(self) -> Bool { @diary.any(entry => entry.event is :fled_dam(_, _)) }

pub fn Goal.address(self, traveler: HouseholdId) -> HouseholdId {
  match self {
    :shelter(shelter) => keeper_of(shelter)
    :relative(elder) => elder
    :home => traveler
  }
}
