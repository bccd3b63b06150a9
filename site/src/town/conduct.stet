// How a household ought to behave, for the claims in travel.stet. Nothing here is given the town,
// so none of it can depend on a broadcast that went unheard, or on how a road or a room really is.
import ./beliefs { Beliefs }
import ./choice { Party, Plan, choose_shelter }
import ./clock { tick }
import ./geography { Area }
import ./household { Goal, Household }
import ./intent { next_journey }
import ./place { Place }
import ./roster { HouseholdId, PartySize, home_area, is_elder, shelter_at }
import ./routes { Leg }

// All that a household has to go on. `people` counts an old person who's with them, or would be.
pub spec data Outlook {
  id: HouseholdId,
  household: Household,
  people: PartySize,
  is_passenger: Bool,
  patience: Int,
  is_warm: Bool,
  beliefs: Beliefs,
}

pub spec fn Outlook.party(self, area: Area) -> Party {
  setbacks = @household.diary.count(
    entry => entry.event is :turned_back(_) | :slid_off(_) | :turned_away(_, _)
  )
  Party { area, size: @people, will_drive: not is_elder(@id) and setbacks < 2 }
}

pub spec fn Outlook.is_too_cold(self) -> Bool {
  extra_patience = if @beliefs.newest_word_is(:power(true)) { 180 } else { 0 }
  not @is_warm and @household.chill >= @patience + extra_patience
}

pub spec fn Outlook.is_afraid_in(self, area: Area) -> Bool {
  area.is_riverside and @beliefs.newest_word_is(:flood(true))
}

// They leave when they've been cold for too long or fear the dam, but keepers stay while there's
// heat.
pub spec fn Outlook.plan_to_leave(self, address: HouseholdId) -> Plan? {
  area = home_area(address)
  has_reason = @is_too_cold() or @is_afraid_in(area)
  is_keeping_shelter = address == @id and shelter_at(address) is not none and @is_warm
  if @is_passenger or is_keeping_shelter or not has_reason { return none }
  choose_shelter(@party(area), @beliefs)
}

// Whether `after` has them on the first road of the journey that they'd choose, or at its end.
pub spec fn Outlook.is_way_on(self, area: Area, after: Household) -> Bool {
  journey = next_journey(@id, @party(area), @household.goal, @beliefs)
  destination(@household, after) == journey?.goal
    and leg_under_way(after.place) == journey?.route.legs.first()
}

// Whether they're short of halfway along a road that they believe is closed.
pub spec fn Outlook.is_warned(self) -> Bool {
  not @is_passenger
    and @household.place is :driving(leg, minutes_along)
    and minutes_along < leg.road.minutes / 2
    and @beliefs.newest_word_is(:road(leg.road, false))
}

// The junction at which they have a choice to make in this tick.
pub spec fn Outlook.junction(self) -> Area? {
  if @is_passenger { return none }
  match @household.place {
    :outside(area) => area
    :driving(leg, minutes_along) if @is_warned() and minutes_along <= tick => leg.from
    :driving(leg, minutes_along) if minutes_along + tick == leg.road.minutes => leg.to()
    else => none
  }
}

// Where they're bound after a move, or else the door that it brought them to.
pub spec fn destination(before: Household, after: Household) -> Goal? {
  if after.goal is not none or after.diary.size <= before.diary.size { return after.goal }
  match after.diary[after.diary.size - 1].event {
    :admitted(shelter) | :turned_away(shelter, _) => :shelter(shelter)
    :reached_relative(elder, _) => :relative(elder)
    :came_home => :home
    else => none
  }
}

pub spec fn leg_under_way(place: Place) -> Leg? {
  if place is :driving(leg, _) | :ditch(leg) { leg } else { none }
}
