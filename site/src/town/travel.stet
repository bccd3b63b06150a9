// Setting out, driving and arriving. This is where what people believe meets what's so.
import ./beliefs { Report }
import ./choice { Party, choose_shelter, seems_safe }
import ./clock { tick }
import ./conduct { Outlook, destination, leg_under_way }
import ./facts { Subject }
import ./geography { Area, Shelter }
import ./household { Goal, Household }
import ./intent { next_journey }
import ./roster { HouseholdId, home_area, is_elder, keeper_of, shelter_at, size }
import ./routes { Leg }
import ./town { Town, see_together }

const extra_patience_if_power_is_coming = 180
const setbacks_before_giving_up = 2

spec fn outlook_of(town: Town, id: HouseholdId) -> Outlook {
  Outlook {
    id,
    household: town.households[id],
    people: town.party_size(id),
    is_passenger: is_elder(id) and town.companions[id] is not none,
    patience: town.storm.traits[id].patience,
    is_warm: town.is_warm(id),
    beliefs: town.beliefs(id),
  }
}

pub spec fn changes_only_party_of(id: HouseholdId, before: Town, after: Town) -> Bool {
  every other: HouseholdId {
    other == id
      or after.companions[id] == other
      or identical(after.households[other], before.households[other])
  }
}

// The same, but for one line in the diary of a keeper at home, which says that this party came.
spec fn changes_only_party_and_door(id: HouseholdId, before: Town, after: Town) -> Bool {
  every other: HouseholdId {
    (earlier, later) = (before.households[other], after.households[other])
    other == id
      or after.companions[id] == other
      or identical(later, earlier)
      or (other % 6 == 0
        and earlier.place == :indoors(other)
        and later.diary.last() is some(entry)
        and entry.event is :let_in(guest, _) | :sent_away(guest, _, _)
        and guest == id
        and later.diary == earlier.diary + [entry]
        and identical(later, Household { ..earlier, diary: later.diary }))
  }
}

// If they've left a shelter, the last that they saw of it is how it stands without them.
pub spec fn remembers_beds_given_up(id: HouseholdId, before: Town, after: Town) -> Bool {
  if before.place(id) is :indoors(address)
      and after.place(id) != before.place(id)
      and shelter_at(address) is some(shelter) {
    after.seen[id].last() == Report { fact: :room(shelter, after.space_at(shelter)), at: after.now }
  }
}

pub fn move(edit town: Town, id: HouseholdId) {
  spec outlook = outlook_of(old town, id)
  spec before = outlook.household

  // Someone who's been taken along makes no move of their own.
  claim if outlook.is_passenger { identical(town, old town) }

  // Whether they leave, where they go and by which road all follow from their own outlook.
  claim if before.place is :indoors(address) {
    if outlook.plan_to_leave(address) is some(plan) {
      town.place(id) == :outside(home_area(address))
        and town.households[id].goal == :shelter(plan.shelter)
    } else {
      identical(town, old town)
    }
  }

  // Nobody leaves the warm because of the cold, so here it can only be the dam.
  claim if outlook.is_warm and town.place(id) != before.place {
    before.place.area() is some(area) and outlook.is_afraid_in(area)
  }

  claim if outlook.junction() is some(area) { outlook.is_way_on(area, town.households[id]) }

  // Between junctions they can turn round, but they keep to the same road and the same goal.
  claim if outlook.junction() is none and leg_under_way(before.place) is some(leg) {
    leg_under_way(town.place(id))?.road == leg.road and town.households[id].goal == before.goal
  }

  // Whatever the rules above say, nobody turns onto a road that they believe is closed, or makes
  // for a shelter without word that it has room.
  claim if outlook.junction() is not none and leg_under_way(town.place(id)) is some(leg) {
    not outlook.beliefs.newest_word_is(:road(leg.road, false))
  }

  // Nobody who's warned in time goes any further toward the wires.
  claim if outlook.is_warned() {
    leg_under_way(town.place(id)) != leg_under_way(before.place) and town.place(id) is not :ditch(_)
  }

  // They drive back as far as they came.
  claim if outlook.is_warned()
      and before.place is :driving(leg, minutes_along)
      and minutes_along > tick {
    town.place(id) == :driving(leg.reversed(), leg.road.minutes - minutes_along + tick)
  }

  claim if destination(before, town.households[id]) is some(:shelter(shelter))
      and before.goal != :shelter(shelter) {
    seems_safe(shelter, outlook.people, outlook.beliefs)
  }

  // Nobody walks out on someone old who's at home.
  claim if before.place is :indoors(address)
      and is_elder(address)
      and not is_elder(id)
      and (old town).place(address) == before.place
      and (old town).companions[id] is none
      and (old town).companions[address] is none {
    town.place(address) == town.place(id)
  }

  claim changes_only_party_and_door(id, old town, town)
  claim remembers_beds_given_up(id, old town, town)

  if town.leader(id) != id { return }
  match town.place(id) {
    :indoors(address) => consider_leaving(edit town, id, address)
    :outside(area) => press_on(edit town, id, area)
    :driving(leg, minutes_along) if is_warned(town, id, leg, minutes_along) =>
      heed_warning(edit town, id, leg, minutes_along)
    :driving(leg, minutes_along) => drive(edit town, id, leg, minutes_along + tick)
    :ditch(_) => {}
  }
}

pub fn has_given_up_driving(town: Town, id: HouseholdId) -> Bool {
  setbacks = town.households[id].diary.count(
    entry => entry.event is :turned_back(_) | :slid_off(_) | :turned_away(_, _)
  )
  setbacks >= setbacks_before_giving_up
}

fn party(town: Town, id: HouseholdId, area: Area) -> Party {
  claim result == outlook_of(town, id).party(area)

  Party {
    area,
    size: town.party_size(id),
    will_drive: not is_elder(id) and not has_given_up_driving(town, id),
  }
}

spec fn flights(town: Town, id: HouseholdId) -> Int {
  town.households[id].diary.count(entry => entry.event is :fled_dam(_, _))
}

fn consider_leaving(edit town: Town, id: HouseholdId, address: HouseholdId) {
  proved require town.place(id) == :indoors(address)
  spec outlook = outlook_of(old town, id)

  // They're put down as fleeing exactly when they go, and the cold wouldn't have sent them.
  claim if town.place(id) != :indoors(address) and not outlook.is_too_cold() {
    flights(town, id) == flights(old town, id) + 1 and outlook.is_afraid_in(home_area(address))
  } else {
    flights(town, id) == flights(old town, id)
  }

  area = home_area(address)
  is_keeping_shelter = address == id and shelter_at(address) is not none and town.is_warm(id)
  if is_keeping_shelter { return }

  // This only saves time. Gathering beliefs is slow, and no belief can move people who still have
  // patience left and are away from the river.
  overdue = town.households[id].chill - town.storm.traits[id].patience
  if overdue < 0 and not area.is_riverside { return }

  beliefs = town.beliefs(id)
  extra_patience = if beliefs.expects_power() { extra_patience_if_power_is_coming } else { 0 }
  is_too_cold = not town.is_warm(id) and overdue >= extra_patience
  is_afraid = area.is_riverside and beliefs.fears_flood()
  if not is_too_cold and not is_afraid { return }
  plan = choose_shelter(party(town, id, area), beliefs) else return
  if not is_too_cold {
    town.note(id, :fled_dam(address, broadcast_behind(town, id, :flood)))
  }

  set_out(edit town, id, area, :shelter(plan.shelter))
}

pub fn set_out(edit town: Town, id: HouseholdId, area: Area, goal: Goal) {
  proved require town.place(id).area() == area
  claim town.place(id) == :outside(area) and town.households[id].goal == goal
  claim town.companions[id] == ((old town).elder_to_take(id) else (old town).companions[id])
  claim changes_only_party_of(id, old town, town) and flights(town, id) == flights(old town, id)
  claim remembers_beds_given_up(id, old town, town)

  nearby = area.shelter()
  was_in_shelter = town.place(id) == :indoors(keeper_of(nearby))
  town.take_along(id)
  offer = if goal is :shelter(shelter) { broadcast_behind(town, id, :room(shelter)) } else { none }
  town.note_together(id, :set_out(goal, offer))
  town.set_goal(id, goal)
  town.put(id, :outside(area))

  // They count the beds once they're out, so that their own are among the free ones.
  if was_in_shelter {
    see_together(edit town, id, :room(nearby, town.space_at(nearby)))
  }
}

// The broadcast that's their newest word on a subject, unless that's something they saw.
fn broadcast_behind(town: Town, id: HouseholdId, subject: Subject) -> Int? {
  reason = try town.beliefs(id).latest(subject)
  town.broadcasts.find_where(
    broadcast => broadcast.has_reached(id) and broadcast.report() == reason
  )
}

fn press_on(edit town: Town, id: HouseholdId, area: Area) {
  proved require town.place(id) == :outside(area)
  claim outlook_of(old town, id).is_way_on(area, town.households[id])
  claim changes_only_party_and_door(id, old town, town) and town.companions == old town.companions
  claim town.place(id) is not :ditch(_)
  claim town.households[id].diary.size > old town.households[id].diary.size
    or town.households[id].diary == old town.households[id].diary

  goal = town.households[id].goal
  journey = next_journey(id, party(town, id, area), goal, town.beliefs(id)) else {
    town.set_goal(id, none)
    return
  }

  if goal != journey.goal { set_out(edit town, id, area, journey.goal) }
  if journey.route.legs.first() is some(leg) {
    town.put(id, :driving(leg, 0))
  } else {
    arrive(edit town, id, journey.goal)
  }
}

fn is_warned(town: Town, id: HouseholdId, leg: Leg, minutes_along: Int) -> Bool {
  minutes_along < leg.road.minutes / 2 and town.beliefs(id).holds(:road(leg.road, false))
}

// They turned as soon as they heard, and have spent this tick driving back.
fn heed_warning(edit town: Town, id: HouseholdId, leg: Leg, minutes_along: Int) {
  proved require town.place(id) == :driving(leg, minutes_along)
  claim changes_only_party_and_door(id, old town, town) and town.place(id) is not :ditch(_)
  claim if minutes_along > tick {
    town.place(id) == :driving(leg.reversed(), leg.road.minutes - minutes_along + tick)
      and town.households[id].goal == old town.households[id].goal
  } else {
    outlook_of(old town, id).is_way_on(leg.from, town.households[id])
  }

  town.note_together(id, :heeded_warning(leg, minutes_along))
  if minutes_along > tick {
    town.put(id, :driving(leg.reversed(), leg.road.minutes - minutes_along + tick))
  } else {
    town.put(id, :outside(leg.from))
    prove identical(town.beliefs(id), (old town).beliefs(id))
    prove town.party_size(id) == (old town).party_size(id)
    press_on(edit town, id, leg.from)
  }
}

// Whatever has fallen across a road lies halfway along it.
fn drive(edit town: Town, id: HouseholdId, leg: Leg, minutes_along: Int) {
  road = leg.road
  town.put(id, :driving(leg, minutes_along))
  if minutes_along == road.minutes {
    town.put(id, :outside(leg.to()))
    press_on(edit town, id, leg.to())
  } else if minutes_along == road.minutes / 2 {
    is_open = town.storm.is_open(road, town.now)
    see_together(edit town, id, :road(road, is_open))
    if not is_open { brake(edit town, id, leg) }
  }
}

fn brake(edit town: Town, id: HouseholdId, leg: Leg) {
  if town.storm.happens(:skid, id, town.now) {
    town.put(id, :ditch(leg))
    town.note_together(id, :slid_off(leg.road))
  } else {
    turn_around(edit town, id, leg)
    town.note_together(id, :turned_back(leg.road))
  }
}

pub fn turn_around(edit town: Town, id: HouseholdId, leg: Leg) {
  town.put(id, :driving(leg.reversed(), leg.road.minutes / 2))
}

fn arrive(edit town: Town, id: HouseholdId, goal: Goal) {
  proved require town.place(id) == :outside(home_area(goal.address(id)))
  claim destination(old town.households[id], town.households[id]) == goal
  claim town.households[id].diary.size > old town.households[id].diary.size
  claim town.households[id].goal is none and leg_under_way(town.place(id)) is none
  claim changes_only_party_and_door(id, old town, town) and town.companions == old town.companions

  town.set_goal(id, none)
  match goal {
    :shelter(shelter) => ask_for_beds(edit town, id, shelter)
    :relative(elder) => find_relative(edit town, id, elder)
    :home => {
      town.put(id, :indoors(id))
      town.note_together(id, :came_home)
    }
  }
}

// A party is never split up, so it's turned away unless there's a bed for each of them.
fn ask_for_beds(edit town: Town, id: HouseholdId, shelter: Shelter) {
  proved require town.place(id) == :outside(shelter.area)
  spec people = size(id) + ((old town).companions[id].map(size) else 0)
  claim (town.place(id) == :indoors(keeper_of(shelter)))
    == ((old town).space_at(shelter) is :beds(free) and free >= people)

  space = town.space_at(shelter)
  if space is :beds(free) and free >= town.party_size(id) {
    town.put(id, :indoors(keeper_of(shelter)))
    town.note_together(id, :admitted(shelter))
  } else {
    town.note_together(id, :turned_away(shelter, space))
  }

  see_together(edit town, id, :room(shelter, town.space_at(shelter)))
}

// If nobody's in, there's a note on the door.
fn find_relative(edit town: Town, id: HouseholdId, elder: HouseholdId) {
  proved require town.place(id) == :outside(home_area(elder))

  was_there = town.place(elder) == :indoors(elder)
  town.note(id, :reached_relative(elder, was_there))
  town.see(id, :welfare(elder, :safe))
  if was_there {
    town.put(id, :indoors(elder))
    town.tell(id, elder)
  }
}
