// Who has reason to ring the station just now. These calls are how the host learns what came of a
// broadcast.
import ../town/broadcast { is_last_heard }
import ../town/facts { Fact }
import ../town/geography { Area, Shelter }
import ../town/helping { minutes_before_going_to_look }
import ../town/household { Event }
import ../town/roster {
  HouseholdId, every_household, headcount, home_area, households_of, is_elder, keeper_of,
  shelter_at,
}
import ../town/sight { in_view_of, truth }
import ../town/town { Town }
import ./call { Call, Kind }

const minutes_news_stays_fresh = 70
const minutes_before_objecting = 35
const chill_before_ringing = 90

pub fn would_be_calls(town: Town) -> List<Call> {
  calls = Shelter.all.filter_map(shelter => from_keeper(town, shelter))
    + rumors(town)
    + fallen_lines(town)
    + worries(town)
    + objections(town)
    + every_household.flat_map(id => recent_news(town, id))
    + every_household.filter_map(id => trouble(town, id))
  calls.filter(
    call => not is_elder(call.caller) and (call.place is :indoors(_) or call.kind == :stuck)
  )
}

fn dial(town: Town, caller: HouseholdId, kind: Kind, says: Fact) -> Call {
  Call { kind, caller, place: town.place(caller), at: town.now, says }
}

fn from_keeper(town: Town, shelter: Shelter) -> Call? {
  keeper = keeper_of(shelter)
  space = town.space_at(shelter)
  if space == :unheated { return none }
  if space.imagined_beds() >= 5 { return dial(town, keeper, :offer, :room(shelter, :plenty)) }

  is_turning_away = every_household.any(
    id => recent_events(town, id).any(event => event is :turned_away(door, _) and door == shelter)
  )
  if not is_turning_away { return none }
  Call {
    ..dial(town, keeper, :swamped, :room(shelter, :full)),
    crowd: people_who_came(town, shelter),
  }
}

fn people_who_came(town: Town, shelter: Shelter) -> Int {
  headcount(
    every_household.filter(
      id => town.households[id].diary.any(
        entry => entry.event is :admitted(door) | :turned_away(door, _) and door == shelter
      )
    )
  )
}

fn is_ordinary(id: HouseholdId) -> Bool { shelter_at(id) is none and not is_elder(id) }

fn is_fresh(town: Town, at: Int) -> Bool { at <= town.now < at + minutes_news_stays_fresh }

fn rumors(town: Town) -> List<Call> {
  var calls = List<Call>()
  for i, rumor in town.storm.rumors {
    if not is_fresh(town, rumor.at) { continue }

    // Someone who could see for themselves wouldn't need a rumor.
    gossips = every_household.filter(
      id => is_ordinary(id) and not in_view_of(home_area(id)).has(rumor.fact.subject())
    )
    if town.storm.pick(gossips, 0, i) is some(gossip) {
      calls.push(dial(town, gossip, :rumor, rumor.fact))
    }
  }

  calls
}

// A household that's at home, with a view of the subject of this fact.
fn onlookers(town: Town, fact: Fact) -> List<HouseholdId> {
  areas = Area.all.filter(area => in_view_of(area).has(fact.subject()))
  areas.flat_map(households_of).filter(id => is_ordinary(id) and town.place(id) == :indoors(id))
}

fn fallen_lines(town: Town) -> List<Call> {
  var calls = List<Call>()
  for road, at in town.storm.road_closes_at {
    fact = Fact.road(road, false)
    if is_fresh(town, at) and town.storm.pick(onlookers(town, fact), 0, at) is some(witness) {
      calls.push(dial(town, witness, :witness, fact))
    }
  }

  calls
}

fn worries(town: Town) -> List<Call> {
  var calls = List<Call>()
  for worry in town.storm.worries {
    if not worry.at <= town.now < worry.at + minutes_before_going_to_look { continue }
    if town.beliefs(worry.relative).about(:welfare(worry.elder)) is not none { continue }
    calls.push(dial(town, worry.relative, :worried, :welfare(worry.elder, :needs_visit(false))))
  }

  calls
}

// Someone who can see that the last word they heard on a subject is wrong. They can't know of a
// correction that they missed.
fn objections(town: Town) -> List<Call> {
  var calls = List<Call>()
  for i, broadcast in town.broadcasts {
    if town.now < broadcast.at + minutes_before_objecting { continue }
    fact = truth(town, broadcast.fact.subject())
    if not fact.contradicts(broadcast.fact) { continue }
    objector =
      onlookers(town, fact).first_where(id => is_last_heard(town.broadcasts, i, id)) else continue
    calls.push(dial(town, objector, :objection, fact))
  }

  calls
}

fn recent_events(town: Town, id: HouseholdId) -> List<Event> {
  town.households[id].diary
    .filter(entry => entry.at > 0 and is_fresh(town, entry.at))
    .map(entry => entry.event)
}

fn recent_news(town: Town, id: HouseholdId) -> List<Call> {
  recent_events(town, id).filter_map(event => call_about(town, id, event))
}

fn call_about(town: Town, id: HouseholdId, event: Event) -> Call? {
  match event {
    :turned_back(road) | :pulled_out(road, _) => dial(town, id, :turned_back, :road(road, false))
    :turned_away(shelter, :unheated) => dial(town, id, :turned_away, :room(shelter, :unheated))
    :turned_away(shelter, _) => dial(town, id, :turned_away, :room(shelter, :full))
    :admitted(shelter) => from_guest(town, id, shelter)
    :lost_heat(address) if address == id =>
      dial(town, id, :heat_failed, :room(try shelter_at(id), :unheated))
    :took_in(guest) => dial(town, id, :took_in, :welfare(guest, :safe))
    :towed(driver) => dial(town, id, :towed, :welfare(driver, :safe))
    :reached_relative(elder, false) => dial(town, id, :searched, :welfare(elder, :safe))
    else => none
  }
}

fn from_guest(town: Town, id: HouseholdId, shelter: Shelter) -> Call? {
  if town.place(id) != :indoors(keeper_of(shelter)) or not town.is_warm(id) { return none }
  if home_area(id).is_riverside and town.beliefs(id).fears_flood() {
    return dial(town, id, :fled, :flood(true))
  }

  was_sent_by_station = town.households[id].diary.any(
    entry => entry.event is :set_out(:shelter(goal), some(_)) and goal == shelter
  )
  if not was_sent_by_station { return none }
  dial(
    town,
    id,
    :thanks,
    :room(shelter, if town.space_at(shelter) == :full { :full } else { :plenty }),
  )
}

fn trouble(town: Town, id: HouseholdId) -> Call? {
  if town.place(id) is :ditch(_) { return dial(town, id, :stuck, :welfare(id, :in_ditch(none))) }
  if town.place(id) != :indoors(id) or town.households[id].chill < chill_before_ringing {
    return none
  }

  if town.beliefs(id).expects_power() { return dial(town, id, :waiting, :power(true)) }
  dial(town, id, :freezing, :welfare(id, :needs_visit(false)))
}
