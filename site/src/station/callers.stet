// Who has reason to ring the station just now. These calls are how the host learns what came of a
// broadcast.
import ../town/facts { Fact }
import ../town/geography { Shelter }
import ../town/household { Event }
import ../town/roster {
  HouseholdId, every_household, headcount, home_area, is_elder, keeper_of, shelter_at,
}
import ../town/sight { in_view_of }
import ../town/town { Town }
import ../town/witnesses { is_fresh, is_ordinary, objectors, witnesses_of_fallen_lines }
import ./call { Call, Kind }

const chill_before_ringing = 90

pub fn would_be_calls(town: Town) -> List<Call> {
  calls = Shelter.all.filter_map(shelter => from_keeper(town, shelter))
    + rumors(town)
    + witnesses_of_fallen_lines(town).map(one => dial(town, one.id, :witness, one.fact))
    + worries(town)
    + objectors(town).map(one => dial(town, one.id, :objection, one.fact))
    + every_household.flat_map(id => recent_news(town, id))
    + every_household.filter_map(id => trouble(town, id))
  calls.filter(
    call => not is_elder(call.caller) and (call.place is :indoors(_) or call.kind == :stuck)
  )
}

fn dial(town: Town, caller: HouseholdId, kind: Kind, says: Fact) -> Call {
  // Every call is made here, and only people who fled the dam ring to say so.
  proved require kind != :fled
    or any entry in town.households[caller].diary { entry.event is :fled_dam(_, _) }

  Call {
    kind,
    caller,
    place: town.place(caller),
    at: town.now,
    says,
    party_size: town.party_size(caller),
  }
}

fn from_keeper(town: Town, shelter: Shelter) -> Call? {
  keeper = keeper_of(shelter)
  space = town.space_at(shelter)
  if space == :unheated { return none }
  if space.imagined_beds() >= 5 { return dial(town, keeper, :offer, :room(shelter, :plenty)) }

  is_turning_away = every_household.any(
    id => recent_events(town, id).any(event => event is :turned_away(door, _) and door == shelter)
  )
  if not is_turning_away { return none }
  Call {
    ..dial(town, keeper, :swamped, :room(shelter, :full)),
    crowd: people_who_came(town, shelter),
  }
}

fn people_who_came(town: Town, shelter: Shelter) -> Int {
  headcount(
    every_household.filter(
      id => town.households[id].diary.any(
        entry => entry.event is :admitted(door) | :turned_away(door, _) and door == shelter
      )
    )
  )
}

fn rumors(town: Town) -> List<Call> {
  var calls = List<Call>()
  for i, rumor in town.storm.rumors {
    if not is_fresh(town, rumor.at) { continue }

    // Someone who could see for themselves wouldn't need a rumor.
    gossips = every_household.filter(
      id => is_ordinary(id) and not in_view_of(home_area(id)).has(rumor.fact.subject())
    )
    if town.storm.pick(gossips, 0, i) is some(gossip) {
      calls.push(dial(town, gossip, :rumor, rumor.fact))
    }
  }

  calls
}

fn worries(town: Town) -> List<Call> {
  var calls = List<Call>()
  for worry in town.storm.worries {
    if not worry.is_waiting_for_news(town.now) { continue }
    if town.beliefs(worry.relative).about(:welfare(worry.elder)) is not none { continue }
    calls.push(dial(town, worry.relative, :worried, :welfare(worry.elder, :needs_visit(false))))
  }

  calls
}

fn recent_events(town: Town, id: HouseholdId) -> List<Event> {
  town.households[id].diary.filter_map(entry => if entry.at > 0 and is_fresh(town, entry.at) {
    entry.event
  } else {
    none
  })
}

fn recent_news(town: Town, id: HouseholdId) -> List<Call> {
  recent_events(town, id).filter_map(event => call_about(town, id, event))
}

fn call_about(town: Town, id: HouseholdId, event: Event) -> Call? {
  match event {
    :turned_back(road) | :pulled_out(road, _) => dial(town, id, :turned_back, :road(road, false))
    :turned_away(shelter, :unheated) => dial(town, id, :turned_away, :room(shelter, :unheated))
    :turned_away(shelter, _) => dial(town, id, :turned_away, :room(shelter, :full))
    :admitted(shelter) => from_guest(town, id, shelter)
    :lost_heat(address) if address == id =>
      dial(town, id, :heat_failed, :room(try shelter_at(id), :unheated))
    :took_in(guest) => dial(town, id, :took_in, :welfare(guest, :safe))
    :towed(driver) => dial(town, id, :towed, :welfare(driver, :safe))
    :reached_relative(elder, false) => dial(town, id, :searched, :welfare(elder, :safe))
    else => none
  }
}

fn from_guest(town: Town, id: HouseholdId, shelter: Shelter) -> Call? {
  if town.place(id) != :indoors(keeper_of(shelter)) or not town.is_warm(id) { return none }
  if town.households[id].has_fled() and town.beliefs(id).fears_flood() {
    return dial(town, id, :fled, :flood(true))
  }

  was_sent_by_station = town.households[id].diary.any(
    entry => entry.event is :set_out(:shelter(goal), some(_)) and goal == shelter
  )
  if not was_sent_by_station { return none }
  dial(
    town,
    id,
    :thanks,
    :room(shelter, if town.space_at(shelter) == :full { :full } else { :plenty }),
  )
}

fn trouble(town: Town, id: HouseholdId) -> Call? {
  if town.place(id) is :ditch(_) { return dial(town, id, :stuck, :welfare(id, :in_ditch(none))) }
  if town.place(id) != :indoors(id) or town.households[id].chill < chill_before_ringing {
    return none
  }

  if town.beliefs(id).expects_power() { return dial(town, id, :waiting, :power(true)) }
  dial(town, id, :freezing, :welfare(id, :needs_visit(false)))
}
