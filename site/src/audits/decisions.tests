// An audit of every decision that a household makes in a night, against the model in minds.tests.
import ../town/clock { tick }
import ../town/geography { Area, Shelter }
import ../town/helping
import ../town/household { Event, Goal }
import ../town/place { Place }
import ../town/roster { HouseholdId, home_area, is_elder }
import ../town/routes { Leg }
import ../town/simulation { pass_tick_with }
import ../town/town { Town }
import ../town/travel
import ./flights { flight_if_leaving }
import ./hosts { Show }
import ./minds { Mind, has_left_with_someone, is_too_cold, is_visiting, read_mind }
import ./reruns { rerun }

pub fn audit_decisions(show: Show) { rerun(show, town => pass_tick_with(edit town, audit_turn)) }

fn audit_turn(edit town: Town, id: HouseholdId) {
  place = copy town.place(id)
  audit_worry(edit town, id)
  audit_move(edit town, id)
  audit_beds_given_up(town, id, place)
}

fn knows_how_it_stands(town: Town, id: HouseholdId, shelter: Shelter) -> Bool {
  read_mind(town, id).believes(:room(shelter, town.space_at(shelter)))
}

// Whatever sent them out of a warm shelter, they know how many beds it has without them.
fn audit_beds_given_up(town: Town, id: HouseholdId, place_before: Place) {
  :indoors(address) = place_before else return
  if address % 6 != 0 or not town.is_heated(address) or town.place(id) == place_before { return }
  expect knows_how_it_stands(town, id, home_area(address).shelter())
}

// Makes the household's move, and returns what it wrote in its diary.
fn move_and_watch(edit town: Town, id: HouseholdId) -> List<Event> {
  known = town.households[id].diary.size
  travel.move(edit town, id)
  town.households[id].diary[known..].map(entry => entry.event)
}

// They make for the best shelter that they believe in, and put it down to their newest word of it.
fn audit_new_shelter(event: Event?, mind: Mind, appeal: fn(Shelter) -> Int?) {
  expect event is some(:set_out(:shelter(shelter), cause))
    and mind.beds_at(shelter) >= mind.people
    and appeal(shelter) == Shelter.all.filter_map(other => appeal(other)).max()
    and mind.newest.get(:room(shelter)) is some(word)
    and cause == word.broadcast
}

fn audit_indoors(edit town: Town, id: HouseholdId, address: HouseholdId) {
  (mind, area) = (read_mind(town, id), home_area(address))
  expect if address % 6 == 0 { knows_how_it_stands(town, id, area.shelter()) }
  has_reason = is_too_cold(town, mind) or mind.fears_for(area)
  is_keeping_shelter = address == id and id % 6 == 0 and town.is_warm(id)
  var first_events = List<Event>()
  if flight_if_leaving(town, id) is some(flight) {
    first_events.push(:fled_dam(address, flight.warning))
  }

  if is_visiting(town, id) { first_events.push(:left_with(address)) }
  events = move_and_watch(edit town, id)
  if has_reason and not is_keeping_shelter and mind.best_appeal(area) is not none {
    expect events[..events.size - 1] == first_events
    audit_new_shelter(events.last(), mind, shelter => mind.appeal(shelter, area))
    expect town.place(id) == :outside(area)
  } else {
    expect events.is_empty() and town.place(id) == :indoors(address)
  }
}

fn audit_junction(edit town: Town, id: HouseholdId, area: Area) {
  (mind, goal) = (read_mind(town, id), copy town.households[id].goal)
  events = move_and_watch(edit town, id)
  audit_way_on(town, mind, area, goal, events)
}

// `mind` and `goal` are as they were before the move, and `events` are what it has led to since
// they came to this junction.
fn audit_way_on(town: Town, mind: Mind, area: Area, take goal: Goal?, events: [Event]) {
  id = mind.id
  if goal is some(current) and mind.would_keep_to(current, area) {
    expect not events.any(event => event is :set_out(_, _))
  } else if mind.best_appeal(area) is not none {
    audit_new_shelter(events.first(), mind, shelter => mind.appeal(shelter, area))
  } else if mind.would_keep_to(:home, area) {
    expect events.first() == :set_out(:home, none)
  } else if Shelter.all.any(shelter => mind.last_resort(shelter, area) is not none) {
    audit_new_shelter(events.first(), mind, shelter => mind.last_resort(shelter, area))
  } else {
    expect events.is_empty() and town.place(id) == :outside(area)
    return
  }

  if events.first() is some(:set_out(chosen, _)) { goal = chosen }
  target = mind.area_of(goal else panic("they were going somewhere"))
  if target == area {
    expect town.place(id).area() == area and not events.is_empty()
    expect if goal is some(:shelter(shelter)) { knows_how_it_stands(town, id, shelter) }
    return
  }

  // The road starts here, seems open, and is on the quickest way that seems open.
  expect town.place(id) is :driving(leg, 0)
    and leg.from == area
    and leg.road.touches(area)
    and not mind.believes(:road(leg.road, false))
    and mind.minutes(leg.to(), target).map(rest => leg.road.minutes + rest)
      == mind.minutes(area, target)
}

// They go back the way that they came, with no mishap and nothing seen of the road.
fn audit_turning_round(edit town: Town, id: HouseholdId, leg: Leg, along: Int) {
  (mind, goal) = (read_mind(town, id), copy town.households[id].goal)
  events = move_and_watch(edit town, id)
  expect events.first() == :heeded_warning(leg, along)
  expect read_mind(town, id).newest.get(:road(leg.road)) == mind.newest.get(:road(leg.road))
  if along <= tick {
    audit_way_on(town, mind, leg.from, goal, events[1..])
  } else {
    expect events.size == 1 and town.households[id].goal == goal
    expect town.place(id)
      == :driving(Leg { road: leg.road, from: leg.to() }, leg.road.minutes - along + tick)
  }
}

fn audit_move(edit town: Town, id: HouseholdId) {
  if is_elder(id) and has_left_with_someone(town, id) {
    place = copy town.place(id)
    expect move_and_watch(edit town, id).is_empty() and town.place(id) == place
    return
  }

  match copy town.place(id) {
    :indoors(address) => audit_indoors(edit town, id, address)
    :outside(area) => audit_junction(edit town, id, area)
    :driving(leg, along)
      if 2 * along < leg.road.minutes and read_mind(town, id).believes(:road(leg.road, false)) =>
        audit_turning_round(edit town, id, leg, along)
    :driving(leg, along) if along + tick == leg.road.minutes =>
      audit_junction(edit town, id, leg.to())
    :driving(leg, along) => {
      events = move_and_watch(edit town, id)
      is_halfway = 2 * (along + tick) == leg.road.minutes
      is_open = town.storm.is_open(leg.road, town.now)
      expect if is_halfway { read_mind(town, id).believes(:road(leg.road, is_open)) }
      if is_halfway and not is_open {
        expect events == [:turned_back(leg.road)] or events == [:slid_off(leg.road)]
      } else {
        expect events.is_empty() and town.place(id) == :driving(leg, along + tick)
      }
    }
    :ditch(leg) => {
      expect move_and_watch(edit town, id).is_empty() and town.place(id) == :ditch(leg)
    }
  }
}

fn audit_worry(edit town: Town, id: HouseholdId) {
  (place, known) = (copy town.place(id), town.households[id].diary.size)
  var expected = List<Event>()
  for worry in town.storm.worries {
    if worry.relative != id or town.now != worry.at + 120 { continue }
    :indoors(address) = place else continue
    mind = read_mind(town, id)
    if mind.believes(:welfare(worry.elder, :safe)) { continue }
    has_way = mind.minutes(home_area(address), home_area(worry.elder)) is not none
    expected.push(
      if has_way { :set_out(:relative(worry.elder), none) } else { :had_no_way_to(worry.elder) }
    )
  }

  helping.consider_going_to_look(edit town, id)
  expect town.households[id].diary[known..].map(entry => entry.event) == expected
  expect (town.place(id) != place) == expected.any(event => event is :set_out(_, _))
}
