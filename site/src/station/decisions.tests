// An audit of every decision in a night. It works out what each household believed, and what it
// should have made of that, with none of the logic in beliefs, choice, intent or routes.
import ../town/beliefs { Report }
import ../town/clock { tick }
import ../town/facts { Fact, Subject }
import ../town/geography { Area, Road, Shelter }
import ../town/helping
import ../town/household { Event, Goal }
import ../town/looking_in { look_in }
import ../town/place { Place }
import ../town/roster { HouseholdId, every_household, home_area, is_elder, keeper_of, size }
import ../town/routes { Leg, least_minutes }
import ../town/sight { look }
import ../town/simulation { end_tick, nightfall, prepare_to_move }
import ../town/town { Town }
import ../town/travel
import ./callers { would_be_calls }
import ./night { Note }

// `broadcast` is none for something that they saw.
data Word { report: Report, broadcast: Int? }

data Mind { id: HouseholdId, people: Int, newest: Map<Subject, Word>, will_drive: Bool }

fn has_left_with_someone(town: Town, id: HouseholdId) -> Bool {
  town.households[id].diary.any(entry => entry.event is :left_with(_))
}

// Whether these are relatives in an old person's house, with the old person in it.
fn is_visiting(town: Town, id: HouseholdId) -> Bool {
  town.storm.worries.any(
    worry => worry.relative == id
      and [id, worry.elder].all(one => town.place(one) == :indoors(worry.elder))
  )
}

fn read_mind(town: Town, id: HouseholdId) -> Mind {
  var words = List<Word>()
  for i, broadcast in town.broadcasts {
    report = Report { fact: broadcast.fact, at: broadcast.at }
    if broadcast.hearings.has(id) { words.push(Word { report, broadcast: i }) }
  }

  // If they saw and heard the same thing in the same minute, the broadcast gets the credit.
  for report in town.seen[id] {
    if not words.any(word => word.report == report) { words.push(Word { report, broadcast: none }) }
  }

  var newest = Map<Subject, Word>()
  for word in words.sorted_by(word => word.report.at) { newest[word.report.fact.subject()] = word }
  setbacks = town.households[id].diary.count(
    entry => entry.event is :turned_back(_) | :slid_off(_) | :turned_away(_, _)
  )
  people = size(id) + if is_visiting(town, id) or has_left_with_someone(town, id) { 1 } else { 0 }
  Mind { id, people, newest, will_drive: not is_elder(id) and setbacks < 2 }
}

fn Mind.believes(self, fact: Fact) -> Bool { @newest.get(fact.subject())?.report.fact == fact }

fn Mind.beds_at(self, shelter: Shelter) -> Int {
  match @newest.get(:room(shelter))?.report.fact {
    some(:room(_, :plenty)) => 50
    some(:room(_, :beds(count))) => count
    else => 0
  }
}

fn Mind.minutes(self, from: Area, to: Area) -> Int? {
  least_minutes(from, to, Road.all.filter(road => @believes(:road(road, false))), [])
}

fn Mind.fears_for(self, area: Area) -> Bool { area.is_riverside and @believes(:flood(true)) }

fn Mind.would_stay_at(self, shelter: Shelter) -> Bool {
  @beds_at(shelter) >= @people and not @fears_for(shelter.area)
}

// This is none for a shelter that they wouldn't set out for.
fn Mind.appeal(self, shelter: Shelter, from: Area) -> Int? {
  if not @would_stay_at(shelter) or (shelter.area != from and not @will_drive) { return none }
  minutes = try @minutes(from, shelter.area)
  if minutes > 3 * @beds_at(shelter) { none } else { @beds_at(shelter) - minutes }
}

fn Mind.best_appeal(self, from: Area) -> Int? {
  Shelter.all.filter_map(shelter => @appeal(shelter, from)).max()
}

// The appeal of a shelter to a family that's stranded, which no distance or setback puts off.
fn Mind.last_resort(self, shelter: Shelter, from: Area) -> Int? {
  if is_elder(@id) or not @would_stay_at(shelter) { return none }
  @beds_at(shelter) - try @minutes(from, shelter.area)
}

fn Mind.area_of(self, goal: Goal) -> Area {
  match goal {
    :shelter(shelter) => shelter.area
    :relative(elder) => home_area(elder)
    :home => home_area(@id)
  }
}

fn Mind.would_keep_to(self, goal: Goal, from: Area) -> Bool {
  is_worthwhile = match goal {
    :shelter(shelter) => @would_stay_at(shelter)
    :relative(elder) => not @believes(:welfare(elder, :safe))
    :home => @best_appeal(from) is none
  }

  is_worthwhile and @minutes(from, @area_of(goal)) is not none
}

fn knows_how_it_stands(town: Town, id: HouseholdId, shelter: Shelter) -> Bool {
  read_mind(town, id).believes(:room(shelter, town.space_at(shelter)))
}

// Whatever sent them out of a warm shelter, they know how many beds it has without them.
fn audit_beds_given_up(town: Town, id: HouseholdId, place_before: Place) {
  :indoors(address) = place_before else return
  if address % 6 != 0 or not town.is_heated(address) or town.place(id) == place_before { return }
  expect knows_how_it_stands(town, id, home_area(address).shelter())
}

// Makes the household's move, and returns what it wrote in its diary.
fn move_and_watch(edit town: Town, id: HouseholdId) -> List<Event> {
  known = town.households[id].diary.size
  travel.move(edit town, id)
  town.households[id].diary[known..].map(entry => entry.event)
}

// They make for the best shelter that they believe in, and put it down to their newest word of it.
fn audit_new_shelter(event: Event?, mind: Mind, appeal: fn(Shelter) -> Int?) {
  expect event is some(:set_out(:shelter(shelter), cause))
    and mind.beds_at(shelter) >= mind.people
    and appeal(shelter) == Shelter.all.filter_map(other => appeal(other)).max()
    and mind.newest.get(:room(shelter)) is some(word)
    and cause == word.broadcast
}

// This goes by the record of the night, in which a stove counts however short the stay.
fn minutes_since_warm(town: Town, id: HouseholdId) -> Int {
  household = town.households[id]
  last_warm = household.trail.find_last_where(snapshot => snapshot.is_warm) else -1
  taken_in_at = household.diary.last_where(entry => entry.event is :taken_in(_))?.at else 0
  town.now - max(tick * (last_warm + 1), taken_in_at)
}

fn is_too_cold(town: Town, mind: Mind) -> Bool {
  patience = town.storm.traits[mind.id].patience + if mind.believes(:power(true)) { 180 } else { 0 }
  not town.is_warm(mind.id) and minutes_since_warm(town, mind.id) >= patience
}

fn audit_indoors(edit town: Town, id: HouseholdId, address: HouseholdId) {
  (mind, area) = (read_mind(town, id), home_area(address))
  expect if address % 6 == 0 { knows_how_it_stands(town, id, area.shelter()) }
  has_reason = is_too_cold(town, mind) or mind.fears_for(area)
  is_keeping_shelter = address == id and id % 6 == 0 and town.is_warm(id)
  var first_events = List<Event>()
  if flight_if_leaving(town, id) is some(flight) {
    first_events.push(:fled_dam(address, flight.warning))
  }

  if is_visiting(town, id) { first_events.push(:left_with(address)) }
  events = move_and_watch(edit town, id)
  if has_reason and not is_keeping_shelter and mind.best_appeal(area) is not none {
    expect events[..events.size - 1] == first_events
    audit_new_shelter(events.last(), mind, shelter => mind.appeal(shelter, area))
    expect town.place(id) == :outside(area)
  } else {
    expect events.is_empty() and town.place(id) == :indoors(address)
  }
}

fn audit_junction(edit town: Town, id: HouseholdId, area: Area) {
  (mind, goal) = (read_mind(town, id), copy town.households[id].goal)
  events = move_and_watch(edit town, id)
  audit_way_on(town, mind, area, goal, events)
}

// `mind` and `goal` are as they were before the move, and `events` are what it has led to since
// they came to this junction.
fn audit_way_on(town: Town, mind: Mind, area: Area, take goal: Goal?, events: [Event]) {
  id = mind.id
  if goal is some(current) and mind.would_keep_to(current, area) {
    expect not events.any(event => event is :set_out(_, _))
  } else if mind.best_appeal(area) is not none {
    audit_new_shelter(events.first(), mind, shelter => mind.appeal(shelter, area))
  } else if mind.would_keep_to(:home, area) {
    expect events.first() == :set_out(:home, none)
  } else if Shelter.all.any(shelter => mind.last_resort(shelter, area) is not none) {
    audit_new_shelter(events.first(), mind, shelter => mind.last_resort(shelter, area))
  } else {
    expect events.is_empty() and town.place(id) == :outside(area)
    return
  }

  if events.first() is some(:set_out(chosen, _)) { goal = chosen }
  target = mind.area_of(goal else panic("they were going somewhere"))
  if target == area {
    expect town.place(id).area() == area and not events.is_empty()
    expect if goal is some(:shelter(shelter)) { knows_how_it_stands(town, id, shelter) }
    return
  }

  // The road starts here, seems open, and is on the quickest way that seems open.
  expect town.place(id) is :driving(leg, 0)
    and leg.from == area
    and leg.road.touches(area)
    and not mind.believes(:road(leg.road, false))
    and mind.minutes(leg.to(), target).map(rest => leg.road.minutes + rest)
      == mind.minutes(area, target)
}

// They go back the way that they came, with no mishap and nothing seen of the road.
fn audit_turning_round(edit town: Town, id: HouseholdId, leg: Leg, along: Int) {
  (mind, goal) = (read_mind(town, id), copy town.households[id].goal)
  events = move_and_watch(edit town, id)
  expect events.first() == :heeded_warning(leg, along)
  expect read_mind(town, id).newest.get(:road(leg.road)) == mind.newest.get(:road(leg.road))
  if along <= tick {
    audit_way_on(town, mind, leg.from, goal, events[1..])
  } else {
    expect events.size == 1 and town.households[id].goal == goal
    expect town.place(id)
      == :driving(Leg { road: leg.road, from: leg.to() }, leg.road.minutes - along + tick)
  }
}

fn audit_move(edit town: Town, id: HouseholdId) {
  if is_elder(id) and has_left_with_someone(town, id) {
    place = copy town.place(id)
    expect move_and_watch(edit town, id).is_empty() and town.place(id) == place
    return
  }

  match copy town.place(id) {
    :indoors(address) => audit_indoors(edit town, id, address)
    :outside(area) => audit_junction(edit town, id, area)
    :driving(leg, along)
      if 2 * along < leg.road.minutes and read_mind(town, id).believes(:road(leg.road, false)) =>
        audit_turning_round(edit town, id, leg, along)
    :driving(leg, along) if along + tick == leg.road.minutes =>
      audit_junction(edit town, id, leg.to())
    :driving(leg, along) => {
      events = move_and_watch(edit town, id)
      is_halfway = 2 * (along + tick) == leg.road.minutes
      is_open = town.storm.is_open(leg.road, town.now)
      expect if is_halfway { read_mind(town, id).believes(:road(leg.road, is_open)) }
      if is_halfway and not is_open {
        expect events == [:turned_back(leg.road)] or events == [:slid_off(leg.road)]
      } else {
        expect events.is_empty() and town.place(id) == :driving(leg, along + tick)
      }
    }
    :ditch(leg) => {
      expect move_and_watch(edit town, id).is_empty() and town.place(id) == :ditch(leg)
    }
  }
}

fn audit_worry(edit town: Town, id: HouseholdId) {
  (place, known) = (copy town.place(id), town.households[id].diary.size)
  var expected = List<Event>()
  for worry in town.storm.worries {
    if worry.relative != id or town.now != worry.at + 120 { continue }
    :indoors(address) = place else continue
    mind = read_mind(town, id)
    if mind.believes(:welfare(worry.elder, :safe)) { continue }
    has_way = mind.minutes(home_area(address), home_area(worry.elder)) is not none
    expected.push(
      if has_way { :set_out(:relative(worry.elder), none) } else { :had_no_way_to(worry.elder) }
    )
  }

  helping.consider_going_to_look(edit town, id)
  expect town.households[id].diary[known..].map(entry => entry.event) == expected
  expect (town.place(id) != place) == expected.any(event => event is :set_out(_, _))
}

// Sends anyone who was asked to look, or to look in, in this minute to do it again.
pub fn repeat_looks(edit town: Town, notes: [Note]) {
  for note in notes {
    if note.at != town.now { continue }
    if note.fact is :welfare(elder, _) {
      expect look_in(edit town, note.witness, elder).news_of(elder) == note.fact
    } else {
      expect look(edit town, note.witness, note.fact.subject()) == note.fact
    }
  }
}

// `warning` is the broadcast that was their newest word of the dam.
pub data Flight { id: HouseholdId, at: Int, address: HouseholdId, warning: Int }

// What it would be if they left in their move, by when a relative would already have sent them out.
fn flight_if_leaving(town: Town, id: HouseholdId) -> Flight? {
  :indoors(address) = town.place(id) else return none
  mind = read_mind(town, id)
  if not mind.fears_for(home_area(address)) or is_too_cold(town, mind) { return none }
  warning = mind.newest.get(:flood)?.broadcast else panic("nobody can see the dam giving way")
  Flight { id, at: town.now, address, warning }
}

fn audit_calls_about_fleeing(town: Town, flights: [Flight]) {
  if not town.broadcasts.any(broadcast => broadcast.fact == :flood(true)) { return }
  for call in would_be_calls(town) {
    expect if call.kind == :fled { flights.any(flight => flight.id == call.caller) }
  }
}

// A party at the door of a keeper who's at home. `event` is what its leader made of it.
pub data Knock { keeper: HouseholdId, at: Int, party: List<HouseholdId>, event: Event }

// Where this household has just come to, in its move or by being fetched.
fn knock_just_now(town: Town, id: HouseholdId) -> Knock? {
  diary = town.households[id].diary
  entry = try diary.last()
  keeper = match entry.event {
    :admitted(shelter) | :turned_away(shelter, _) => keeper_of(shelter)
    :fetched_by(neighbor, address) if address % 6 == 0 and neighbor != address => address
    else => return none
  }

  others =
    diary.filter_map(earlier => if earlier.event is :left_with(other) { other } else { none })
  is_passenger = is_elder(id) and not others.is_empty()
  if entry.at != town.now or is_passenger or town.place(keeper) != :indoors(keeper) { return none }
  Knock { keeper, at: town.now, party: [id] + others, event: entry.event }
}

// What dawn ought to report.
pub data Findings { flights: List<Flight>, knocks: List<Knock> }

// Goes through a night again with the same broadcasts and looks, and stops at each decision.
pub fn audit_decisions(played: Town, notes: [Note]) -> Findings {
  var town = nightfall(played.storm), flights = List<Flight>(), knocks = List<Knock>()
  while town.now < played.now {
    for index, broadcast in played.broadcasts {
      if broadcast.at == town.now { town.air(broadcast.fact) }
      if broadcast.repeats.any(repeat => repeat.at == town.now) { town.repeat(index) }
    }

    repeat_looks(edit town, notes)
    knocks += every_household
      .filter_map(id => knock_just_now(town, id))
      .filter(knock => knock.event is :fetched_by(_, _))
    town.now += tick
    for id in every_household {
      prepare_to_move(edit town, id)
      place = copy town.place(id)
      audit_worry(edit town, id)
      leaving = flight_if_leaving(town, id)
      audit_move(edit town, id)
      audit_beds_given_up(town, id, place)
      if leaving is some(flight) and town.place(id) is :outside(_) { flights.push(flight) }
      if knock_just_now(town, id) is some(knock) { knocks.push(knock) }
    }

    end_tick(edit town)
    audit_calls_about_fleeing(town, flights)
  }

  // So it's the real night that was audited, and the host touched it in no other way.
  expect town == played
  Findings { flights, knocks }
}
