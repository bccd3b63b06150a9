// The town as it truly is. The host never sees this until dawn.
import ./beliefs { Beliefs, Report }
import ./broadcast { Broadcast, Chat, Hearing, reports_heard }
import ./clock { tick }
import ./facts { Fact, Space }
import ./geography { Area, Shelter }
import ./household { Entry, Event, Goal, Household, Snapshot }
import ./place { Place, are_neighbors }
import ./roster {
  HouseholdId, PartySize, every_household, headcount, home_area, household_count, is_elder,
  keeper_of, shelter_at, size,
}
import ./storm { Storm }

const places_by_a_stove = 5

pub type Households = List<Household> where it.size == household_count

pub type Sightings = List<List<Report>> where it.size == household_count

// Once relatives have taken an old person along, each is the other's companion.
pub type Companions = List<HouseholdId?> where it.size == household_count

// All that anyone knows is in `broadcasts` and `seen`, which only this file can write.
pub type Town {
  pub readonly storm: Storm,
  pub now: Int = 0,
  pub readonly households: Households,
  pub readonly broadcasts: List<Broadcast> = [],
  pub readonly seen: Sightings,
  pub readonly companions: Companions,
}
  claim every method except [air, repeat, tell] { identical(@broadcasts, old @broadcasts) }
  // Nothing ever changes what was said, or makes it newer.
  claim every method {
    every i, earlier in old @broadcasts {
      @broadcasts.get(i) is some(later) and later.fact == earlier.fact and later.at == earlier.at
    }
  }
  claim every method except [see] { @seen == old @seen }
  claim every method except [take_along] { @companions == old @companions }
  // A party is never apart, whatever moves it.
  claim every id: HouseholdId {
    if @companions[id] is some(other) {
      @households[other].place == @households[id].place
        and @companions[other] == id
        and is_elder(other) != is_elder(id)
    }
  }

pub fn Town.new(take storm: Storm) -> Town {
  claim result.broadcasts.is_empty() and result.seen.all(reports => reports.is_empty())

  Town {
    storm,
    households: every_household.map(id => Household { place: :indoors(id) }),
    seen: List.filled(household_count, []),
    companions: List.filled(household_count, none),
  }
}

pub fn Town.place(self, id: HouseholdId) -> Place { @households[id].place }

// Moves a household, along with its companion.
pub fn Town.put(edit self, id: HouseholdId, place: Place) {
  @households[id].place = place
  if @companions[id] is some(other) { @households[other].place = place }
}

// Moves a party into the warm, while the town is taking its turns. The cold that they've left stops
// counting at once, since they may have a move to make before the tick ends.
pub fn Town.take_in_during_tick(edit self, id: HouseholdId, address: HouseholdId) {
  @put(id, :indoors(address))
  @households[id].chill = 0
  if @companions[id] is some(other) { @households[other].chill = 0 }
}

// The same for someone who's on their own, when it's the host's turn. This minute is already on
// record, so the record is put right.
pub fn Town.take_in_between_ticks(edit self, id: HouseholdId, address: HouseholdId) {
  proved require @companions[id] is none and @is_heated(address)

  @take_in_during_tick(id, address)
  edit household = @households[id]
  household.trail[household.trail.size - 1] = Snapshot { place: :indoors(address), is_warm: true }
}

pub fn Town.set_goal(edit self, id: HouseholdId, goal: Goal?) { @households[id].goal = goal }

// Who chooses for this household. That's itself, unless it's an old person who was taken along.
pub fn Town.leader(self, id: HouseholdId) -> HouseholdId {
  if @companions[id] is some(other) and is_elder(id) { other } else { id }
}

// The old person whose house these relatives are in, and who would go with them if they left now.
pub fn Town.elder_to_take(self, id: HouseholdId) -> HouseholdId? {
  :indoors(address) = @place(id) else return none
  if is_elder(id) or not is_elder(address) or @place(address) != @place(id) { return none }
  if @companions[id] is none and @companions[address] is none { address } else { none }
}

pub fn Town.take_along(edit self, id: HouseholdId) {
  // Nobody is ever dropped, or handed on to someone else.
  claim every one: HouseholdId {
    (old @companions)[one] is none or @companions[one] == (old @companions)[one]
  }

  elder = @elder_to_take(id) else return
  @companions[id] = elder
  @companions[elder] = id
  @note(id, :left_with(elder))
  @note(elder, :left_with(id))
}

// How many would need a bed if this household left now, or came to a door.
pub fn Town.party_size(self, id: HouseholdId) -> PartySize {
  // Relatives count the old person whose house they're in, but only while the old person is too.
  claim if @companions[id] is some(other) {
    result == size(id) + size(other)
  } else if @place(id) is :indoors(address)
      and address % 6 == 5
      and id % 6 != 5
      and @place(address) == :indoors(address)
      and @companions[address] is none {
    result == size(id) + size(address)
  } else {
    result == size(id)
  }

  other = @companions[id] else (@elder_to_take(id) else return size(id))
  size(id) + size(other)
}

pub fn Town.is_heated(self, address: HouseholdId) -> Bool { @storm.is_heated(address, @now) }

pub fn Town.is_warm(self, id: HouseholdId) -> Bool {
  @place(id) is :indoors(address) and @is_heated(address)
}

pub fn Town.neighbors(self, id: HouseholdId) -> List<HouseholdId> {
  every_household.filter(other => other != id and are_neighbors(@place(id), @place(other)))
}

pub fn Town.guests(self, address: HouseholdId) -> List<HouseholdId> {
  every_household.filter(id => id != address and @place(id) == :indoors(address))
}

pub fn Town.space_at(self, shelter: Shelter) -> Space {
  if not @storm.has_heat(shelter, @now) { return :unheated }
  free = shelter.beds - headcount(@guests(keeper_of(shelter)))
  if free > 0 { :beds(free) } else { :full }
}

pub fn Town.has_room_by_stove(self, address: HouseholdId, people: PartySize) -> Bool {
  @storm.traits[address].is_handy and headcount(@guests(address)) + people <= places_by_a_stove
}

pub fn Town.has_working_radio(self, id: HouseholdId) -> Bool {
  match @place(id) {
    :indoors(address) => {
      if shelter_at(address) is not none and @is_heated(address) { return true }
      match @storm.traits[id].radio {
        :missing => false
        :plug_in => @storm.has_power(home_area(address), @now)
        :batteries(until) => @now < until
      }
    }
    :driving(_, _) | :ditch(_) => @storm.traits[@leader(id)].has_radio_on(@now)
    :outside(_) => false
  }
}

// Nobody sleeps while they're cold, or in the two hours for which they worry about someone.
pub fn Town.is_awake(self, id: HouseholdId) -> Bool {
  @now < @storm.traits[id].bedtime
    or not @is_warm(id)
    or @storm.worries.any(worry => worry.relative == id and worry.is_waiting_for_news(@now))
}

pub fn Town.is_listening(self, id: HouseholdId) -> Bool {
  spec traits = @storm.traits[id]
  spec is_worried = any worry in @storm.worries {
    worry.relative == id and 0 <= @now - worry.at < 120
  }

  // Nobody who's waiting for news misses it, unless their radio is dead or switched off.
  claim if is_worried and @has_working_radio(id) and traits.has_radio_on(@now) { result }

  // Nobody hears a radio that's switched off, or while they're asleep or on foot.
  claim if traits.half_hours_switched_off.has(@now / 30) { not result }
  claim if @is_warm(id) and @now >= traits.bedtime and not is_worried { not result }
  claim if @place(id) is :outside(_) { not result }

  // A car has just one radio, and it's the driver's.
  claim if result and @place(id) is :driving(_, _) | :ditch(_) {
    not @storm.traits[@leader(id)].half_hours_switched_off.has(@now / 30)
  }

  // Anywhere indoors but a warm shelter, they need a radio of their own, and something to run it
  // on.
  claim if result and @place(id) is :indoors(address) and not (address % 6 == 0 and @is_warm(id)) {
    (traits.radio is :batteries(until) and @now < until)
      or (traits.radio == :plug_in and @storm.has_power(home_area(address), @now))
  }

  @has_working_radio(id) and @is_awake(id) and @storm.traits[id].has_radio_on(@now)
}

// What they've seen comes last, so that it outweighs a broadcast from the same minute.
pub fn Town.beliefs(self, id: HouseholdId) -> Beliefs {
  claim every report in result.reports {
    @seen[id].has(report)
      or any broadcast in @broadcasts { broadcast.has_reached(id) and broadcast.report() == report }
  }

  // Nor is anything left out.
  claim every report in @seen[id] { result.reports.has(report) }
  claim every broadcast in @broadcasts {
    not broadcast.has_reached(id) or result.reports.has(broadcast.report())
  }

  Beliefs { reports: reports_heard(@broadcasts, id) + @seen[id] }
}

// This, `repeat` and `tell` are the only ways for a broadcast to reach anyone.
pub fn Town.air(edit self, fact: Fact) {
  spec count = old @broadcasts.size
  claim @broadcasts.size == count + 1 and @broadcasts[..count] == old @broadcasts
  claim @broadcasts[count].fact == fact and @broadcasts[count].at == @now
  claim every id: HouseholdId {
    @broadcasts[count].has_reached(id) == (old self).is_listening(id)
  }

  claim every id: HouseholdId {
    (old self).has_working_radio(id) or not @broadcasts[count].has_reached(id)
  }

  @broadcasts.push(Broadcast(fact, @now, @listeners()))
}

// Airs a broadcast again, for those who missed it.
pub fn Town.repeat(edit self, index: Int) {
  require 0 <= index < @broadcasts.size
  spec earlier = (old @broadcasts)[index]

  // There's no second broadcast, and nothing else in the town is touched.
  claim identical(self, Town { ..old self, broadcasts: @broadcasts })
  claim @broadcasts.size == old @broadcasts.size
  claim every i, other in old @broadcasts { i == index or identical(@broadcasts[i], other) }

  // Whoever is listening and had missed it learns it now, and nothing changes for anyone else.
  claim every id: HouseholdId {
    if (old self).is_listening(id) and not earlier.has_reached(id) {
      @broadcasts[index].hearings.get(id) == Hearing { at: @now, source: :radio }
    } else {
      @broadcasts[index].hearings.get(id) == earlier.hearings.get(id)
    }
  }

  // Nobody is talked out of what they've seen since it was first aired.
  claim every id: HouseholdId {
    every sighting in @seen[id] {
      if sighting.fact.subject() == earlier.fact.subject() and sighting.at > earlier.at {
        @beliefs(id).latest(sighting.fact.subject()) is some(word)
          and word.at >= sighting.at
          and word != @broadcasts[index].report()
      }
    }
  }

  audience = @listeners()
  @broadcasts[index].repeat(@now, audience)
}

fn Town.listeners(self) -> List<HouseholdId> {
  claim every id: HouseholdId { result.has(id) == @is_listening(id) }

  var audience = List<HouseholdId>()
  for id in 0..household_count {
    invariant every other: HouseholdId {
      audience.has(other) == (other < id and @is_listening(other))
    }

    if @is_listening(id) { audience.push(id) }
  }

  audience
}

// One household passes on every broadcast that it knows of, in a talk that lasts for `minutes`.
pub fn Town.tell(edit self, teller: HouseholdId, hearer: HouseholdId, minutes: Int = 0) {
  claim @broadcasts.size == old @broadcasts.size
  claim every i, earlier in old @broadcasts {
    every id: HouseholdId {
      if @broadcasts[i].has_reached(id) and not earlier.has_reached(id) {
        id == hearer
          and earlier.has_reached(teller)
          and are_neighbors(@place(teller), @place(hearer))
      }
    }
  }

  // What's passed on is never garbled or made to seem newer, and nobody forgets what they knew.
  claim every i, earlier in old @broadcasts {
    @broadcasts[i].report() == earlier.report() and every id: HouseholdId {
      not earlier.has_reached(id) or @broadcasts[i].has_reached(id)
    }
  }

  // A neighbor does learn all that the teller knew before the talk's end.
  claim every i, earlier in old @broadcasts {
    if are_neighbors(@place(teller), @place(hearer))
        and earlier.hearings.get(teller) is some(heard)
        and heard.at < @now + minutes {
      @broadcasts[i].has_reached(hearer)
    }
  }

  chat = Chat { teller, teller_place: @place(teller), hearer, hearer_place: @place(hearer) }
  for edit broadcast in @broadcasts { broadcast.pass_on(chat, @now + minutes) }
}

spec fn Town.is_indoors_in(self, id: HouseholdId, area: Area) -> Bool {
  @place(id) is :indoors(address) and home_area(address) == area
}

// People see how things really stand on the road that they're driving, and at the shelter of the
// neighborhood that they're in. From indoors, they can also go and look at a road that leaves it,
// or at the dam or the power yard if that's where they are. "Safe" only means that they've been to
// see to someone, and can stop worrying. They can also find that a neighbor is cold at home.
spec fn Town.can_see(self, id: HouseholdId, fact: Fact) -> Bool {
  match fact {
    :road(road, is_open) => is_open == @storm.is_open(road, @now)
      and ((@place(id) is :driving(leg, _) and leg.road == road)
        or @is_indoors_in(id, road.start)
        or @is_indoors_in(id, road.end))
    :flood(false) => @is_indoors_in(id, :millside)
    :power(false) => @is_indoors_in(id, :depot)
    :room(shelter, space) => @place(id).area() == shelter.area and space == @space_at(shelter)
    :welfare(other, :safe) => @place(id).area() is some(area)
      and (area == home_area(other)
        or (@place(other) is :driving(leg, _) and leg.road.touches(area)))
    :welfare(other, :needs_visit(true)) => @is_indoors_in(id, home_area(other))
      and @place(other) == :indoors(other)
      and not @is_warm(other)
    else => false
  }
}

pub fn Town.see(edit self, id: HouseholdId, fact: Fact) {
  proved require @can_see(id, fact)
  claim @seen[id]
    == (old @seen[id]).filter(report => report.fact.subject() != fact.subject())
      + [Report { fact, at: @now }]
  claim every other: HouseholdId { other == id or @seen[other] == (old @seen)[other] }

  @seen[id].retain(report => report.fact.subject() != fact.subject())
  @seen[id].push(Report { fact, at: @now })
}

// A companion sees it with their own eyes.
pub fn see_together(edit town: Town, id: HouseholdId, fact: Fact) {
  proved require town.can_see(id, fact)

  town.see(id, fact)
  if town.companions[id] is some(other) { town.see(other, fact) }
}

pub fn Town.note(edit self, id: HouseholdId, event: Event) {
  @households[id].diary.push(Entry { at: @now, event })
}

// Writes it in the diary of everyone who was there: the household, anyone whom it has taken along,
// and the keeper whose door it has come to. A keeper who's out knows nothing of who came.
pub fn Town.note_together(edit self, id: HouseholdId, event: Event) {
  claim identical(self, Town { ..old self, households: @households })

  @note(id, event)
  if @companions[id] is some(other) { @note(other, event.for_passenger_of(id)) }
  (keeper, at_the_door) = event.for_keeper(id, @companions[id]) else return
  if keeper != id and @place(keeper) == :indoors(keeper) { @note(keeper, at_the_door) }
}

pub fn Town.take_stock(edit self, id: HouseholdId) {
  (place, is_warm) = (@place(id), @is_warm(id))
  if not is_warm and @households[id].chill == 0 and place is :indoors(address) {
    @note(id, :lost_heat(address))
  }

  edit household = @households[id]
  household.chill = if is_warm { 0 } else { household.chill + tick }
  household.trail.push(Snapshot { place, is_warm })
}
