// The town as it truly is. The host never sees this until dawn.
import ./beliefs { Beliefs, Report }
import ./broadcast { Broadcast, Chat, reports_heard }
import ./facts { Fact, Space }
import ./geography { Shelter }
import ./household { Entry, Event, Household }
import ./place { Place, are_neighbors }
import ./roster {
  HouseholdId, every_household, headcount, home_area, household_count, keeper_of, shelter_at,
}
import ./storm { Storm }

pub type Households = List<Household> where it.size == household_count

pub type Town {
  pub readonly storm: Storm,
  pub now: Int = 0,
  pub households: Households,
  pub readonly broadcasts: List<Broadcast> = [],
}

pub fn Town.new(take storm: Storm) -> Town {
  Town { storm, households: every_household.map(id => Household { place: :indoors(id) }) }
}

pub fn Town.place(self, id: HouseholdId) -> Place { @households[id].place }

pub fn Town.is_heated(self, address: HouseholdId) -> Bool { @storm.is_heated(address, @now) }

pub fn Town.is_warm(self, id: HouseholdId) -> Bool {
  @place(id) is :indoors(address) and @is_heated(address)
}

pub fn Town.neighbors(self, id: HouseholdId) -> List<HouseholdId> {
  every_household.filter(other => other != id and are_neighbors(@place(id), @place(other)))
}

pub fn Town.guests(self, address: HouseholdId) -> List<HouseholdId> {
  every_household.filter(id => id != address and @place(id) == :indoors(address))
}

pub fn Town.space_at(self, shelter: Shelter) -> Space {
  if not @storm.has_heat(shelter, @now) { return :unheated }
  free = shelter.beds - headcount(@guests(keeper_of(shelter)))
  if free > 0 { :beds(free) } else { :full }
}

pub fn Town.has_working_radio(self, id: HouseholdId) -> Bool {
  match @place(id) {
    :indoors(address) => {
      if shelter_at(address) is not none and @is_heated(address) { return true }
      match @storm.traits[id].radio {
        :missing => false
        :plug_in => @storm.has_power(home_area(address), @now)
        :batteries(until) => @now < until
      }
    }
    :driving(_, _) | :ditch(_) => true
    :outside(_) => false
  }
}

// Nobody sleeps while they're cold.
pub fn Town.is_awake(self, id: HouseholdId) -> Bool {
  @now < @storm.traits[id].bedtime or not @is_warm(id)
}

pub fn Town.is_listening(self, id: HouseholdId) -> Bool {
  @has_working_radio(id) and @is_awake(id) and @storm.traits[id].has_radio_on(@now)
}

// What they've seen comes last, so that it outweighs a broadcast from the same minute.
pub fn Town.beliefs(self, id: HouseholdId) -> Beliefs {
  claim every report in result.reports {
    @households[id].seen.has(report)
      or any broadcast in @broadcasts { broadcast.has_reached(id) and broadcast.report() == report }
  }

  Beliefs { reports: reports_heard(@broadcasts, id) + @households[id].seen }
}

// This and `tell` are the only two ways for a broadcast to reach anyone.
pub fn Town.air(edit self, fact: Fact) {
  spec count = old @broadcasts.size
  claim @broadcasts.size == count + 1 and @broadcasts[..count] == old @broadcasts
  claim @broadcasts[count].fact == fact
  claim every id: HouseholdId {
    @broadcasts[count].has_reached(id) == (old self).is_listening(id)
  }

  claim every id: HouseholdId {
    (old self).has_working_radio(id) or not @broadcasts[count].has_reached(id)
  }

  var audience = List<HouseholdId>()
  for id in 0..household_count {
    invariant every other: HouseholdId {
      audience.has(other) == (other < id and @is_listening(other))
    }

    if @is_listening(id) { audience.push(id) }
  }

  @broadcasts.push(Broadcast(fact, @now, audience))
}

// One household passes on every broadcast that it knows of.
pub fn Town.tell(edit self, teller: HouseholdId, hearer: HouseholdId) {
  claim @broadcasts.size == old @broadcasts.size
  claim every i, earlier in old @broadcasts {
    every id: HouseholdId {
      if @broadcasts[i].has_reached(id) and not earlier.has_reached(id) {
        id == hearer
          and earlier.has_reached(teller)
          and are_neighbors(@place(teller), @place(hearer))
      }
    }
  }

  chat = Chat { teller, teller_place: @place(teller), hearer, hearer_place: @place(hearer) }
  for edit broadcast in @broadcasts { broadcast.pass_on(chat, @now) }
}

pub fn Town.see(edit self, id: HouseholdId, fact: Fact) {
  @households[id].seen.retain(report => report.fact.subject() != fact.subject())
  @households[id].seen.push(Report { fact, at: @now })
}

pub fn Town.note(edit self, id: HouseholdId, event: Event) {
  @households[id].diary.push(Entry { at: @now, event })
}
