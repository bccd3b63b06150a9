// One thing that went out on air, and who has come to know of it.
import ./beliefs { Report }
import ./facts { Fact }
import ./place { Place, are_neighbors }
import ./roster { HouseholdId }

// Two households talking, and where each of them was.
pub data Chat { teller: HouseholdId, teller_place: Place, hearer: HouseholdId, hearer_place: Place }

pub type Source = radio | neighbor(Chat)

pub data Hearing { at: Int, source: Source }

// A later airing of a broadcast, and everyone who was listening to it.
pub data Repeat { at: Int, audience: List<HouseholdId> }

// Only this file can add to `hearings`, so the claim below binds all the rest of the program.
pub type Broadcast {
  pub readonly fact: Fact,
  pub readonly at: Int,
  pub readonly audience: List<HouseholdId>,
  pub readonly repeats: List<Repeat> = [],
  pub readonly hearings: Map<HouseholdId, Hearing>,
}
  // Whoever knows of it was listening when it was aired or repeated, or was told by a neighbor who
  // knew of it earlier. Each teller is strictly earlier, so every chain of gossip leads back to a
  // radio.
  claim every id, hearing in @hearings {
    match hearing.source {
      :radio => (@audience.has(id) and hearing.at == @at)
        or any repeat in @repeats { repeat.audience.has(id) and hearing.at == repeat.at }
      :neighbor(chat) => chat.hearer == id
        and are_neighbors(chat.teller_place, chat.hearer_place)
        and @hearings.get(chat.teller) is some(earlier)
        and earlier.at < hearing.at
    }
  }

pub fn Broadcast.new(fact: Fact, at: Int, audience: List<HouseholdId>) -> Broadcast {
  claim result.fact == fact and result.at == at and result.audience == audience
  claim every id: HouseholdId { result.has_reached(id) == audience.has(id) }

  var hearings = Map<HouseholdId, Hearing>()
  for id in audience { hearings[id] = Hearing { at, source: :radio } }
  Broadcast { fact, at, audience, hearings }
}

pub fn Broadcast.has_reached(self, id: HouseholdId) -> Bool {
  claim result == (@hearings.get(id) is not none)

  @hearings.has(id)
}

pub fn Broadcast.report(self) -> Report {
  claim result.fact == @fact and result.at == @at

  Report { fact: @fact, at: @at }
}

// Those who knew of it already keep the hearing by which they first learned it.
pub fn Broadcast.repeat(edit self, now: Int, audience: List<HouseholdId>) {
  claim @fact == old @fact and @at == old @at and @audience == old @audience
  claim @repeats == old @repeats + [Repeat { at: now, audience }]
  claim every id: HouseholdId {
    if (old self).has_reached(id) or not audience.has(id) {
      @hearings.get(id) == (old @hearings).get(id)
    } else {
      @hearings.get(id) == Hearing { at: now, source: :radio }
    }
  }

  @repeats.push(Repeat { at: now, audience })
  for id in audience {
    if not @hearings.has(id) { @hearings[id] = Hearing { at: now, source: :radio } }
  }
}

// This does nothing unless the two are neighbors, and the teller knew before now.
pub fn Broadcast.pass_on(edit self, chat: Chat, now: Int) {
  spec could_tell = are_neighbors(chat.teller_place, chat.hearer_place)
    and (old @hearings).get(chat.teller) is some(heard)
    and heard.at < now
  claim @has_reached(chat.hearer) == (old @has_reached(chat.hearer) or could_tell)
  claim every id: HouseholdId {
    id == chat.hearer or @has_reached(id) == (old self).has_reached(id)
  }

  claim @fact == old @fact and @at == old @at and @audience == old @audience

  if @hearings.has(chat.hearer) or not are_neighbors(chat.teller_place, chat.hearer_place) {
    return
  }

  if @hearings.get(chat.teller) is some(hearing) and hearing.at < now {
    @hearings[chat.hearer] = Hearing { at: now, source: :neighbor(chat) }
  }
}

// All that a household knows of what's been on air.
pub fn reports_heard(broadcasts: [Broadcast], id: HouseholdId) -> List<Report> {
  claim every report in result {
    any broadcast in broadcasts { broadcast.has_reached(id) and broadcast.report() == report }
  }

  claim every broadcast in broadcasts {
    not broadcast.has_reached(id) or result.has(broadcast.report())
  }

  var reports = List<Report>()
  for broadcast in broadcasts {
    if broadcast.has_reached(id) { reports.push(broadcast.report()) }
  }

  reports
}

// Whether the station has spoken on the same subject since.
pub fn is_superseded(broadcasts: [Broadcast], index: Int) -> Bool {
  broadcasts[index + 1..].any(later => later.fact.subject() == broadcasts[index].fact.subject())
}

// Whether this reached a household, and nothing later on the same subject has.
pub fn is_last_heard(broadcasts: [Broadcast], index: Int, id: HouseholdId) -> Bool {
  subject = broadcasts[index].fact.subject()
  broadcasts[index].has_reached(id)
    and not broadcasts[index + 1..].any(
      later => later.has_reached(id) and later.fact.subject() == subject
    )
}
