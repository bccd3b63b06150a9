// Audits of how people came to know things, which go by the record of a finished night.
import ../station/night { Night }
import ../town/facts { Fact }
import ../town/place { Place }
import ../town/roster { HouseholdId }
import ../town/town { Town }

// Where a household was as a tick began and as it ended. It may have talked at either.
fn places_during(town: Town, id: HouseholdId, minute: Int) -> List<Place> {
  town.households[id].trail[minute / 5 - 1..minute / 5 + 1].map(snapshot => snapshot.place)
}

// This works from the record of the night, and shares nothing with Town.is_listening.
fn could_listen(town: Town, id: HouseholdId, minute: Int) -> Bool {
  (snapshot, traits) = (town.households[id].trail[minute / 5], town.storm.traits[id])
  if traits.half_hours_switched_off.has(minute / 30) { return false }
  is_worried =
    town.storm.worries.any(worry => worry.relative == id and 0 <= minute - worry.at < 120)
  if snapshot.is_warm and minute >= traits.bedtime and not is_worried { return false }
  :indoors(address) = snapshot.place else {
    driver = town.storm.worries.first_where(worry => worry.elder == id)?.relative else id
    return snapshot.place is not :outside(_)
      and not town.storm.traits[driver].half_hours_switched_off.has(minute / 30)
  }

  if address % 6 == 0 and snapshot.is_warm { return true }
  if traits.radio is :batteries(until) { return minute < until }
  traits.radio == :plug_in
    and snapshot.place.area() is some(area)
    and town.storm.has_power(area, minute)
}

pub fn audit_hearings(town: Town) {
  for broadcast in town.broadcasts {
    airings = [broadcast.at] + broadcast.repeats.map(repeat => repeat.at)
    for id in 0..54 {
      // They have it from their first chance to listen, unless a neighbor had told them by then.
      first_chance = airings.first_where(minute => could_listen(town, id, minute))
      if broadcast.hearings.get(id) is some(hearing) and hearing.source != :radio {
        expect hearing.at > broadcast.at and hearing.at <= (first_chance else hearing.at)
      } else {
        expect broadcast.hearings.get(id)?.at == first_chance
      }
    }

    for id, hearing in broadcast.hearings {
      :neighbor(chat) = hearing.source else continue
      areas = places_during(town, id, hearing.at).filter_map(place => place.area())
      expect places_during(town, chat.teller, hearing.at)
        .any(place => place.area() is some(area) and areas.has(area))
    }
  }
}

pub fn audit_trips(town: Town) {
  for id, household in town.households {
    for entry in household.diary {
      :set_out(goal, some(cause)) = entry.event else continue
      broadcast = town.broadcasts[cause]
      expect broadcast.hearings.get(id) is some(hearing) and hearing.at <= entry.at
      expect broadcast.fact is :room(shelter, :plenty | :beds(_)) and goal == :shelter(shelter)
    }
  }
}

fn has_seen(town: Town, id: HouseholdId, fact: Fact, since: Int) -> Bool {
  town.seen[id].any(report => report.fact.subject() == fact.subject() and report.at >= since)
}

// Whatever someone tells the station at first hand is among their own beliefs too.
pub fn audit_eyewitnesses(night: Night) {
  for note in night.notes {
    expect has_seen(night.town, note.witness, note.fact, note.at)
  }

  for segment in night.log {
    :caller(call) = segment.voice else continue
    if call.kind is :rumor | :waiting | :fled | :worried | :freezing | :stuck { continue }
    since = if call.kind is :witness | :objection { call.at } else { 0 }
    expect has_seen(night.town, call.caller, call.says, since)
  }
}
