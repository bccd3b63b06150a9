// Who has reason to go and look at something, and then to ring about it. They see it whether or not
// they get through to the station.
import ./broadcast { is_last_heard }
import ./facts { Fact }
import ./geography { Area }
import ./roster { HouseholdId, households_of, is_elder, shelter_at }
import ./sight { in_view_of, look, truth }
import ./town { Town }

const minutes_news_stays_fresh = 70
const minutes_before_objecting = 35

pub data Witness { id: HouseholdId, fact: Fact }

pub fn is_ordinary(id: HouseholdId) -> Bool { shelter_at(id) is none and not is_elder(id) }

pub fn is_fresh(town: Town, at: Int) -> Bool { at <= town.now < at + minutes_news_stays_fresh }

// A household that's at home, with a view of the subject of this fact.
fn onlookers(town: Town, fact: Fact) -> List<HouseholdId> {
  areas = Area.all.filter(area => in_view_of(area).has(fact.subject()))
  areas.flat_map(households_of).filter(id => is_ordinary(id) and town.place(id) == :indoors(id))
}

pub fn witnesses_of_fallen_lines(town: Town) -> List<Witness> {
  var found = List<Witness>()
  for road, at in town.storm.road_closes_at {
    fact = Fact.road(road, false)
    if is_fresh(town, at) and town.storm.pick(onlookers(town, fact), 0, at) is some(id) {
      found.push(Witness { id, fact })
    }
  }

  found
}

// Someone who can see that the last word they heard on a subject is wrong. They can't know of a
// correction that they missed.
pub fn objectors(town: Town) -> List<Witness> {
  var found = List<Witness>()
  for i, broadcast in town.broadcasts {
    if town.now < broadcast.at + minutes_before_objecting { continue }
    fact = truth(town, broadcast.fact.subject())
    if not fact.contradicts(broadcast.fact) { continue }
    objector =
      onlookers(town, fact).first_where(id => is_last_heard(town.broadcasts, i, id)) else continue
    found.push(Witness { id: objector, fact })
  }

  found
}

pub fn bear_witness(edit town: Town) {
  claim identical(town.households, old town.households)

  for witness in witnesses_of_fallen_lines(town) + objectors(town) {
    _ = look(edit town, witness.id, witness.fact.subject())
  }
}
