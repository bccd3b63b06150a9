// A neighbor goes to an old person's door because the host has asked them to.
import ./beliefs { Report }
import ./clock { tick }
import ./facts { Fact }
import ./roster { HouseholdId, elder_of, every_household, headcount, home_area, shelter_at, size }
import ./simulation { is_all_on_record }
import ./town { Town }

// This is all that the neighbor can tell the host, so it can't say where else someone has gone.
pub type Finding = warm | fetched | left_cold | not_at_home

pub fn Finding.news_of(self, elder: HouseholdId) -> Fact? {
  match self {
    :warm | :fetched => :welfare(elder, :safe)
    :left_cold => :welfare(elder, :needs_visit(true))
    :not_at_home => none
  }
}

// How many guests a house can keep warm, which is none without a stove or a shelter's heat.
spec fn warm_places(town: Town, address: HouseholdId) -> Int {
  if not town.is_heated(address) { return 0 }
  if address % 6 == 0 { return home_area(address).shelter().beds }
  if town.storm.traits[address].is_handy { 5 } else { 0 }
}

// It's settled at once, between two ticks, though the talk lasts until the next.
pub fn look_in(edit town: Town, neighbor: HouseholdId, elder: HouseholdId) -> Finding {
  require town.place(neighbor) is :indoors(address) and elder == elder_of(home_area(address))
  spec before = old town
  spec is_at_home = before.place(elder) == :indoors(elder)
  spec is_in_sight = is_at_home or before.place(elder) == before.place(neighbor)

  // What the neighbor finds depends only on the old person's house, and the one that they're in.
  claim (result == :warm) == (before.is_warm(elder) and is_in_sight)
  claim (result is :fetched | :left_cold) == (is_at_home and not before.is_warm(elder))
  claim if result is :fetched | :left_cold and before.place(neighbor) is :indoors(address) {
    (result == :fetched)
      == (before.companions[elder] is none
        and headcount(before.guests(address)) < warm_places(before, address))
  }

  claim if result == :not_at_home { identical(town, before) }

  // Nobody else moves, and nobody is fetched into the cold or into a house that's then overfull.
  claim every id: HouseholdId {
    town.place(id) == before.place(if id == elder and result == :fetched { neighbor } else { id })
  }

  claim if result == :fetched and town.place(elder) is :indoors(address) {
    town.is_warm(elder) and headcount(town.guests(address)) <= warm_places(town, address)
  }

  // The old person learns all that the neighbor knew and no more, and nobody else learns anything.
  claim town.broadcasts.size == before.broadcasts.size
  claim every i, earlier in before.broadcasts {
    every id: HouseholdId {
      if town.broadcasts[i].has_reached(id) and not earlier.has_reached(id) {
        id == elder and earlier.has_reached(neighbor)
      }
    }
  }

  claim every i, earlier in before.broadcasts {
    if result != :not_at_home
        and earlier.hearings.get(neighbor) is some(heard)
        and heard.at <= before.now {
      town.broadcasts[i].has_reached(elder)
    }
  }

  claim every id: HouseholdId { id == neighbor or town.seen[id] == before.seen[id] }
  claim if result.news_of(elder) is some(fact) {
    town.seen[neighbor].has(Report { fact, at: town.now })
  }

  claim if is_all_on_record(before) { is_all_on_record(town) }

  :indoors(roof) = town.place(neighbor) else panic("the neighbor is indoors")
  finding = finding_from(town, roof, elder)
  news = finding.news_of(elder) else return finding
  town.tell(neighbor, elder, minutes: tick)
  town.see(neighbor, news)
  if finding == :fetched {
    town.take_in_between_ticks(elder, roof)
    town.note(neighbor, :fetched(elder, roof))
    town.note_together(elder, :fetched_by(neighbor, roof))
  } else {
    town.note(neighbor, :looked_in(elder, finding == :warm))
    town.note(elder, :looked_in_on_by(neighbor))
  }

  proof fetching_adds_one_guest(before, town, roof, elder)
  finding
}

fn finding_from(town: Town, roof: HouseholdId, elder: HouseholdId) -> Finding {
  is_at_home = town.place(elder) == :indoors(elder)
  if town.is_warm(elder) and (is_at_home or town.place(elder) == :indoors(roof)) { return :warm }
  if not is_at_home { return :not_at_home }

  // Someone who has been taken along can't be parted from their relatives.
  if has_warm_place(town, roof) and town.companions[elder] is none { :fetched } else { :left_cold }
}

fn has_warm_place(town: Town, address: HouseholdId) -> Bool {
  if shelter_at(address) is some(shelter) { return town.space_at(shelter) is :beds(_) }
  town.has_room_by_stove(address, 1)
}

// The rest is for the proof that fetching overfills nothing.
const is_each_listed_once: Bool =
  every_household.all(one => every_household.count(id => id == one) == 1)

const are_elders_alone: Bool = every_household.all(id => id % 6 != 5 or size(id) == 1)

proof fn fetching_adds_one_guest(before: Town, after: Town, roof: HouseholdId, elder: HouseholdId) {
  require elder % 6 == 5
  require every id: HouseholdId { id == elder or after.place(id) == before.place(id) }
  claim headcount(after.guests(roof)) <= headcount(before.guests(roof)) + 1

  one_more_guest(before, after, roof, elder, every_household)
  prove is_each_listed_once and every_household.count(id => id == elder) == 1
  prove are_elders_alone and size(elder) == 1
}

proof fn one_more_guest(
  before: Town,
  after: Town,
  roof: HouseholdId,
  newcomer: HouseholdId,
  ids: [HouseholdId],
) {
  require every id: HouseholdId { id == newcomer or after.place(id) == before.place(id) }
  claim ids.filter(id => id != roof and after.place(id) == :indoors(roof)).sum(size)
    <= ids.filter(id => id != roof and before.place(id) == :indoors(roof)).sum(size)
      + ids.count(id => id == newcomer) * size(newcomer)

  if ids.size > 0 { one_more_guest(before, after, roof, newcomer, ids[1..]) }
}
