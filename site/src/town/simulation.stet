// What the town does in each five minutes.
import ./clock { dawn, tick }
import ./helping
import ./household { Snapshot }
import ./roster { HouseholdId, every_household, household_count, is_elder, keeper_of }
import ./storm { Storm }
import ./town { Town }
import ./travel
import ./witnesses { bear_witness }

// The household has a snapshot for each tick so far, and the last shows how it really is.
spec fn is_on_record(town: Town, id: HouseholdId) -> Bool {
  trail = town.households[id].trail
  trail.size * tick == town.now + tick
    and trail.last() == Snapshot { place: town.place(id), is_warm: town.is_warm(id) }
}

pub spec fn is_all_on_record(town: Town) -> Bool {
  0 <= town.now <= dawn and every id: HouseholdId { is_on_record(town, id) }
}

pub fn nightfall(take storm: Storm) -> Town {
  claim is_all_on_record(result)

  var town = Town(storm)
  bear_witness(edit town)
  record_everyone(edit town)
  town
}

// Time stops at dawn.
pub fn pass_time(edit town: Town, minutes: Int) {
  claim never uses Town.air
  claim never uses Town.repeat
  claim if is_all_on_record(old town) { is_all_on_record(town) }

  until = min(town.now + minutes, dawn)
  while town.now < until {
    invariant if is_all_on_record(old town) { is_all_on_record(town) }

    town.now += tick
    for id in every_household { act(edit town, id) }
    bear_witness(edit town)
    record_everyone(edit town)
  }
}

// People talk first, so that a relative doesn't leave on word that's out of date by their move.
fn act(edit town: Town, id: HouseholdId) {
  claim travel.move.calls.size == 1 and travel.move(id: id) called

  if town.storm.happens(:chat, id, town.now) { chat(edit town, id) }
  look_around(edit town, id)
  helping.answer_appeals(edit town, id)
  helping.consider_going_to_look(edit town, id)
  travel.move(edit town, id)
}

// Those inside a shelter know how it stands, and anyone who's stranded nearby goes to look. Its
// neighbors only now and then notice its windows.
fn look_around(edit town: Town, id: HouseholdId) {
  claim identical(town.households, old town.households)

  shelter = town.place(id).area()?.shelter() else return
  is_inside = town.place(id) == :indoors(keeper_of(shelter))
  is_stranded = town.place(id) is :outside(_) and town.households[town.leader(id)].goal is none
  notices = not is_elder(id) and town.storm.happens(:notice_shelter, id, town.now)
  if is_inside or is_stranded or notices { town.see(id, :room(shelter, town.space_at(shelter))) }
}

// Old people who live alone are left out of the gossip, unless someone thinks to knock.
fn chat(edit town: Town, id: HouseholdId) {
  claim identical(town.households, old town.households)

  neighbor = town.storm.pick(town.neighbors(id), id, town.now) else return
  if [id, neighbor].any(talker => is_elder(talker) or not town.is_awake(talker)) { return }
  town.tell(id, neighbor)
  town.tell(neighbor, id)
}

fn record_everyone(edit town: Town) {
  claim every id: HouseholdId {
    town.place(id) == (old town).place(id)
      and town.households[id].goal == (old town).households[id].goal
  }

  claim every id: HouseholdId {
    town.households[id].trail
      == (old town).households[id].trail
        + [Snapshot { place: town.place(id), is_warm: town.is_warm(id) }]
  }

  for id in 0..household_count { town.take_stock(id) }
}
