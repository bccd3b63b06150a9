// The figures that dawn reveals. A frame is one tick of the night, counted from 0.
import ./broadcast { Broadcast }
import ./census { Resident, RollEntry, is_fate_of, lives_here, roll_call }
import ./clock { dawn, tick }
import ./roster { HouseholdId, every_household, families, headcount }
import ./simulation { is_all_on_record, nightfall, pass_time }
import ./storm { Storm }
import ./town { Town }

pub const last_frame = dawn / tick

pub fn roll_at(town: Town, frame: Int) -> List<RollEntry> {
  claim every resident: Resident {
    result.count(entry => entry.resident == resident)
      == if lives_here(resident, families) { 1 } else { 0 }
  }

  // Each entry comes from that household's own record of that moment.
  claim every entry in result {
    town.households.get(entry.resident.household) is some(household)
      and household.trail.get(frame) is some(snapshot)
      and entry.place == snapshot.place
      and is_fate_of(entry.resident.household, snapshot, entry.fate)
  }

  roll_call(families, town.households.map(household => household.trail[frame]))
}

// So the roll at dawn has everyone where they really are, and as warm as they really are.
pub proof fn roll_at_dawn_is_true(town: Town) {
  require is_all_on_record(town), town.now >= dawn
  claim every entry in roll_at(town, last_frame) {
    HouseholdId.of(entry.resident.household) is some(id)
      and entry.place == town.place(id)
      and entry.fate.is_warm == town.is_warm(id)
  }
}

// How many people were cold in each frame.
pub fn people_in_the_cold(town: Town) -> List<Int> {
  List.filled_by(
    town.now / tick + 1,
    frame => headcount(every_household.filter(id => not town.households[id].trail[frame].is_warm)),
  )
}

// Each frame stands for the five minutes that follow it, so the last doesn't count.
pub fn minutes_cold(town: Town, id: HouseholdId) -> Int {
  town.households[id].trail[..town.now / tick].count(snapshot => not snapshot.is_warm) * tick
}

// Everybody's time in the cold added up, to the nearest hour.
pub fn hours_of_cold(town: Town) -> Int {
  (every_household.sum(id => minutes_cold(town, id) * headcount([id])) + 30) / 60
}

// The same storm, as it would have gone if the station had only played records.
pub fn silent_night(take storm: Storm) -> Town {
  var town = nightfall(storm)
  pass_time(edit town, dawn)
  town
}

// These count people, and not households.
pub data Reach { listened: Int, were_told: Int, set_out: Int }

pub fn reach(town: Town, broadcast: Int) -> Reach {
  hearings = town.broadcasts[broadcast].hearings
  Reach {
    listened: headcount(hearings.keys().filter(id => hearings.get(id)?.source == :radio)),
    were_told: headcount(hearings.keys().filter(id => hearings.get(id)?.source != :radio)),
    set_out: headcount(every_household.filter(id => was_sent_by(town, id, broadcast))),
  }
}

pub fn was_sent_by(town: Town, id: HouseholdId, broadcast: Int) -> Bool {
  town.households[id].diary.any(
    entry => entry.event is :set_out(_, cause) | :fled_dam(_, cause) and cause == broadcast
  )
}

// This judges only what the storm settles, and not how many beds were left or how someone was
// doing.
pub fn was_false(broadcast: Broadcast, storm: Storm) -> Bool {
  match broadcast.fact {
    :road(road, is_open) => is_open != storm.is_open(road, broadcast.at)
    :room(shelter, space) => space.imagined_beds() > 0 and not storm.has_heat(shelter, broadcast.at)
    :flood(is_rumored) | :power(is_rumored) => is_rumored
    :welfare(_, _) => false
  }
}
