// What the dawn map is following: one household, or one broadcast.
import ../town/roster { HouseholdId, every_household }
import ../town/town { Town }

pub table Lens | label: Str {
  households   | "Their nights"
  broadcasts   | "Your broadcasts"
}

pub var lens = Lens.households
pub var household: HouseholdId = 0
pub var broadcast = 0

pub fn look_through(chosen: Lens) { @lens = chosen }

pub fn follow_broadcast(index: Int) { @broadcast = index }

pub fn follow_household(id: HouseholdId) {
  @lens = :households
  @household = id
}

// Dawn opens on whoever had the most eventful night of their own. Answering the door doesn't count,
// or a busy keeper would crowd out the people who were on the ice.
pub fn reset(town: Town) {
  follow_broadcast(0)
  follow_household(every_household.max_by(id => own_doings(town, id)) else 0)
}

fn own_doings(town: Town, id: HouseholdId) -> Int {
  town.households[id].diary.count(entry => not entry.event.is_answering_door())
}
