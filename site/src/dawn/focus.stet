// Whose night the dawn map is following.
import ../town/roster { HouseholdId, every_household }
import ../town/town { Town }

pub var household: HouseholdId = 0

pub fn follow_household(id: HouseholdId) { @household = id }

// Dawn opens on whoever had the most eventful night.
pub fn reset(town: Town) {
  follow_household(every_household.max_by(id => town.households[id].diary.size) else 0)
}
