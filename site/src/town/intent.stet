// Where a household means to go. It's told nothing about the town but what it feels and believes.
import ./beliefs { Beliefs }
import ./choice { Party, choose_last_resort, choose_shelter, seems_fit, seems_open, seems_safe }
import ./geography { Shelter }
import ./household { Goal }
import ./roster { HouseholdId, home_area, is_elder }
import ./routes { Route, quickest_route }

pub data Journey { goal: Goal, route: Route }

// Travelers think again at every junction. They keep to their goal while it still seems possible,
// or else try another shelter, or else go home. With no way home either, a family drives to any
// shelter that it believes in.
pub fn next_journey(id: HouseholdId, party: Party, goal: Goal?, beliefs: Beliefs) -> Journey? {
  claim if result is some(journey) {
    journey.route.from == party.area
      and journey.route.to == home_area(journey.goal.address(id))
      and seems_open(journey.route, beliefs)
  }

  claim if result is some(journey) and journey.goal is :shelter(shelter) {
    seems_safe(shelter, party.size, beliefs)
  }

  claim if seems_safe(party.area.shelter(), party.size, beliefs) {
    result is some(journey) and journey.goal != :home
  }

  // No family stays out in the cold while it believes in a safe bed, and a way to get there.
  claim every shelter: Shelter {
    if not is_elder(id)
        and seems_safe(shelter, party.size, beliefs)
        and quickest_route(party.area, shelter.area, beliefs.closed_roads()) is not none {
      result is not none
    }
  }

  if goal is some(current)
      and current != :home
      and journey_to(current, id, party, beliefs) is some(journey) {
    return journey
  }

  if choose_shelter(party, beliefs) is some(plan) {
    return Journey { goal: :shelter(plan.shelter), route: plan.route }
  }

  if journey_to(:home, id, party, beliefs) is some(journey) { return journey }
  if is_elder(id) { return none }
  plan = try choose_last_resort(party, beliefs)
  Journey { goal: :shelter(plan.shelter), route: plan.route }
}

fn journey_to(goal: Goal, id: HouseholdId, party: Party, beliefs: Beliefs) -> Journey? {
  is_worthwhile = match goal {
    :shelter(shelter) => seems_fit(shelter, party.size, beliefs)
    :relative(elder) => not beliefs.holds(:welfare(elder, :safe))
    :home => true
  }

  if not is_worthwhile { return none }
  route = try quickest_route(party.area, home_area(goal.address(id)), beliefs.closed_roads())
  Journey { goal, route }
}
