// How a household picks a shelter. Nothing here is given the true state of a road or a room.
import ./beliefs { Beliefs }
import ./geography { Area, Shelter }
import ./roster { PartySize }
import ./routes { Route, quickest_routes }

// People will drive a long way for a big hall, but not for a spare room that's sure to be taken.
const minutes_worth_driving_per_bed = 3

pub data Party { area: Area, size: PartySize, will_drive: Bool }

pub data Plan { shelter: Shelter, route: Route }

pub spec fn seems_safe(shelter: Shelter, people: Int, beliefs: Beliefs) -> Bool {
  beliefs.has_word_of_beds(shelter, people)
    and not (shelter.area.is_riverside and beliefs.newest_word_is(:flood(true)))
}

pub spec fn seems_open(route: Route, beliefs: Beliefs) -> Bool {
  every leg in route.legs { not beliefs.newest_word_is(:road(leg.road, false)) }
}

// Returns the most appealing of the shelters that seem to suit, or none if they'd rather stay put.
pub fn choose_shelter(party: Party, beliefs: Beliefs) -> Plan? {
  claim if result is some(plan) {
    plan.route.from == party.area and plan.route.to == plan.shelter.area
  }

  // They never head for a place that they think can't hold them, or by a road that they think is
  // shut.
  claim if result is some(plan) { seems_safe(plan.shelter, party.size, beliefs) }
  claim if result is some(plan) { seems_open(plan.route, beliefs) }

  claim if result is some(plan) { party.will_drive or plan.shelter.area == party.area }

  // Nor do they stay put when they believe in a safe bed just around the corner.
  claim if seems_safe(party.area.shelter(), party.size, beliefs) { result is not none }

  possible_plans(party, beliefs)
    .filter(plan => is_in_reach(plan, party, beliefs))
    .max_by(plan => appeal(plan, beliefs))
}

// The same choice for a family that's stranded, which neither distance nor setbacks put off.
pub fn choose_last_resort(party: Party, beliefs: Beliefs) -> Plan? {
  possible_plans(party, beliefs).max_by(plan => appeal(plan, beliefs))
}

// A plan for each shelter that seems fit for them, and that there seems to be a way to.
fn possible_plans(party: Party, beliefs: Beliefs) -> List<Plan> {
  claim every plan in result {
    plan.route.from == party.area
      and plan.route.to == plan.shelter.area
      and seems_safe(plan.shelter, party.size, beliefs)
      and seems_open(plan.route, beliefs)
  }

  quickest_routes(party.area, beliefs.closed_roads())
    .map(route => Plan { shelter: route.to.shelter(), route })
    .filter(plan => seems_fit(plan.shelter, party.size, beliefs))
}

fn is_in_reach(plan: Plan, party: Party, beliefs: Beliefs) -> Bool {
  beds_to_justify_drive = plan.route.minutes.ceil_div(minutes_worth_driving_per_bed)
  is_worth_driving = beliefs.beds_at(plan.shelter) >= beds_to_justify_drive
  plan.route.legs.is_empty() or (party.will_drive and is_worth_driving)
}

pub fn seems_fit(shelter: Shelter, people: PartySize, beliefs: Beliefs) -> Bool {
  claim result == seems_safe(shelter, people, beliefs)

  beliefs.beds_at(shelter) >= people and not (shelter.area.is_riverside and beliefs.fears_flood())
}

// One more bed is worth about one more minute on the ice.
fn appeal(plan: Plan, beliefs: Beliefs) -> Int {
  beliefs.beds_at(plan.shelter) - plan.route.minutes
}
