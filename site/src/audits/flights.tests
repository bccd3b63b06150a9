// An audit of who fled the dam, and of what the callers and dawn say about it.
import ../station/callers { would_be_calls }
import ../town/helping
import ../town/outcome { reach }
import ../town/roster { HouseholdId, every_household, headcount, home_area }
import ../town/simulation { pass_tick_with }
import ../town/town { Town }
import ../town/travel
import ../words/names { building_name }
import ../words/story { story_of }
import ./hosts { Show }
import ./minds { is_too_cold, read_mind }
import ./reruns { rerun }

// `warning` is the broadcast that was their newest word of the dam.
pub data Flight { id: HouseholdId, at: Int, address: HouseholdId, warning: Int }

pub fn audit_flights(show: Show) {
  var flights = List<Flight>()
  rerun(show, town => {
    pass_tick_with(edit town, (during, id) => flights += watch_for_flight(edit during, id))
    audit_calls(town, flights)
  })

  audit_dawn(show.night.town, flights)
}

fn watch_for_flight(edit town: Town, id: HouseholdId) -> List<Flight> {
  helping.consider_going_to_look(edit town, id)
  leaving = flight_if_leaving(town, id)
  travel.move(edit town, id)
  if leaving is some(flight) and town.place(id) is :outside(_) { [flight] } else { [] }
}

// What it would be if they left in their move, by when a relative would already have sent them out.
pub fn flight_if_leaving(town: Town, id: HouseholdId) -> Flight? {
  :indoors(address) = town.place(id) else return none
  mind = read_mind(town, id)
  if not mind.fears_for(home_area(address)) or is_too_cold(town, mind) { return none }
  warning = mind.newest.get(:flood)?.broadcast else panic("nobody can see the dam giving way")
  Flight { id, at: town.now, address, warning }
}

fn audit_calls(town: Town, flights: [Flight]) {
  if not town.broadcasts.any(broadcast => broadcast.fact == :flood(true)) { return }
  for call in would_be_calls(town) {
    expect if call.kind == :fled { flights.any(flight => flight.id == call.caller) }
  }
}

// Dawn counts everyone who fled the dam and tells of it, and says so of nobody else.
fn audit_dawn(town: Town, flights: [Flight]) {
  for index, broadcast in town.broadcasts {
    if broadcast.fact is not :flood(_) { continue }
    fled = every_household.filter(
      id => flights.any(flight => flight.id == id and flight.warning == index)
    )
    expect reach(town, index).set_out == headcount(fled)
  }

  for id in every_household {
    own = flights.filter(flight => flight.id == id)
    shown =
      story_of(town, id).filter(line => not line.is_background and line.text.contains("the dam"))
    expect shown
        .filter(line => not line.text.starts_with("Heard"))
        .map(line => (line.at, line.text))
      == own.map(flight => (flight.at, "Left {building_name(flight.address)} because of the dam."))
    expect Set.of(shown.filter(line => line.text.starts_with("Heard")).map(line => some(line.at)))
      == Set.of(own.map(flight => town.broadcasts[flight.warning].hearings.get(id)?.at))
  }
}
