// An audit of who came to each shelter's door, and of what its keeper's story says about it.
import ../town/helping
import ../town/household { Event }
import ../town/roster { HouseholdId, every_household, is_elder, keeper_of }
import ../town/simulation { pass_tick_with }
import ../town/town { Town }
import ../town/travel
import ../words/names { household_name }
import ../words/story { story_of }
import ./hosts { Show }
import ./reruns { rerun }

// A party at the door of a keeper who's at home. `event` is what its leader made of it.
data Arrival { keeper: HouseholdId, at: Int, party: List<HouseholdId>, event: Event }

pub fn audit_doors(show: Show) {
  var arrivals = List<Arrival>()
  rerun(show, town => {
    // The host may have just had someone fetched, and everyone else comes in their own move.
    arrivals += every_household
      .filter_map(id => arrival_just_now(town, id))
      .filter(arrival => arrival.event is :fetched_by(_, _))
    pass_tick_with(edit town, (during, id) => {
      helping.consider_going_to_look(edit during, id)
      travel.move(edit during, id)
      if arrival_just_now(during, id) is some(arrival) { arrivals.push(arrival) }
    })
  })

  audit_stories(show.night.town, arrivals)
}

// Where this household has just come to, in its move or by being fetched.
fn arrival_just_now(town: Town, id: HouseholdId) -> Arrival? {
  diary = town.households[id].diary
  entry = try diary.last()
  keeper = match entry.event {
    :admitted(shelter) | :turned_away(shelter, _) => keeper_of(shelter)
    :fetched_by(neighbor, address) if address % 6 == 0 and neighbor != address => address
    else => return none
  }

  others =
    diary.filter_map(earlier => if earlier.event is :left_with(other) { other } else { none })
  is_passenger = is_elder(id) and not others.is_empty()
  if entry.at != town.now or is_passenger or town.place(keeper) != :indoors(keeper) { return none }
  Arrival { keeper, at: town.now, party: [id] + others, event: entry.event }
}

fn as_the_keeper_tells_it(arrival: Arrival) -> Text {
  names = arrival.party.map(id => household_name(id)).join(" and ")
  match arrival.event {
    :turned_away(_, :unheated) => "Turned away {names}, for lack of heat."
    :turned_away(_, _) => "Turned away {names}, for lack of beds."
    :fetched_by(neighbor, _) => "Let in {names}, whom {household_name(neighbor)} had fetched."
    else => "Let in {names}."
  }
}

// A keeper's story tells once of each party that came while they were at home, and of no other.
fn audit_stories(town: Town, arrivals: [Arrival]) {
  for id in every_household {
    shown = story_of(town, id).filter(
      line => not line.is_background
        and (line.text.starts_with("Let in") or line.text.starts_with("Turned away"))
        and not line.text.starts_with("Turned away from")
    )
    expect shown.map(line => (line.at, line.text))
      == arrivals
        .filter(arrival => arrival.keeper == id)
        .map(arrival => (arrival.at, as_the_keeper_tells_it(arrival)))
  }
}
