// A household's night, told in order.
import ../town/household { Event, Goal }
import ../town/outcome { was_sent_by }
import ../town/roster { HouseholdId, shelter_at }
import ../town/town { Town }
import ./names { building_name, capitalized, first_name, household_name }
import ./scripts { statement }

// Talk is in the background unless it sent the household somewhere.
pub data Passage { at: Int, text: Text, is_background: Bool = false }

pub fn story_of(town: Town, id: HouseholdId) -> List<Passage> {
  var gossip = List<Passage>(), radio = List<Passage>()
  for index, broadcast in town.broadcasts {
    hearing = broadcast.hearings.get(id) else continue
    (at, news) = (hearing.at, statement(broadcast.fact))
    is_background = not was_sent_by(town, id, index)
    if hearing.source is :neighbor(chat) {
      text = "Heard from {household_name(chat.teller)} that {news}."
      gossip.push(Passage { at, text, is_background })
    } else {
      radio.push(Passage { at, text: "Heard on the radio that {news}.", is_background })
    }
  }

  events =
    town.households[id].diary.map(entry => Passage { at: entry.at, text: narrate(entry.event) })

  // Within one minute, people talk, then they act, and then the station speaks.
  (gossip + events + radio).sorted_by(passage => passage.at)
}

fn narrate(event: Event) -> Text {
  match event {
    :lost_heat(address) if shelter_at(address) is none =>
      "No power, and no heat, at {building_name(address)}."
    :lost_heat(address) => "The heat failed at {building_name(address)}."
    :fled_dam(address, _) => "Left {building_name(address)} because of the dam."
    :set_out(:shelter(shelter), some(_)) => "Set out for {shelter.title}."
    :set_out(:shelter(shelter), none) =>
      "Set out for {shelter.title}, having seen that it had room."
    :set_out(:relative(elder), _) =>
      "Had no good news of {household_name(elder)}, and went to look."
    :had_no_way_to(elder) =>
      "Had no good news of {household_name(elder)}, but believed that every way there was closed."
    :set_out(:home, _) => "Gave up, and made for home."
    :left_with(other) => "Left together with {household_name(other)}."
    :went_along(relatives, goal) => "Went with {household_name(relatives)}, who {heading(goal)}."
    :heeded_warning(leg, _) =>
      "Turned round on {leg.road.title}, when the car radio said that it was closed."
    :turned_back(road) => "Found {road.title} blocked, and turned back."
    :slid_off(road) => "Braked for fallen wires on {road.title}, and slid into the ditch."
    :pulled_out(_, helper) => "Pulled out by {household_name(helper)}."
    :towed(driver) => "Took the tractor out for {household_name(driver)}."
    :admitted(shelter) => "Got in at {shelter.title}."
    :turned_away(shelter, :unheated) => "Found {shelter.title} dark and cold."
    :turned_away(shelter, _) => "Turned away from {shelter.title}, for lack of beds."
    :came_home => "Got home."
    :brought_home(relatives) => "Got to {building_name(relatives)}."
    :reached_relative(elder, true) => "Found {household_name(elder)} at home."
    :reached_relative(elder, false) => "Found that {household_name(elder)} had already left."
    :visited(helper) => "{capitalized(household_name(helper))} knocked, and passed on the news."
    :taken_in(host) => "Taken in by {household_name(host)}, who have a woodstove."
    :took_in(guest) => "Fetched {household_name(guest)} in by the stove."
    :looked_in(elder, true) => "Looked in on {household_name(elder)}, and found all well."
    :looked_in(elder, false) =>
      "Looked in on {household_name(elder)}, who was cold, but had no warm place to offer."
    :looked_in_on_by(neighbor) =>
      "{capitalized(household_name(neighbor))} looked in, and passed on the news."
    :fetched(elder, address) => "Looked in on {household_name(elder)}, who was cold, and fetched {first_name(elder)} to {building_name(address)}."
    :fetched_by(neighbor, address) => "Was fetched to {building_name(address)} by {household_name(neighbor)}, who had come to look in."
    :let_in(guest, passenger) => "Let in {party_name(guest, passenger)}."
    :let_in_fetched(elder, neighbor) =>
      "Let in {household_name(elder)}, whom {household_name(neighbor)} had fetched."
    :sent_away(guest, passenger, :unheated) =>
      "Turned away {party_name(guest, passenger)}, for lack of heat."
    :sent_away(guest, passenger, _) =>
      "Turned away {party_name(guest, passenger)}, for lack of beds."
  }
}

fn party_name(leader: HouseholdId, passenger: HouseholdId?) -> Text {
  other = passenger else return household_name(leader)
  "{household_name(leader)} and {household_name(other)}"
}

fn heading(goal: Goal) -> Text {
  match goal {
    :shelter(shelter) => "made for {shelter.title}"
    :relative(elder) => "went to look for {household_name(elder)}"
    :home => "gave up and made for their own house"
  }
}
