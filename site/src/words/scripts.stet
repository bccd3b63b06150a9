// Facts in the station's own words: short for the log, and in full for the microphone.
import ../town/clock { time_of_night }
import ../town/facts { Fact, Space, Subject, Welfare }
import ../town/roster { HouseholdId, home_area, size }
import ./names { capitalized, household_name, in_area }

pub fn headline(fact: Fact) -> Text { capitalized(statement(fact)) }

pub fn statement(fact: Fact) -> Text {
  match fact {
    :road(road, true) => "{road.title} is open"
    :road(road, false) => "{road.title} is closed"
    :room(shelter, space) => "{shelter.title} {state_of_room(space)}"
    :welfare(id, welfare) => "{household_name(id)} {state_of_household(id, welfare)}"
    :flood(true) => "the dam is giving way"
    :flood(false) => "the dam is sound"
    :power(true) => "the power is coming back soon"
    :power(false) => "there will be no power tonight"
  }
}

fn state_of_room(space: Space) -> Text {
  match space {
    :plenty => "has plenty of room"
    :beds(count) => "has room for {count}"
    :full => "can't take anyone"
    :unheated => "has no heat"
  }
}

fn state_of_household(id: HouseholdId, welfare: Welfare) -> Text {
  (are, need) = if size(id) == 1 { ("is", "needs") } else { ("are", "need") }
  match welfare {
    :safe => "{are} all right"
    :needs_visit(false) => "{need} checking on"
    :needs_visit(true) => "{need} checking on, at {street_address(id)}"
    :in_ditch(none) => "{are} in a ditch somewhere"
    :in_ditch(some(road)) => "{are} in a ditch by {road.title}"
  }
}

pub fn street_address(id: HouseholdId) -> Text {
  "number {id * 7 % 40 + 2} {in_area(home_area(id))}"
}

pub fn subject_name(subject: Subject) -> Text {
  match subject {
    :road(road) => road.title
    :room(shelter) => shelter.title
    :welfare(id) => household_name(id)
    :flood => "the dam"
    :power => "the power crews"
  }
}

pub fn correction_script(corrected: Fact) -> Text {
  "A correction, folks, and I'm sorry for it. Whatever you heard here earlier, {statement(corrected)}. Please tell your neighbors."
}

pub fn bulletin_script(fact: Fact) -> Text {
  "This just in, from someone who went and looked: {statement(fact)}. Pass that along next door."
}

pub fn repeat_script(fact: Fact, first_aired_at: Int) -> Text {
  "Once more, for those who missed it at {time_of_night(first_aired_at)}: {statement(fact)}."
}

const records: List<Text> = [
  "“Kerosene Waltz” by the Tamarack Ramblers",
  "“Leave the Porch Light On” by Della Mae Frost",
  "“Long Way Round the River” by Hob Pickett",
  "“Two Dogs and a Blanket” by the Sap Boilers",
  "“Ain't No Thaw” by Blind Orrin Tate",
  "“Candle in a Coffee Can” by June Arbor",
  "“See You at Mud Season” by the Granite Sisters",
]

pub fn record_at(minute: Int) -> Text { records[minute / 15 % records.size] }

expect headline(:room(:gym, :beds(7))) == "The school gym has room for 7"
expect headline(:road(:causeway, false)) == "The Causeway is closed"
expect headline(:road(:causeway, true)) == "The Causeway is open"

expect headline(:welfare(5, :needs_visit(true)))
  == "Orpha Ames needs checking on, at number 37 on North Hill"
