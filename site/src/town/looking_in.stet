// A neighbor goes to an old person's door because the host has asked them to.
import ./beliefs { Report }
import ./clock { tick }
import ./facts { Fact }
import ./helping { places_by_a_stove }
import ./roster { HouseholdId, elder_of, headcount, home_area, is_elder, shelter_at }
import ./town { Town }

// This is all that the neighbor can tell the host, so it can't say where else someone has gone.
pub type Finding = warm | fetched | left_cold | not_at_home

pub fn Finding.news_of(self, elder: HouseholdId) -> Fact? {
  match self {
    :warm | :fetched => :welfare(elder, :safe)
    :left_cold => :welfare(elder, :needs_visit(true))
    :not_at_home => none
  }
}

// It's settled at once, between two ticks, though the talk lasts until the next.
pub fn look_in(edit town: Town, neighbor: HouseholdId, elder: HouseholdId) -> Finding {
  require town.place(neighbor) is :indoors(address) and elder == elder_of(home_area(address))

  :indoors(roof) = town.place(neighbor) else panic("the neighbor is indoors")
  finding = finding_from(town, roof, elder)
  news = finding.news_of(elder) else return finding
  town.tell(neighbor, elder, minutes: tick)
  town.see(neighbor, news)
  if finding == :fetched {
    town.bring_in(elder, roof)
    town.note(neighbor, :fetched(elder, roof))
    town.note(elder, :fetched_by(neighbor, roof))
  } else {
    town.note(neighbor, :looked_in(elder, finding == :warm))
    town.note(elder, :looked_in_on_by(neighbor))
  }

  finding
}

fn finding_from(town: Town, roof: HouseholdId, elder: HouseholdId) -> Finding {
  is_at_home = town.place(elder) == :indoors(elder)
  if town.is_warm(elder) and (is_at_home or town.place(elder) == :indoors(roof)) { return :warm }
  if not is_at_home { return :not_at_home }

  // Someone who has been taken along can't be parted from their relatives.
  if has_warm_place(town, roof) and town.companions[elder] is none { :fetched } else { :left_cold }
}

fn has_warm_place(town: Town, address: HouseholdId) -> Bool {
  if shelter_at(address) is some(shelter) { return town.space_at(shelter) is :beds(_) }
  town.storm.traits[address].is_handy and headcount(town.guests(address)) < places_by_a_stove
}
