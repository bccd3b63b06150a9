// The things that can be said about the night, whether or not they're true.
import json { Json }
import ./geography { Road, Shelter }
import ./roster { HouseholdId }

// "Plenty" is what a generous caller says until someone asks them to count.
pub type Space = plenty | beds(Int) | full | unheated

pub type Welfare = safe | needs_visit(has_address: Bool) | in_ditch(road: Road?)

pub type Fact =
  | road(road: Road, is_open: Bool)
  | room(shelter: Shelter, space: Space)
  | welfare(household: HouseholdId, welfare: Welfare)
  | flood(is_coming: Bool)
  | power(is_returning: Bool)

Space is Json
Welfare is Json
Fact is Json

// A newer fact replaces an older one that has the same subject.
pub type Subject = road(Road) | room(Shelter) | welfare(HouseholdId) | flood | power

Subject is Json

pub fn Fact.subject(self) -> Subject {
  match self {
    :road(road, _) => :road(road)
    :room(shelter, _) => :room(shelter)
    :welfare(household, _) => :welfare(household)
    :flood(_) => :flood
    :power(_) => :power
  }
}

// So word of one road never replaces word of another, or of anything else.
pub proof fn subjects_are_apart(one: Fact, other: Fact) {
  claim (one.subject() == other.subject()) == match one {
    :road(road, _) => other is :road(second, _) and second == road
    :room(shelter, _) => other is :room(second, _) and second == shelter
    :welfare(household, _) => other is :welfare(second, _) and second == household
    :flood(_) => other is :flood(_)
    :power(_) => other is :power(_)
  }
}

// How many beds a listener takes this to mean.
pub fn Space.imagined_beds(self) -> Int {
  match self {
    :plenty => 50
    :beds(count) => count
    :full | :unheated => 0
  }
}

// Every subject is a question of yes or no: is it open, is there room, are they safe?
fn Fact.says_yes(self) -> Bool {
  match self {
    :road(_, yes) | :flood(yes) | :power(yes) => yes
    :room(_, space) => space.imagined_beds() > 0
    :welfare(_, welfare) => welfare == :safe
  }
}

pub fn Fact.contradicts(self, other: Fact) -> Bool {
  @subject() == other.subject() and @says_yes() != other.says_yes()
}

// What the station says in order to take this back.
pub fn Fact.correction(self) -> Fact {
  claim result.contradicts(self)

  match self {
    :road(road, is_open) => :road(road, not is_open)
    :room(shelter, _) => :room(shelter, if @says_yes() { :full } else { :plenty })
    :welfare(household, _) =>
      :welfare(household, if @says_yes() { :needs_visit(false) } else { :safe })
    :flood(is_coming) => :flood(not is_coming)
    :power(is_returning) => :power(not is_returning)
  }
}

expect Fact.room(:gym, :plenty).correction() == :room(:gym, :full)
expect Fact.room(:gym, :beds(3)).contradicts(:room(:gym, :unheated))
expect not Fact.room(:gym, :beds(3)).contradicts(:room(:gym, :plenty))
expect not Fact.road(:causeway, true).contradicts(:road(:iron_bridge, false))
