// A plain model of what a household believes, and what it should make of that. It has none of the
// logic in beliefs, choice, intent or routes.
import ../town/beliefs { Report }
import ../town/clock { tick }
import ../town/facts { Fact, Subject }
import ../town/geography { Area, Road, Shelter }
import ../town/household { Goal }
import ../town/roster { HouseholdId, home_area, is_elder, size }
import ../town/routes { least_minutes }
import ../town/town { Town }

// `broadcast` is none for something that they saw.
pub data Word { report: Report, broadcast: Int? }

pub data Mind { id: HouseholdId, people: Int, newest: Map<Subject, Word>, will_drive: Bool }

pub fn has_left_with_someone(town: Town, id: HouseholdId) -> Bool {
  town.households[id].diary.any(entry => entry.event is :left_with(_))
}

// Whether these are relatives in an old person's house, with the old person in it.
pub fn is_visiting(town: Town, id: HouseholdId) -> Bool {
  town.storm.worries.any(
    worry => worry.relative == id
      and [id, worry.elder].all(one => town.place(one) == :indoors(worry.elder))
  )
}

pub fn read_mind(town: Town, id: HouseholdId) -> Mind {
  var words = List<Word>()
  for i, broadcast in town.broadcasts {
    report = Report { fact: broadcast.fact, at: broadcast.at }
    if broadcast.hearings.has(id) { words.push(Word { report, broadcast: i }) }
  }

  // If they saw and heard the same thing in the same minute, the broadcast gets the credit.
  for report in town.seen[id] {
    if not words.any(word => word.report == report) { words.push(Word { report, broadcast: none }) }
  }

  var newest = Map<Subject, Word>()
  for word in words.sorted_by(word => word.report.at) { newest[word.report.fact.subject()] = word }
  setbacks = town.households[id].diary.count(
    entry => entry.event is :turned_back(_) | :slid_off(_) | :turned_away(_, _)
  )
  people = size(id) + if is_visiting(town, id) or has_left_with_someone(town, id) { 1 } else { 0 }
  Mind { id, people, newest, will_drive: not is_elder(id) and setbacks < 2 }
}

pub fn Mind.believes(self, fact: Fact) -> Bool { @newest.get(fact.subject())?.report.fact == fact }

pub fn Mind.beds_at(self, shelter: Shelter) -> Int {
  match @newest.get(:room(shelter))?.report.fact {
    some(:room(_, :plenty)) => 50
    some(:room(_, :beds(count))) => count
    else => 0
  }
}

pub fn Mind.minutes(self, from: Area, to: Area) -> Int? {
  least_minutes(from, to, Road.all.filter(road => @believes(:road(road, false))), [])
}

pub fn Mind.fears_for(self, area: Area) -> Bool { area.is_riverside and @believes(:flood(true)) }

pub fn Mind.would_stay_at(self, shelter: Shelter) -> Bool {
  @beds_at(shelter) >= @people and not @fears_for(shelter.area)
}

// This is none for a shelter that they wouldn't set out for.
pub fn Mind.appeal(self, shelter: Shelter, from: Area) -> Int? {
  if not @would_stay_at(shelter) or (shelter.area != from and not @will_drive) { return none }
  minutes = try @minutes(from, shelter.area)
  if minutes > 3 * @beds_at(shelter) { none } else { @beds_at(shelter) - minutes }
}

pub fn Mind.best_appeal(self, from: Area) -> Int? {
  Shelter.all.filter_map(shelter => @appeal(shelter, from)).max()
}

// The appeal of a shelter to a family that's stranded, which no distance or setback puts off.
pub fn Mind.last_resort(self, shelter: Shelter, from: Area) -> Int? {
  if is_elder(@id) or not @would_stay_at(shelter) { return none }
  @beds_at(shelter) - try @minutes(from, shelter.area)
}

pub fn Mind.area_of(self, goal: Goal) -> Area {
  match goal {
    :shelter(shelter) => shelter.area
    :relative(elder) => home_area(elder)
    :home => home_area(@id)
  }
}

pub fn Mind.would_keep_to(self, goal: Goal, from: Area) -> Bool {
  is_worthwhile = match goal {
    :shelter(shelter) => @would_stay_at(shelter)
    :relative(elder) => not @believes(:welfare(elder, :safe))
    :home => @best_appeal(from) is none
  }

  is_worthwhile and @minutes(from, @area_of(goal)) is not none
}

// This goes by the record of the night, in which a stove counts however short the stay.
fn minutes_since_warm(town: Town, id: HouseholdId) -> Int {
  household = town.households[id]
  last_warm = household.trail.find_last_where(snapshot => snapshot.is_warm) else -1
  taken_in_at = household.diary.last_where(entry => entry.event is :taken_in(_))?.at else 0
  town.now - max(tick * (last_warm + 1), taken_in_at)
}

pub fn is_too_cold(town: Town, mind: Mind) -> Bool {
  patience = town.storm.traits[mind.id].patience + if mind.believes(:power(true)) { 180 } else { 0 }
  not town.is_warm(mind.id) and minutes_since_warm(town, mind.id) >= patience
}
