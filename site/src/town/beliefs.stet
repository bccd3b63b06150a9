// What a household takes to be true: the newest word that it has on each subject.
import ./facts { Fact, Subject }
import ./geography { Road, Shelter }
import ./roster { PartySize }

// A fact, and the minute of the night at which it was seen or broadcast. Passing a broadcast on
// doesn't make it any newer, so old gossip can't undo a correction.
pub data Report { fact: Fact, at: Int }

pub data Beliefs { reports: List<Report> }

// Of two reports from the same minute, the one that's later in the list wins.
spec fn is_newest(reports: [Report], index: Int) -> Bool {
  require 0 <= index < reports.size

  every i, other in reports {
    other.fact.subject() != reports[index].fact.subject()
      or other.at < reports[index].at
      or (other.at == reports[index].at and i <= index)
  }
}

// The claims about what people do use these two, which share none of the code below.
pub spec fn Beliefs.newest_word_is(self, fact: Fact) -> Bool {
  any i, report in @reports { report.fact == fact and is_newest(@reports, i) }
}

pub spec fn Beliefs.has_word_of_beds(self, shelter: Shelter, people: Int) -> Bool {
  any i, report in @reports {
    is_newest(@reports, i)
      and report.fact is :room(named, space)
      and named == shelter
      and (space == :plenty or (space is :beds(count) and count >= people))
  }
}

pub fn Beliefs.latest(self, subject: Subject) -> Report? {
  claim (result is none) == @reports.all(report => report.fact.subject() != subject)
  claim if result is some(newest) {
    newest.fact.subject() == subject
      and any i, report in @reports { report == newest and is_newest(@reports, i) }
  }

  var found: Report? = none
  for report in @reports {
    if report.fact.subject() != subject { continue }
    if found is some(other) and other.at > report.at { continue }
    found = report
  }

  found
}

pub fn Beliefs.about(self, subject: Subject) -> Fact? {
  claim (result is none) == @reports.all(report => report.fact.subject() != subject)
  claim if result is some(fact) { fact.subject() == subject and @newest_word_is(fact) }

  @latest(subject)?.fact
}

pub fn Beliefs.holds(self, fact: Fact) -> Bool {
  claim result == @newest_word_is(fact)

  @about(fact.subject()) == fact
}

// People take a road to be open until they learn otherwise.
pub fn Beliefs.closed_roads(self) -> List<Road> {
  claim every road: Road { result.has(road) == @newest_word_is(:road(road, false)) }

  Road.all.filter(road => @holds(:road(road, false)))
}

// Nobody counts on a shelter that they've heard nothing about.
pub fn Beliefs.beds_at(self, shelter: Shelter) -> Int {
  claim every count: Int {
    if @newest_word_is(:room(shelter, :beds(count))) { result == count }
  }

  claim every people: PartySize { (result >= people) == @has_word_of_beds(shelter, people) }

  if @about(:room(shelter)) is some(:room(_, space)) { space.imagined_beds() } else { 0 }
}

pub fn Beliefs.fears_flood(self) -> Bool {
  claim result == @newest_word_is(:flood(true))

  @holds(:flood(true))
}

pub fn Beliefs.expects_power(self) -> Bool {
  claim result == @newest_word_is(:power(true))

  @holds(:power(true))
}
