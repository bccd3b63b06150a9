// What a household takes to be true: the newest word that it has on each subject.
import ./facts { Fact, Subject }
import ./geography { Road, Shelter }

// A fact, and the minute of the night at which it was seen or broadcast. Passing a broadcast on
// doesn't make it any newer, so old gossip can't undo a correction.
pub data Report { fact: Fact, at: Int }

pub data Beliefs { reports: List<Report> }

// Of two reports from the same minute, the one that's later in the list wins.
pub fn Beliefs.latest(self, subject: Subject) -> Report? {
  claim (result is none) == @reports.all(report => report.fact.subject() != subject)
  claim if result is some(newest) {
    @reports.has(newest)
      and newest.fact.subject() == subject
      and every report in @reports { report.fact.subject() != subject or report.at <= newest.at }
  }

  var found: Report? = none
  for report in @reports {
    if report.fact.subject() != subject { continue }
    if found is some(other) and other.at > report.at { continue }
    found = report
  }

  found
}

pub fn Beliefs.about(self, subject: Subject) -> Fact? { @latest(subject)?.fact }

pub fn Beliefs.holds(self, fact: Fact) -> Bool { @about(fact.subject()) == fact }

// People take a road to be open until they learn otherwise.
pub fn Beliefs.closed_roads(self) -> List<Road> {
  claim every road: Road { result.has(road) == @holds(:road(road, false)) }

  Road.all.filter(road => @holds(:road(road, false)))
}

// Nobody counts on a shelter that they've heard nothing about.
pub fn Beliefs.beds_at(self, shelter: Shelter) -> Int {
  if @about(:room(shelter)) is some(:room(_, space)) { space.imagined_beds() } else { 0 }
}

pub fn Beliefs.fears_flood(self) -> Bool { @holds(:flood(true)) }

pub fn Beliefs.expects_power(self) -> Bool { @holds(:power(true)) }
