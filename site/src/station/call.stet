// Someone on the phone, and what they've said so far.
import json { Json }
import ../town/facts { Fact, Subject }
import ../town/looking_in { Finding }
import ../town/place { Place }
import ../town/roster { HouseholdId, elder_of, home_area }
import ../town/sight { in_view_of }
import ../town/town { Town }

// The more urgent kinds get a free line first. A kind of call about one subject isn't made again
// until `minutes_apart` have passed.
pub table Kind | urgency: Int | minutes_apart: Int {
  offer        | 70           | 150
  rumor        | 50           | 480
  witness      | 40           | 180
  objection    | 60           | 120
  worried      | 50           | 80
  freezing     | 10           | 240
  stuck        | 80           | 90
  swamped      | 90           | 120
  turned_back  | 40           | 180
  turned_away  | 30           | 120
  heat_failed  | 90           | 480
  thanks       | 10           | 200
  took_in      | 70           | 480
  towed        | 30           | 480
  searched     | 20           | 480
  waiting      | 40           | 120
  fled         | 40           | 120
}

pub type Question = press | look(Subject) | look_in(elder: HouseholdId)

Question is Json

pub type Answer = pressed(Fact) | looked(Fact) | looked_in(elder: HouseholdId, finding: Finding)

pub fn Answer.question(self) -> Question {
  match self {
    :pressed(_) => :press
    :looked(fact) => :look(fact.subject())
    :looked_in(elder, _) => :look_in(elder)
  }
}

// What the host writes on the notepad.
pub fn Answer.note(self) -> Fact? {
  match self {
    :pressed(_) => none
    :looked(fact) => fact
    :looked_in(elder, finding) => finding.news_of(elder)
  }
}

// What anyone who's in this house can be sent out to do.
pub fn errands_from(address: HouseholdId) -> List<Question> {
  area = home_area(address)
  in_view_of(area).map(subject => Question.look(subject)) + [Question.look_in(elder_of(area))]
}

// Each question can be asked once in a call.
pub fn Question.is_among(self, answers: [Answer]) -> Bool {
  answers.any(answer => answer.question() == self)
}

pub data Call {
  kind: Kind,
  caller: HouseholdId,
  place: Place,
  at: Int,
  says: Fact,
  // How many the caller speaks for, counting an old person who's with them.
  party_size: Int,
  // How many people have come to the door of a caller who's been swamped.
  crowd: Int = 0,
  // The minutes that they've been left on hold since the host last spoke to them.
  waited: Int = 0,
  answers: List<Answer> = [],
}

// It's what they rang about, or what they said when pressed on that, and so never something that
// they were only asked to look at.
pub spec fn Call.is_own_story(self, fact: Fact) -> Bool {
  if @answers.any(answer => answer is :pressed(_)) {
    @answers.has(:pressed(fact))
  } else {
    fact == @says
  }
}

// What would go out if they were put on air, which is more exact once they've been pressed.
pub fn Call.message(self) -> Fact {
  claim @is_own_story(result)

  if @answers.first_where(answer => answer is :pressed(_)) is some(:pressed(fact)) {
    fact
  } else {
    @says
  }
}

pub fn Call.is_from(self, house: HouseholdId?) -> Bool {
  @place is :indoors(address) and address == house
}

pub fn Call.has_left(self, town: Town) -> Bool { town.place(@caller) != @place }

// Until they leave, a caller can be pressed on their own story, or sent on any errand but a look
// at what that's about.
pub fn Call.open_questions(self, town: Town) -> List<Question> {
  if @has_left(town) { return [] }
  var questions: List<Question> = [:press]
  if @place is :indoors(address) {
    questions += errands_from(address).filter(errand => errand != :look(@says.subject()))
  }

  questions.filter(question => not question.is_among(@answers))
}
