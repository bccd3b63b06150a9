// Someone on the phone, and what they've said so far.
import json { Json }
import ../town/facts { Fact, Subject }
import ../town/place { Place }
import ../town/roster { HouseholdId, home_area }
import ../town/sight { in_view_of }
import ../town/town { Town }

// The more urgent kinds get a free line first. A kind of call about one subject isn't made again
// until `minutes_apart` have passed.
pub table Kind | urgency: Int | minutes_apart: Int {
  offer        | 70           | 150
  rumor        | 50           | 480
  witness      | 40           | 180
  objection    | 60           | 120
  worried      | 50           | 80
  freezing     | 10           | 240
  stuck        | 80           | 90
  swamped      | 90           | 120
  turned_back  | 40           | 180
  turned_away  | 30           | 120
  heat_failed  | 90           | 480
  thanks       | 10           | 200
  took_in      | 70           | 480
  towed        | 30           | 480
  searched     | 20           | 480
  waiting      | 40           | 120
  fled         | 40           | 120
}

pub type Question = press | look(Subject)

Question is Json

pub data Call {
  kind: Kind,
  caller: HouseholdId,
  place: Place,
  at: Int,
  says: Fact,
  // How many the caller speaks for, counting an old person who's with them.
  party_size: Int,
  // How many people have come to the door of a caller who's been swamped.
  crowd: Int = 0,
  // The minutes that they've been left on hold since the host last spoke to them.
  waited: Int = 0,
  answers: List<(Question, Fact)> = [],
}

// It's what they rang about, or what they said when pressed on that, and so never something that
// they were only asked to look at.
pub spec fn Call.is_own_story(self, fact: Fact) -> Bool {
  if @answers.any(((question, _)) => question == :press) {
    @answers.has((Question.press, fact))
  } else {
    fact == @says
  }
}

// What would go out if they were put on air, which is more exact once they've been pressed.
pub fn Call.message(self) -> Fact {
  claim @is_own_story(result)

  if @answers.first_where(((question, _)) => question == :press) is some((_, fact)) {
    fact
  } else {
    @says
  }
}

pub fn Call.has_left(self, town: Town) -> Bool { town.place(@caller) != @place }

// Until they leave, a caller can be pressed on their own story, or asked to look at anything else
// that's near.
pub fn Call.open_questions(self, town: Town) -> List<Question> {
  if @has_left(town) { return [] }
  var questions: List<Question> = [:press]
  if @place is :indoors(address) {
    questions += in_view_of(home_area(address))
      .filter(subject => subject != @says.subject())
      .map(subject => Question.look(subject))
  }

  questions.filter(question => not @answers.any(((asked, _)) => asked == question))
}
