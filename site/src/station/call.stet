// Someone who has rung the station with a story, and what they've said so far.
import json { Json }
import ../town/facts { Fact, Subject }
import ../town/place { Place }
import ../town/roster { HouseholdId }
import ../town/town { Town }
import ./conversation { Account, Conversation, Errand }

// The more urgent kinds get a free line first. A kind of call about one subject isn't made again
// until `minutes_apart` have passed.
pub table Kind | urgency: Int | minutes_apart: Int {
  offer        | 70           | 150
  rumor        | 50           | 480
  witness      | 40           | 180
  objection    | 60           | 120
  worried      | 50           | 80
  freezing     | 10           | 240
  stuck        | 80           | 90
  swamped      | 90           | 120
  turned_back  | 40           | 180
  turned_away  | 30           | 120
  heat_failed  | 90           | 480
  thanks       | 10           | 200
  took_in      | 70           | 480
  towed        | 30           | 480
  searched     | 20           | 480
  waiting      | 40           | 120
  fled         | 40           | 120
}

// The host can press a caller on their own story, or send them on an errand.
pub type Question = press | errand(Errand)

pub type Answer = pressed(Fact) | errand(Account)

// A saved night writes each kind of errand as a question of its own.
pub type SavedQuestion = press | look(Subject) | look_in(elder: HouseholdId)

SavedQuestion is Json

pub Question is StandIn {
  fn stand_in(self) -> SavedQuestion {
    match self {
      :press => :press
      :errand(:look(subject)) => :look(subject)
      :errand(:look_in(elder)) => :look_in(elder)
    }
  }

  fn from_stand_in(take saved: SavedQuestion) -> Question? {
    match saved {
      :press => Question.press
      :look(subject) => Question.errand(:look(subject))
      :look_in(elder) => Question.errand(:look_in(elder))
    }
  }
}

pub data Call {
  kind: Kind,
  caller: HouseholdId,
  place: Place,
  at: Int,
  says: Fact,
  // How many the caller speaks for, counting an old person who's with them.
  party_size: Int,
  // How many people have come to the door of a caller who's been swamped.
  crowd: Int = 0,
  // The minutes that they've been left on hold since the host last spoke to them.
  waited: Int = 0,
  answers: List<Answer> = [],
}

// It's what they rang about, or what they said when pressed on that, and so never something that
// they were only asked to look at.
pub spec fn Call.is_own_story(self, fact: Fact) -> Bool {
  if @answers.any(answer => answer is :pressed(_)) {
    @answers.has(:pressed(fact))
  } else {
    fact == @says
  }
}

// What would go out if they were put on air, which is more exact once they've been pressed.
pub fn Call.message(self) -> Fact {
  claim @is_own_story(result)

  if @answers.first_where(answer => answer is :pressed(_)) is some(:pressed(fact)) {
    fact
  } else {
    @says
  }
}

pub fn Call.is_from(self, house: HouseholdId?) -> Bool {
  @place is :indoors(address) and address == house
}

pub fn Call.conversation(self) -> Conversation {
  accounts = @answers.filter_map(answer => if answer is :errand(account) { account } else { none })
  Conversation { speaker: @caller, place: @place, accounts }
}

// Until they leave, a caller can be pressed once on their own story, which takes the place of a
// look at what that's about.
pub fn Call.open_questions(self, town: Town) -> List<Question> {
  conversation = @conversation()
  if conversation.has_left(town) { return [] }
  errands = conversation.open_errands(town)
    .filter(errand => errand != :look(@says.subject()))
    .map(errand => Question.errand(errand))
  if @answers.any(answer => answer is :pressed(_)) { errands } else { [Question.press] + errands }
}
