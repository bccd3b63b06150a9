// What every phone call has in common, whichever end rang: someone who can be sent on errands.
import ../town/facts { Fact, Subject }
import ../town/looking_in { Finding }
import ../town/place { Place }
import ../town/roster { HouseholdId, elder_of, home_area }
import ../town/sight { in_view_of }
import ../town/town { Town }

pub type Errand = look(Subject) | look_in(elder: HouseholdId)

// What someone has to tell when they're back from an errand.
pub type Account = looked(Fact) | looked_in(elder: HouseholdId, finding: Finding)

pub fn Account.errand(self) -> Errand {
  match self {
    :looked(fact) => :look(fact.subject())
    :looked_in(elder, _) => :look_in(elder)
  }
}

// What the host writes on the notepad.
pub fn Account.note(self) -> Fact? {
  match self {
    :looked(fact) => fact
    :looked_in(elder, finding) => finding.news_of(elder)
  }
}

// `place` is where the speaker was when the call began.
pub data Conversation { speaker: HouseholdId, place: Place, accounts: List<Account> = [] }

// This is none for a car phone.
pub fn Conversation.house(self) -> HouseholdId? {
  if @place is :indoors(address) { address } else { none }
}

pub fn Conversation.has_left(self, town: Town) -> Bool { town.place(@speaker) != @place }

// Until they leave, anyone who's indoors can be sent on each nearby errand once.
pub fn Conversation.open_errands(self, town: Town) -> List<Errand> {
  if @has_left(town) { return [] }
  area = home_area(@house() else return [])
  errands = in_view_of(area).map(subject => Errand.look(subject)) + [Errand.look_in(elder_of(area))]
  errands.filter(errand => not @accounts.any(account => account.errand() == errand))
}
