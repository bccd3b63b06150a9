// The calls that the host makes, on a line of their own.
import ../town/roster { HouseholdId, every_household, is_elder }
import ../town/town { Town }
import ./call { Answer, Question, errands_from }

// What the phone book keeps of a call. It can't say why nobody answered.
pub data Attempt { at: Int, answerer: HouseholdId? }

// Whoever answers has no story, so there's nothing here to put on air.
pub data Outgoing { address: HouseholdId, answerer: HouseholdId, answers: List<Answer> = [] }

pub fn Outgoing.has_left(self, town: Town) -> Bool { town.place(@answerer) != :indoors(@address) }

pub fn Outgoing.open_questions(self, town: Town) -> List<Question> {
  if @has_left(town) { return [] }
  errands_from(@address).filter(errand => not errand.is_among(@answers))
}

// The phone book is in order of address.
pub fn who_answers(town: Town, address: HouseholdId) -> HouseholdId? {
  able = every_household.filter(id => town.place(id) == :indoors(address) and not is_elder(id))
  if able.has(address) { address } else { able.first() }
}
