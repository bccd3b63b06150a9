// The calls that the host makes, on a line of their own.
import ../town/roster { HouseholdId, household_count, is_elder }
import ../town/town { Town }

// What the phone book keeps of a call. It can't say why nobody answered.
pub data Attempt { at: Int, answerer: HouseholdId? }

spec fn could_answer(town: Town, id: HouseholdId, address: HouseholdId) -> Bool {
  town.place(id) == :indoors(address) and id % 6 != 5
}

// The phone book is in order of address.
pub fn who_answers(town: Town, address: HouseholdId) -> HouseholdId? {
  claim (result is none) == every id: HouseholdId { not could_answer(town, id, address) }
  claim if could_answer(town, address, address) { result == address }
  claim if result is some(answerer) {
    could_answer(town, answerer, address)
      and (answerer == address
        or every id: HouseholdId { id >= answerer or not could_answer(town, id, address) })
  }

  if is_by_the_phone(town, address, address) { return address }
  for id in 0..household_count {
    if is_by_the_phone(town, id, address) { return id }
  }

  none
}

fn is_by_the_phone(town: Town, id: HouseholdId, address: HouseholdId) -> Bool {
  town.place(id) == :indoors(address) and not is_elder(id)
}
