// Puts something on the air that only these households hear, whoever is really listening.
pub fn air_to(edit town: Town, fact: Fact, audience: List<HouseholdId>) {
  town.broadcasts.push(Broadcast(fact, town.now, audience))
}
