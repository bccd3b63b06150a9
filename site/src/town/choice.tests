import ./beliefs { Report }
import ./facts { Fact }

const villagers = Party { area: :village, size: 4, will_drive: true }

fn told(facts: [Fact]) -> Beliefs {
  Beliefs { reports: List.filled_by(facts.size, i => Report { fact: facts[i], at: i }) }
}

fn choice(facts: [Fact]) -> Shelter? { choose_shelter(villagers, told(facts))?.shelter }

test "a family that has heard of no shelter stays put" { expect choice([]) is none }

test "there have to be beds for the whole family" {
  expect choice([:room(:church, :beds(3))]) is none
  expect choice([:room(:church, :beds(4))]) == :church
}

test "a vague offer draws people from across town, and a counted one doesn't" {
  expect choice([:room(:cottage, :plenty)]) == :cottage
  expect choice([:room(:cottage, :beds(6))]) is none
}

test "people weigh space against distance" {
  expect choice([:room(:church, :beds(20)), :room(:gym, :beds(36))]) == :church
  expect choice([:room(:church, :beds(5)), :room(:gym, :beds(36))]) == :gym
}

test "a road that's thought to be closed changes the choice, until that's corrected" {
  offers: List<Fact> = [:room(:gym, :beds(36)), :room(:grange, :beds(26))]
  expect choice(offers) == :gym
  expect choice(offers + [:road(:iron_bridge, false)]) == :grange
  expect choice(offers + [:road(:iron_bridge, false), :road(:iron_bridge, true)]) == :gym
}

test "nobody shelters by the river while they fear the dam" {
  expect choice([:room(:legion, :plenty), :flood(true)]) is none
  expect choice([:room(:legion, :plenty), :flood(true), :flood(false)]) == :legion
}

test "an old offer that arrives after its correction changes nothing" {
  reports = [
    Report { fact: :room(:gym, :full), at: 60 },
    Report { fact: :room(:gym, :plenty), at: 30 },
  ]
  expect choose_shelter(villagers, Beliefs { reports }) is none
}

test "people who believe in room round the corner always go somewhere" (
  facts: List<Fact>,
  will_drive: Bool,
) {
  beliefs = told(facts + [:room(:church, :beds(4))])
  expect choose_shelter(Party { ..villagers, will_drive }, beliefs) is not none
}
