import ./routes { Leg }

// Households 0 to 5 live on North Hill, and 6 to 11 in the Orchards.
fn at_home(teller: HouseholdId, hearer: HouseholdId) -> Chat {
  Chat { teller, teller_place: :indoors(teller), hearer, hearer_place: :indoors(hearer) }
}

test "news goes from door to door, but no further than one door at a time" {
  var news = Broadcast(:flood(true), 0, [1])
  news.pass_on(at_home(1, 2), 5)
  news.pass_on(at_home(2, 3), 5)
  expect news.hearings.keys() == [1, 2]
  news.pass_on(at_home(2, 3), 10)
  expect news.hearings.keys() == [1, 2, 3]
}

test "nobody passes on what they never heard" {
  var news = Broadcast(:flood(true), 0, [1])
  news.pass_on(at_home(2, 3), 5)
  expect reports_heard([news], 3).is_empty()
}

test "news reaches another neighborhood only when someone carries it there" {
  var news = Broadcast(:flood(true), 0, [1])
  news.pass_on(at_home(1, 7), 5)
  expect not news.has_reached(7)
  news.pass_on(Chat { ..at_home(1, 7), teller_place: :indoors(6) }, 40)
  expect reports_heard([news], 7) == [Report { fact: :flood(true), at: 0 }]
}

test "two cars on the same road aren't neighbors" {
  on_road = Place.driving(Leg { road: :ridge_road, from: :north_hill }, 5)
  var news = Broadcast(:flood(true), 0, [1])
  news.pass_on(Chat { teller: 1, teller_place: on_road, hearer: 2, hearer_place: on_road }, 5)
  expect not news.has_reached(2)
}

test "a repeat adds those who had missed it, and leaves the rest as they first learned it" {
  var news = Broadcast(:flood(true), 0, [1])
  news.pass_on(at_home(1, 2), 5)
  news.repeat(30, [1, 2, 3])
  news.repeat(45, [3, 4])
  expect news.hearings.map((id, hearing) => (id, hearing.at, hearing.source == :radio))
    == [(1, 0, true), (2, 5, false), (3, 30, true), (4, 45, true)]
  expect reports_heard([news], 4) == [Report { fact: :flood(true), at: 0 }]
}

test "what's learned from a repeat is passed on, and is no newer for that" {
  var news = Broadcast(:flood(true), 0, [])
  news.repeat(30, [1])
  news.pass_on(at_home(1, 2), 30)
  expect not news.has_reached(2)
  news.pass_on(at_home(1, 2), 35)
  expect reports_heard([news], 2) == [Report { fact: :flood(true), at: 0 }]
}
