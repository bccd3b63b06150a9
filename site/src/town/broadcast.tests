import ./routes { Leg }

// Households 0 to 5 live on North Hill, and 6 to 11 in the Orchards.
fn at_home(teller: HouseholdId, hearer: HouseholdId) -> Chat {
  Chat { teller, teller_place: :indoors(teller), hearer, hearer_place: :indoors(hearer) }
}

test "news goes from door to door, but no further than one door at a time" {
  var news = Broadcast(:flood(true), 0, [1])
  news.pass_on(at_home(1, 2), 5)
  news.pass_on(at_home(2, 3), 5)
  expect news.hearings.keys() == [1, 2]
  news.pass_on(at_home(2, 3), 10)
  expect news.hearings.keys() == [1, 2, 3]
}

test "nobody passes on what they never heard" {
  var news = Broadcast(:flood(true), 0, [1])
  news.pass_on(at_home(2, 3), 5)
  expect reports_heard([news], 3).is_empty()
}

test "news reaches another neighborhood only when someone carries it there" {
  var news = Broadcast(:flood(true), 0, [1])
  news.pass_on(at_home(1, 7), 5)
  expect not news.has_reached(7)
  news.pass_on(Chat { ..at_home(1, 7), teller_place: :indoors(6) }, 40)
  expect reports_heard([news], 7) == [Report { fact: :flood(true), at: 0 }]
}

test "two cars on the same road aren't neighbors" {
  on_road = Place.driving(Leg { road: :ridge_road, from: :north_hill }, 5)
  var news = Broadcast(:flood(true), 0, [1])
  news.pass_on(Chat { teller: 1, teller_place: on_road, hearer: 2, hearer_place: on_road }, 5)
  expect not news.has_reached(2)
}
