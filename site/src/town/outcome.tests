import ./staging { blackout }

test "North Hill's fifteen people, dark for the last two hours, make thirty hours of cold" {
  var storm = Storm { ..blackout(), power_fails_at: Map() }
  storm.power_fails_at[:north_hill] = 360
  town = silent_night(storm)
  expect people_in_the_cold(town)[71..73] == [0, 15]
  expect minutes_cold(town, 1) == 120 and minutes_cold(town, 0) == 0
  expect hours_of_cold(town) == 30
  expect roll_at(town, last_frame).count(entry => entry.fate == :in_cold_house) == 15
}

test "a broadcast's reach counts those who listened, were told and set out" {
  var storm = blackout(radio: :missing)
  storm.traits[1].patience = 5
  var town = nightfall(storm)
  town.air(:room(:grange, :plenty))
  expect reach(town, 0) == Reach { listened: 18, were_told: 0, set_out: 0 }
  pass_time(edit town, dawn)

  // By dawn it has reached all 145 people but the nine who live alone.
  expect reach(town, 0) == Reach { listened: 18, were_told: 118, set_out: 4 }
}

test "a repeat counts those who first heard it as listening, but not those who'd been told" {
  var storm = blackout()
  for id in [1, 2] { storm.traits[id].half_hours_switched_off = [0] }
  var town = nightfall(storm)
  town.air(:power(false))
  town.now = 30
  town.tell(0, 1)

  // The four Keenes have been told, and the three Sorensens haven't.
  expect reach(town, 0) == Reach { listened: 138, were_told: 4, set_out: 0 }
  town.repeat(0)
  expect reach(town, 0) == Reach { listened: 141, were_told: 4, set_out: 0 }
}

test "a broadcast that was true at first isn't called untrue for being repeated too late" {
  var storm = blackout()
  storm.road_closes_at[:causeway] = 20
  var town = nightfall(storm)
  town.air(:road(:causeway, true))
  pass_time(edit town, 30)
  town.repeat(0)
  expect not was_false(town.broadcasts[0], storm)
}
