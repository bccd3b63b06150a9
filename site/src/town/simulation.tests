import ./roster { shelter_at }
import ./sight { look }
import ./staging { blackout, events }
import ./witnesses { objectors }

// Passes one tick, but leaves each household's own decisions to `decide`, so that an audit can
// watch them. It has to call `consider_going_to_look` and then `move`, as `act` does.
pub fn pass_tick_with(edit town: Town, decide: fn(edit Town, HouseholdId)) {
  town.now += tick
  for id in every_household {
    if town.storm.happens(:chat, id, town.now) { chat(edit town, id) }
    look_around(edit town, id)
    helping.answer_appeals(edit town, id)
    decide(edit town, id)
  }

  bear_witness(edit town)
  record_everyone(edit town)
}

test "without power or batteries, only the shelters hear the station" {
  var town = nightfall(blackout(radio: each(:missing, :plug_in, :batteries(until: 10))))
  pass_time(edit town, 10)
  town.air(:flood(true))
  audience = town.broadcasts[0].audience
  expect not audience.is_empty() and audience.all(id => shelter_at(id) is not none)
}

test "warm sleepers miss a broadcast, and cold ones lie awake and hear it" {
  var storm = blackout()
  storm.power_fails_at.retain((area, _) => area == :north_hill)
  for edit traits in storm.traits { traits.bedtime = 0 }
  var town = nightfall(storm)
  town.air(:flood(true))
  audience = town.broadcasts[0].audience
  expect not audience.is_empty() and audience.all(id => 1 <= id <= 5)
}

test "gossip carries a broadcast to people with no radio, but not to those who live alone" {
  var town = nightfall(blackout(radio: :missing))
  town.air(:power(false))
  pass_time(edit town, 240)
  news = town.broadcasts[0]
  expect news.hearings.size > 2 * news.audience.size
  expect news.hearings.keys().all(id => not is_elder(id))
}

test "a house goes cold when its power fails, and the night ends at dawn" {
  var storm = blackout()
  storm.power_fails_at[:north_hill] = 60
  var town = nightfall(storm)
  pass_time(edit town, 9000)
  expect town.now == 480
  expect events(town, 1) == [:lost_heat(1)] and town.households[1].diary[0].at == 60
  expect town.households[1].trail.size == 97
  expect town.households[1].trail.count(snapshot => snapshot.is_warm) == 12
}

test "a radio that's switched on later doesn't bring what was missed" {
  var storm = blackout()
  storm.traits[1].half_hours_switched_off = [0]
  var town = nightfall(storm)
  town.air(:flood(true))
  town.now = 30
  town.air(:power(true))
  expect town.beliefs(1).expects_power() and not town.beliefs(1).fears_flood()
}

test "gossip doesn't wake anyone" {
  var storm = Storm { ..blackout(radio: :missing), power_fails_at: Map() }
  storm.traits[1].bedtime = 0
  var town = nightfall(storm)
  town.air(:power(false))
  pass_time(edit town, dawn)
  expect [1, 2, 3, 4].filter(id => town.broadcasts[0].has_reached(id)) == [2, 3, 4]
}

test "neighbors notice a shelter's windows now and then, but those who live alone never do" {
  var town = nightfall(blackout())
  pass_time(edit town, dawn)
  noticed = every_household.filter(id => shelter_at(id) is none and not town.seen[id].is_empty())
  expect 0 < noticed.size < 36 and not noticed.any(is_elder)
}

test "a repeat reaches a radio that's been switched on since, but not one that's still off" {
  var storm = blackout()
  storm.traits[1].half_hours_switched_off = [0]
  storm.traits[2].half_hours_switched_off = [0, 1]
  var town = nightfall(storm)
  town.air(:flood(true))
  town.now = 30
  town.repeat(0)
  expect town.beliefs(1).fears_flood() and not town.beliefs(2).fears_flood()
  expect town.broadcasts.map(sent => (sent.at, sent.fact)) == [(0, :flood(true))]
}

test "a repeat outweighs what was seen before its first airing, and nothing seen from then on" {
  var storm = blackout()
  storm.traits[1].half_hours_switched_off = [0]
  var town = nightfall(storm)
  looked_at = each(5, 10, 15, 30)
  for minute in 0..=30 by 5 {
    town.now = minute
    if minute == looked_at { _ = look(edit town, 1, :road(:ridge_road)) }
    if minute == 10 { town.air(:road(:ridge_road, false)) }
  }

  expect not town.broadcasts[0].has_reached(1)
  town.repeat(0)
  expect town.broadcasts[0].has_reached(1)
  expect town.beliefs(1).holds(:road(:ridge_road, looked_at >= 10))
}

test "the wait before someone objects to a rumor runs from its first airing" {
  var storm = blackout()
  for edit traits in storm.traits { traits.half_hours_switched_off = [0] }
  var town = nightfall(storm)
  town.air(:road(:ridge_road, false))
  pass_time(edit town, 35)
  expect objectors(town).is_empty()
  town.repeat(0)
  expect objectors(town).map(witness => witness.fact) == [:road(:ridge_road, true)]
}
