// The Patels of the Village, the Benoits of the Flats and the Gagnons of Millside are families of
// four.
import ../station/callers { would_be_calls }
import ./cast { alma, benoits, gagnons, orpha, patels, winifred }
import ./geography { Road }
import ./outcome { reach }
import ./roster { every_household, headcount }
import ./simulation { nightfall, pass_time }
import ./staging { blackout, events, told_of }
import ./storm { Storm, Worry }
import ./town { air_to }
import ./facts { Fact }

fn only_patels_restless() -> Storm {
  var storm = blackout()
  storm.traits[patels].patience = 5
  storm.heat_fails_at[:church] = 0
  storm
}

test "a family that hears of a shelter drives there" {
  var town = nightfall(only_patels_restless())
  town.air(:room(:gym, :beds(36)))
  pass_time(edit town, 25)
  expect town.place(patels) == :driving(Leg { road: :iron_bridge, from: :village }, 15)
  pass_time(edit town, 5)
  expect events(town, patels)[1..] == [:set_out(:shelter(:gym), 0), :admitted(:gym)]
  expect town.space_at(:gym) == :beds(32)
}

test "they drive onto a closed bridge unless they've been warned" {
  var storm = only_patels_restless()

  // It closed too long ago for anyone to go and look, as the Patels otherwise would.
  storm.road_closes_at[:iron_bridge] = -120
  var town = nightfall(storm)
  is_warned = each(false, true)
  if is_warned { town.air(:road(:iron_bridge, false)) }
  town.air(:room(:gym, :beds(36)))
  pass_time(edit town, 70)
  expect events(town, patels).any(event => event is :turned_back(_) | :slid_off(_)) != is_warned
  expect town.is_warm(patels) == is_warned
}

test "a correction on the car radio turns them round" {
  var town = nightfall(only_patels_restless())
  town.air(:room(:lodge, :plenty))
  pass_time(edit town, 15)
  town.air(:room(:lodge, :full))
  pass_time(edit town, 120)
  expect events(town, patels)[2..] == [:set_out(:home, none), :came_home]
}

test "after two wasted trips they won't drive again, even to a good shelter" {
  var storm = only_patels_restless()
  for shelter in [Shelter.gym, Shelter.grange] { storm.heat_fails_at[shelter] = 0 }
  var town = nightfall(storm)
  for shelter in [Shelter.gym, Shelter.grange, Shelter.diner] {
    town.air(:room(shelter, :plenty))
    pass_time(edit town, 80)
  }

  expect events(town, patels).count(event => event is :turned_away(_, :unheated)) == 2
  expect town.place(patels) == :indoors(patels)
}

fn people_drawn_to_cottage(is_counted: Bool) -> Int {
  var storm = blackout()
  for edit traits in storm.traits { traits.patience = 5 }
  var town = nightfall(storm)
  town.air(:room(:cottage, if is_counted { :beds(6) } else { :plenty }))
  pass_time(edit town, 90)
  expect 0 < headcount(town.guests(keeper_of(:cottage))) <= 6
  headcount(every_household.filter(id => events(town, id).has(:set_out(:shelter(:cottage), 0))))
}

test "one generous offer draws over thirty people to six beds, and a counted one only the neighbors" {
  expect people_drawn_to_cottage(false) > 30
  expect people_drawn_to_cottage(true) <= 14
}

test "word that the power is coming back keeps a cold family at home for three more hours" {
  var town = nightfall(only_patels_restless())
  town.air(:power(true))
  town.air(:room(:gym, :plenty))
  pass_time(edit town, 300)
  expect town.households[patels].diary[1].at == 185
}

test "fear of the dam drives a family out of a warm house by the river" {
  var town = nightfall(Storm { ..blackout(), power_fails_at: Map() })
  town.air(:room(:gym, :beds(36)))
  pass_time(edit town, 60)
  expect events(town, benoits).is_empty()
  town.air(:flood(true))
  pass_time(edit town, 5)
  expect events(town, benoits) == [:fled_dam(benoits, 1), :set_out(:shelter(:gym), 0)]
}

// The Benoits hear of the gym and the dam at 10:25, in a house that has been cold since ten.
fn alarmed_in_the_cold(patience: Int, take storm: Storm = blackout()) -> Town {
  storm.traits[benoits].patience = patience
  var town = nightfall(storm)
  pass_time(edit town, 25)
  for fact in [Fact.room(:gym, :beds(36)), :flood(true)] { air_to(edit town, fact, [benoits]) }
  town
}

test "a cold family has fled the dam only if the cold wouldn't have sent them out in that minute" {
  (patience, expects_power, has_fled) =
    each((30, false, false), (35, false, true), (30, true, true))
  var town = alarmed_in_the_cold(patience)
  if expects_power { air_to(edit town, :power(true), [benoits]) }
  pass_time(edit town, 5)
  expect town.place(benoits) == :outside(:flats)
  expect reach(town, 0).set_out == 4 and reach(town, 1).set_out == if has_fled { 4 } else { 0 }
}

test "nor have they fled if a relative would have" {
  worry = Worry { relative: benoits, elder: orpha, at: -90 }
  var town = alarmed_in_the_cold(9000, Storm { ..blackout(), worries: [worry] })
  pass_time(edit town, 5)
  expect events(town, benoits)[1..] == [:set_out(:relative(orpha), none)]
}

test "a flight is put down to their newest word of the dam, and not to one that they missed" {
  var town = alarmed_in_the_cold(9000)
  town.now += 5
  air_to(edit town, :flood(true), [benoits])
  town.now += 5
  air_to(edit town, :flood(true), [])
  move(edit town, benoits)
  expect [1, 2, 3].map(index => reach(town, index).set_out) == [0, 4, 0]
}

test "guests who flee a shelter by the river may ring to say so, wherever they live" {
  var town = nightfall(blackout())
  town.put(patels, :indoors(keeper_of(:legion)))
  for fact in [Fact.room(:gym, :beds(36)), :flood(true)] { air_to(edit town, fact, [patels]) }
  pass_time(edit town, 30)
  expect told_of(town, patels).has("10:05 PM Left the Legion hall because of the dam.")
  expect would_be_calls(town).any(call => call.caller == patels and call.kind == :fled)
}

test "the beds that a family gave up aren't kept for it, and newer word outweighs its count" {
  var town = nightfall(blackout())
  town.put(patels, :indoors(keeper_of(:legion)))
  for fact in [Fact.room(:gym, :beds(36)), :flood(true)] { air_to(edit town, fact, [patels]) }
  pass_time(edit town, 10)
  expect town.space_at(:legion) == :beds(24) and town.beliefs(patels).beds_at(:legion) == 24
  town.air(:room(:legion, :full))
  expect town.beliefs(patels).beds_at(:legion) == 0
}

test "an old person who's taken along hasn't fled, since the choice wasn't theirs" {
  var town = nightfall(blackout())
  town.put(patels, :indoors(alma))
  for fact in [Fact.room(:gym, :beds(36)), :flood(true)] { air_to(edit town, fact, [patels]) }
  pass_time(edit town, 5)
  expect town.place(alma) == :outside(:flats) and reach(town, 1).set_out == 4
}

test "someone old and alone will walk to a shelter, but won't drive to one" {
  var storm = blackout()
  storm.traits[winifred].patience = 5
  var town = nightfall(storm)
  shelter = each(Shelter.church, Shelter.gym)
  town.air(:room(shelter, :plenty))
  pass_time(edit town, 60)
  expect town.is_warm(winifred) == (shelter == :church)
}

test "people trust their eyes over a broadcast from the same minute, but not over a later one" {
  var town = nightfall(blackout())
  town.see(patels, :road(:causeway, false))
  town.air(:road(:causeway, true))
  expect town.beliefs(patels).closed_roads() == [:causeway]
  pass_time(edit town, 5)
  town.air(:road(:causeway, true))
  expect town.beliefs(patels).closed_roads().is_empty()
}

test "a stranded family tries the nearest door" {
  var town = nightfall(blackout())
  town.put(patels, :outside(:flats))
  for road in Area.flats.roads() { town.see(patels, :road(road, false)) }
  pass_time(edit town, 5)
  expect events(town, patels)[1..] == [:set_out(:shelter(:cottage), none), :admitted(:cottage)]
}

// Everyone else is listening, but has no time to pass it on before the next move.
fn air_to_all_but(edit town: Town, id: HouseholdId, fact: Fact) {
  air_to(edit town, fact, every_household.filter(other => other != id))
}

test "a warning that they missed doesn't change their way, and nor does a missed correction" {
  var town = nightfall(only_patels_restless())
  town.air(:room(:gym, :beds(36)))
  is_warned = each(false, true)
  if is_warned { town.air(:road(:iron_bridge, false)) }
  pass_time(edit town, 5)
  air_to_all_but(edit town, patels, :road(:iron_bridge, is_warned))
  move(edit town, patels)
  road: Road = if is_warned { :cider_lane } else { :iron_bridge }
  expect town.place(patels) == :driving(Leg { road, from: :village }, 0)
}

test "a family by the river sleeps through a dam rumor that it never heard" {
  var town = nightfall(Storm { ..blackout(), power_fails_at: Map() })
  town.air(:room(:gym, :beds(36)))
  air_to_all_but(edit town, benoits, :flood(true))
  move(edit town, benoits)
  expect town.place(benoits) == :indoors(benoits)
}

const to_school_hill = Leg { road: :mill_street, from: :millside }

// The Gagnons, who are bound for the gym, are this far along Mill Street at 11:15 PM, when the
// station says that it's closed.
fn warned_on_mill_street(along: Int, take storm: Storm = blackout()) -> Town {
  storm.traits[gagnons].patience = 70 - along
  storm.heat_fails_at[:legion] = 0
  var town = nightfall(storm)
  town.air(:room(:gym, :beds(36)))
  pass_time(edit town, 75)
  expect town.place(gagnons) == :driving(to_school_hill, along)
  town.air(:road(:mill_street, false))
  town
}

fn mill_street_blocked() -> Storm {
  var storm = blackout()
  storm.road_closes_at[:mill_street] = -120
  storm
}

test "a driver who's warned before halfway turns round, whether or not it's true" {
  var town = warned_on_mill_street(each(5, 0), each(mill_street_blocked(), blackout()))
  pass_time(edit town, 5)
  expect town.place(gagnons) == :driving(Leg { road: :quarry_road, from: :millside }, 0)
  pass_time(edit town, 50)
  expect told_of(town, gagnons)[3..] == [
    "11:20 PM Turned round on Mill Street, when the car radio said that it was closed.",
    "12:10 AM Got in at the school gym.",
  ]

  // They've seen nothing of it, so they've nothing to ring in.
  expect town.seen[gagnons].all(report => report.fact.subject() != :road(:mill_street))
  expect not would_be_calls(town).any(call => call.caller == gagnons and call.kind == :turned_back)
}

test "turning round on a warning isn't a setback" {
  var town = warned_on_mill_street(5)
  town.note(gagnons, :turned_away(:legion, :unheated))
  pass_time(edit town, 5)
  expect not has_given_up_driving(town, gagnons)
}

test "they drive back as far as they came" {
  var town = nightfall(blackout())
  town.put(patels, :driving(Leg { road: :causeway, from: :depot }, 10))
  town.air(:road(:causeway, false))
  pass_time(edit town, 10)
  expect town.households[patels].trail[1..].map(snapshot => snapshot.place) == [
    :driving(Leg { road: :causeway, from: :flats }, 25),
    :driving(Leg { road: :main_street, from: :depot }, 0),
  ]
}

test "at or past halfway, a warned driver carries on" {
  along = each(10, 15)
  var town = warned_on_mill_street(along)
  pass_time(edit town, 20 - along)
  expect events(town, gagnons)[2..] == [:admitted(:gym)]
}

test "a driver whose radio is switched off drives on to the wires" {
  var storm = mill_street_blocked()
  storm.traits[gagnons].half_hours_switched_off = [2]
  var town = warned_on_mill_street(5, storm)
  pass_time(edit town, 5)
  expect events(town, gagnons)[2] is :turned_back(:mill_street) | :slid_off(:mill_street)
}

// They're outdoors on North Hill after two setbacks, and believe that there's no way home.
fn stranded(id: HouseholdId, word: [Fact]) -> Town {
  var storm = blackout()
  storm.heat_fails_at[:farm] = 0
  var town = nightfall(storm)
  town.put(id, :outside(:north_hill))
  for road in [Road.causeway, Road.river_road] {
    town.note(id, :turned_back(road))
    air_to(edit town, :road(road, false), [id])
  }

  for fact in word { air_to(edit town, fact, [id]) }
  town
}

test "a stranded family drives an hour for eight beds, but not for three" {
  beds = each(8, 3)
  var town = stranded(benoits, [:room(:lodge, :beds(beds))])
  pass_time(edit town, 65)
  expect town.place(benoits)
    == if beds == 8 { :indoors(keeper_of(:lodge)) } else { :outside(:north_hill) }
}

test "a family that believes in a way home still takes it" {
  var town = stranded(benoits, [:room(:lodge, :beds(8)), :road(:causeway, true)])
  pass_time(edit town, 5)
  expect events(town, benoits).last() == :set_out(:home, none)
}

test "a stranded family weighs beds against minutes, among the shelters that seem safe" {
  (word, goal) = each(
    (Fact.room(:cabin, :beds(4)), Shelter.cabin),
    (Fact.room(:gym, :beds(7)), Shelter.lodge),
    (Fact.room(:gym, :beds(9)), Shelter.gym),
    (Fact.room(:legion, :plenty), Shelter.lodge),
    (Fact.room(:cottage, :plenty), Shelter.lodge),
  )
  var town = stranded(benoits, [:room(:lodge, :beds(8)), :flood(true), word])
  pass_time(edit town, 5)
  expect town.households[benoits].goal == :shelter(goal)
}

test "someone old and alone doesn't drive, even if they're stranded" {
  var town = stranded(alma, [:room(:lodge, :beds(8))])
  pass_time(edit town, 65)
  expect town.place(alma) == :outside(:north_hill)
}
