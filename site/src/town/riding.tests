// Relatives who leave an old person's house take them along. The three Fisks live in the Orchards,
// as the Delgados do. The Nakamuras are Everett's neighbors on School Hill.
import ../station/callers { would_be_calls }
import ../words/dialogue { opening }
import ./cast { chester, cranes, delgados, everett, fisks, marchettis, nakamuras }
import ./clock { dawn }
import ./facts { Fact }
import ./geography { Shelter }
import ./outcome { last_frame, roll_at }
import ./place { Place }
import ./roster { HouseholdId, keeper_of }
import ./routes { Leg }
import ./simulation { nightfall, pass_time }
import ./staging { at_everetts, blackout, bound_for_the_diner, events, restless_fisks, told_of }
import ./town { Town, air_to }

fn leave_three_beds_at_the_gym(edit town: Town) {
  for id in [1, 2, 3, 4, 9, 10, 13, 15, 20] { town.put(id, :indoors(keeper_of(:gym))) }

  expect town.space_at(:gym) == :beds(3)
}

fn places_since(town: Town, id: HouseholdId, minute: Int) -> List<Place> {
  town.households[id].trail[minute / 5..].map(snapshot => snapshot.place)
}

fn places_on_the_roll(town: Town, id: HouseholdId) -> List<Place> {
  roll_at(town, last_frame)
    .filter(entry => entry.resident.household == id)
    .map(entry => entry.place)
}

test "the Fisks take Everett to the diner, where he has a bed, a story and a line of his own" {
  var town = bound_for_the_diner(restless_fisks())
  pass_time(edit town, dawn)
  expect places_since(town, everett, 5) == places_since(town, fisks, 5)
  expect town.space_at(:diner) == :beds(10)
  expect places_on_the_roll(town, everett) == [:indoors(keeper_of(:diner))]
  expect told_of(town, fisks)[2..] == [
    "10:05 PM Left together with Everett Quimby.",
    "10:05 PM Set out for Rosie's Diner.",
    "10:50 PM Got in at Rosie's Diner.",
  ]
  expect told_of(town, everett)[1..] == [
    "10:05 PM Left together with the Fisks.",
    "10:05 PM Went with the Fisks, who made for Rosie's Diner.",
    "10:50 PM Got in at Rosie's Diner.",
  ]
  expect told_of(town, keeper_of(:diner)) == ["10:50 PM Let in the Fisks and Everett Quimby."]
}

test "nobody leaves on word of beds for the Fisks alone" {
  var town = at_everetts(restless_fisks(), :room(:gym, :beds(3)))
  leave_three_beds_at_the_gym(edit town)
  pass_time(edit town, 120)
  for id in [fisks, everett] {
    expect places_since(town, id, 5).all(place => place == :indoors(everett))
  }
}

test "all four are turned away from three beds, which stay free" {
  var town = at_everetts(restless_fisks(), :room(:gym, :beds(4)))
  leave_three_beds_at_the_gym(edit town)
  pass_time(edit town, 10)
  for id in [fisks, everett] {
    expect events(town, id).last() == :turned_away(:gym, :beds(3))
    expect town.place(id) == :outside(:school_hill)
    expect town.beliefs(id).holds(:room(:gym, :beds(3)))
  }

  expect town.space_at(:gym) == :beds(3)
  expect would_be_calls(town).filter(call => call.kind == :swamped).map(call => call.crowd) == [4]
}

test "the five Marchettis and Everett need six beds" {
  var storm = blackout()
  storm.traits[marchettis].patience = 5
  var town = nightfall(storm)
  town.put(marchettis, :indoors(everett))
  beds = each(5, 6)
  air_to(edit town, :room(:gym, :beds(beds)), [marchettis])
  pass_time(edit town, 10)
  expect town.space_at(:gym) == :beds(if beds == 6 { 30 } else { 36 })
}

// They reach the wires on the Iron Bridge at 10:20, in a storm whose luck has them skid.
fn in_the_ditch() -> Town {
  var storm = restless_fisks()
  storm.road_closes_at[:iron_bridge] = -120
  while not storm.happens(:skid, fisks, 20) { storm.number += 1 }
  var town = bound_for_the_diner(storm)
  pass_time(edit town, 20)
  town
}

test "a call from the ditch counts Everett too" {
  town = in_the_ditch()
  expect town.place(everett) == :ditch(Leg { road: :iron_bridge, from: :school_hill })
  calls = would_be_calls(town).filter(call => call.kind == :stuck)
  expect calls.map(call => call.caller) == [fisks] and opening(calls[0]).contains("4 of us")
}

test "Everett is towed out with the Fisks, and goes on with them, or to their house" {
  var town = in_the_ditch()
  gives_up = each(false, true)
  if gives_up { town.air(:room(:diner, :full)) }
  town.air(:welfare(fisks, :in_ditch(:iron_bridge)))
  pass_time(edit town, 120)
  expect events(town, everett).has(:pulled_out(:iron_bridge, nakamuras))
  expect places_since(town, everett, 5) == places_since(town, fisks, 5)
  expect town.place(everett) == :indoors(if gives_up { fisks } else { keeper_of(:diner) })
}

// They give up on the diner as soon as they've left for it, and every shelter is cold.
fn home_with_everett() -> Town {
  var storm = restless_fisks()
  storm.heat_fails_at = Map.of(Shelter.all, shelter => (shelter, 0))
  var town = bound_for_the_diner(storm)
  pass_time(edit town, 5)
  air_to(edit town, :room(:diner, :full), [fisks])
  pass_time(edit town, 150)
  town
}

test "if the Fisks give up, the roll call has Everett at their house, and their calls count him" {
  var town = home_with_everett()
  call = would_be_calls(town).first_where(call => call.caller == fisks) else panic("they're cold")
  expect opening(call).contains("4 of us")
  pass_time(edit town, dawn)
  expect places_on_the_roll(town, everett) == [:indoors(fisks)]
  expect told_of(town, everett)[3..] == [
    "10:10 PM Went with the Fisks, who gave up and made for their own house.",
    "10:50 PM Got to the Fisk house.",
  ]
}

test "a neighbor takes in all four or none" {
  var town = home_with_everett()

  // Chester Lyman leaves four places by the stove, and the two Cranes leave three.
  (guest, address) = each((chester, delgados), (cranes, fisks))
  town.put(guest, :indoors(delgados))
  town.air(:welfare(fisks, :needs_visit(true)))
  pass_time(edit town, 60)
  expect town.place(fisks) == :indoors(address) and town.place(everett) == :indoors(address)
  expect events(town, everett).has(:taken_in(delgados)) == (address == delgados)
}

test "a party that's taken in stays by the stove, though the neighbor brings word of beds" {
  var town = home_with_everett()
  while not town.storm.happens(:find_door, delgados, town.now + 5) { pass_time(edit town, 5) }
  for fact in [Fact.welfare(fisks, :needs_visit(true)), :room(:diner, :plenty)] {
    air_to(edit town, fact, [delgados])
  }

  taken_in_at = town.now + 5
  pass_time(edit town, dawn)
  for id in [fisks, everett] {
    expect places_since(town, id, taken_in_at).all(place => place == :indoors(delgados))
  }
}

test "once Everett has been fetched, or has walked to the gym, the Fisks need only three beds" {
  var storm = restless_fisks()
  storm.traits[fisks].patience = 60
  is_fetched = each(false, true)
  if not is_fetched { storm.traits[everett].patience = 5 }
  var town = at_everetts(storm, :room(:gym, :beds(3)))
  if is_fetched {
    leave_three_beds_at_the_gym(edit town)
    town.air(:welfare(everett, :needs_visit(true)))
  } else {
    air_to(edit town, :room(:gym, :beds(3)), [everett])
  }

  pass_time(edit town, 90)
  expect town.place(fisks) == :indoors(keeper_of(:gym))
  expect town.place(everett) == :indoors(if is_fetched { nakamuras } else { keeper_of(:gym) })
  expect not told_of(town, everett).any(line => line.contains("Fisks"))
}

test "the Fisks choose by their own word, whatever Everett has heard" {
  var storm = restless_fisks()
  storm.traits[everett].patience = 10
  var town = bound_for_the_diner(storm)
  for fact in [Fact.room(:diner, :full), :room(:church, :plenty), :road(:iron_bridge, false)] {
    air_to(edit town, fact, [everett])
  }

  pass_time(edit town, 50)
  expect town.place(everett) == :indoors(keeper_of(:diner))
  expect town.broadcasts[1..].all(broadcast => not broadcast.has_reached(fisks))
}

test "riding along teaches Everett only what the car radio plays" {
  var storm = restless_fisks()
  storm.traits[fisks].half_hours_switched_off = [1]
  var town = bound_for_the_diner(storm)
  pass_time(edit town, 25)
  town.air(:power(false))
  pass_time(edit town, 5)
  town.air(:flood(false))
  pass_time(edit town, dawn)
  expect town.broadcasts.map(broadcast => broadcast.has_reached(everett)) == [false, true, false]
}
