// The Fisks are Everett's relatives, and the rest live on School Hill. The Dunleavys keep the gym.
import ./cast { bells, dunleavys, everett, fisks, royces }
import ./clock { dawn }
import ./place { Place }
import ./roster { every_household, keeper_of }
import ./routes { Leg }
import ./simulation { pass_time }
import ./staging { blackout, cold_on_school_hill, events, fill, told_of }
import ./storm { Worry }
import ./town { air_to }

test "an old person learns what the neighbor knows, and not what the neighbor missed" {
  var town = cold_on_school_hill()
  air_to(edit town, :room(:gym, :beds(12)), [royces])
  pass_time(edit town, 5)
  air_to(edit town, :room(:gym, :full), [fisks])
  pass_time(edit town, 5)
  expect look_in(edit town, royces, everett) == :left_cold
  expect town.broadcasts.map(broadcast => broadcast.has_reached(everett)) == [true, false]
  expect town.beliefs(royces).holds(:welfare(everett, :needs_visit(true)))

  pass_time(edit town, 5)
  expect town.place(everett) == :outside(:school_hill)
  pass_time(edit town, dawn)
  expect told_of(town, everett)[1..] == [
    "10:40 PM The Royces looked in, and passed on the news.",
    "10:45 PM Heard from the Royces that the school gym has room for 12.",
    "10:45 PM Set out for the school gym.",
    "10:50 PM Got in at the school gym.",
  ]
  expect told_of(town, royces)[1..]
    == ["10:40 PM Looked in on Everett Quimby, who was cold, but had no warm place to offer."]
}

test "a correction that the neighbor has only just been told is passed on too" {
  var town = cold_on_school_hill()
  air_to(edit town, :room(:gym, :beds(12)), [royces])
  air_to(edit town, :room(:gym, :full), [bells])
  town.now += tick
  town.tell(bells, royces)
  _ = look_in(edit town, royces, everett)
  expect town.beliefs(everett).holds(:room(:gym, :full))
}

test "the last free place is given, and none after it, and visiting relatives stay behind" {
  (host, places) = each((dunleavys, 36), (bells, 5))
  is_free = each(true, false)
  var town = cold_on_school_hill()
  town.put(fisks, :indoors(everett))
  fill(edit town, host, if is_free { places - 1 } else { places })
  expect look_in(edit town, host, everett) == if is_free { :fetched } else { :left_cold }
  expect town.place(everett) == :indoors(if is_free { host } else { everett })
  expect headcount(town.guests(host)) == places and town.place(fisks) == :indoors(everett)
}

test "a guest fetches to the roof that they're under, and not to their own house" {
  var town = cold_on_school_hill()
  (guest, roof) = each((royces, bells), (bells, dunleavys), (fisks, dunleavys))
  town.put(guest, :indoors(roof))
  expect look_in(edit town, guest, everett) == :fetched and town.place(everett) == :indoors(roof)
}

test "a keeper's story tells of someone whom a guest fetched in" {
  var town = cold_on_school_hill()
  town.put(royces, :indoors(dunleavys))
  _ = look_in(edit town, royces, everett)
  expect told_of(town, dunleavys)
    == ["10:30 PM Let in Everett Quimby, whom the Royces had fetched."]
}

test "nobody is fetched to a shelter that has no heat" {
  var storm = blackout()
  storm.heat_fails_at[:gym] = 30
  var town = cold_on_school_hill(storm)
  expect look_in(edit town, dunleavys, everett) == :left_cold
}

test "someone who's fetched is warm at once, and stays though they hear of other beds" {
  var town = cold_on_school_hill()
  (host, roof) = each((bells, "the Bell house"), (dunleavys, "the school gym"))
  air_to(edit town, :room(:gym, :plenty), [host])
  expect look_in(edit town, host, everett) == :fetched
  pass_time(edit town, dawn)
  trail = town.households[everett].trail
  expect trail[..6].all(snapshot => snapshot.place == :indoors(everett) and not snapshot.is_warm)
  expect trail[6..].all(snapshot => snapshot.place == :indoors(host) and snapshot.is_warm)
  expect told_of(town, host)
    == ["10:30 PM Looked in on Everett Quimby, who was cold, and fetched Everett to {roof}."]
  expect events(town, everett)[1..] == [:fetched_by(host, host)]
}

test "someone who's warm, at home or under the neighbor's roof, is all right where they are" {
  var storm = blackout()
  storm.power_fails_at.retain((area, _) => area != :school_hill)
  var town = cold_on_school_hill(storm)
  place = Place.indoors(each(everett, dunleavys))
  town.put(everett, place)
  air_to(edit town, :power(false), [dunleavys])
  expect look_in(edit town, dunleavys, everett) == :warm and town.place(everett) == place
  expect town.broadcasts[0].has_reached(everett)
  expect town.beliefs(dunleavys).holds(:welfare(everett, :safe))
  expect told_of(town, dunleavys) == ["10:30 PM Looked in on Everett Quimby, and found all well."]
  expect told_of(town, everett) == ["10:30 PM The Dunleavys looked in, and passed on the news."]
}

test "anywhere else they aren't at home, and nothing comes of the visit" {
  var town = cold_on_school_hill()
  town.put(
    everett,
    each(
      Place.indoors(keeper_of(:diner)),
      Place.indoors(bells),
      Place.indoors(royces),
      Place.outside(:school_hill),
      Place.ditch(Leg { road: :ledge_road, from: :school_hill }),
    ),
  )
  air_to(edit town, :power(false), [royces])
  before = copy town
  expect look_in(edit town, royces, everett) == :not_at_home and town == before
}

test "nobody else hears of a visit, so no stove's owner knocks and the relatives still come" {
  var storm = blackout()
  storm.worries = [Worry { relative: fisks, elder: everett, at: 0 }]
  var town = cold_on_school_hill(storm), unvisited = copy town
  expect look_in(edit town, royces, everett) == :left_cold
  pass_time(edit town, dawn)
  pass_time(edit unvisited, dawn)
  expect town.place(fisks) == :indoors(everett)
  for id in every_household.filter(id => id != royces and id != everett) {
    expect town.households[id] == unvisited.households[id] and town.seen[id] == unvisited.seen[id]
  }
}
