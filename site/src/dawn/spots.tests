import ../audits/hosts { host_show }
import ../town/cast { dunleavys, everett, fisks, nakamuras }
import ../town/census { Resident }
import ../town/outcome { last_frame, roll_at }
import ../town/simulation { pass_time }
import ../town/staging { bound_for_the_diner, restless_fisks }

test "a car is drawn moving away from the end at which it started" {
  eastward = Leg { road: :causeway, from: :depot }
  westward = Leg { road: :causeway, from: :flats }
  expect position(:driving(eastward, 5)).x < position(:driving(eastward, 25)).x
  expect position(:driving(westward, 5)).x > position(:driving(westward, 25)).x
}

test "nobody in a crowd is hidden behind someone else" {
  place = each(Place.indoors(dunleavys), Place.indoors(nakamuras), Place.outside(:flats))
  spots = resident_spots(List.filled_by(38, member => RollEntry {
    resident: Resident { household: 0, member },
    place,
    fate: :in_shelter,
  }))

  for i, one in spots {
    expect spots[..i].all(other => (one.x - other.x).hypot(one.y - other.y) > 9.0)
  }
}

test "two cars that meet on a road don't hide each other" {
  places: List<Place> = [
    :driving(Leg { road: :iron_bridge, from: :village }, 5),
    :driving(Leg { road: :iron_bridge, from: :school_hill }, 15),
  ]
  spots = resident_spots(List.filled_by(2, household => RollEntry {
    resident: Resident { household, member: 0 },
    place: places[household],
    fate: :on_the_ice,
  }))

  expect (spots[0].x - spots[1].x).hypot(spots[0].y - spots[1].y) > 9.0
}

test "all night long, every resident has a dot of their own, on the map and near where they are" {
  set_time_limit(120s)
  town = host_show(each(1, 8, 15), :careless).night.town
  for frame in 0..=last_frame by 4 {
    roll = roll_at(town, frame)
    spots = resident_spots(roll)
    expect spots.size == 145
    for i, one in spots {
      expect spots[..i].all(other => (one.x - other.x).hypot(one.y - other.y) > 9.0)
      expect 5.0 < one.x < 1195.0 and 5.0 < one.y < 815.0
      place = position(roll[i].place)
      expect (one.x - place.x).hypot(one.y - place.y) < 70.0
    }
  }
}

test "an old person who rides along has a dot of their own, beside their relatives'" {
  var town = bound_for_the_diner(restless_fisks())
  pass_time(edit town, 60)
  for frame in 1..=12 {
    roll = roll_at(town, frame)
    spots = resident_spots(roll)
    dot = roll.find_where(entry => entry.resident.household == everett)
      else panic("he's on the roll")
    expect spots.count(other => distance(other, spots[dot]) <= 9.0) == 1
    expect distance(spots[dot], position(town.households[fisks].trail[frame].place)) < 35.0
  }
}
