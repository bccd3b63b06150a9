import ../town/census { Resident }

test "a car is drawn moving away from the end at which it started" {
  eastward = Leg { road: :causeway, from: :depot }
  westward = Leg { road: :causeway, from: :flats }
  expect position(:driving(eastward, 5)).x < position(:driving(eastward, 25)).x
  expect position(:driving(westward, 5)).x > position(:driving(westward, 25)).x
}

test "nobody in a crowd is hidden behind someone else" {
  place = each(Place.indoors(36), Place.indoors(37), Place.outside(:flats))
  spots = resident_spots(List.filled_by(38, member => Line {
    resident: Resident { household: 0, member },
    place,
    fate: :in_shelter,
  }))

  for i, one in spots {
    expect spots[..i].all(other => (one.x - other.x).hypot(one.y - other.y) > 9.0)
  }
}
