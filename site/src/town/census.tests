test "each resident gets the fate of their household" {
  families = [1, 2, 3, 4, 5].map(size => Family { surname: "Doe", names: List.filled(size, "Pat") })
  snapshots = [
    Snapshot { place: :indoors(0), is_warm: true },
    Snapshot { place: :indoors(0), is_warm: true },
    Snapshot { place: :indoors(1), is_warm: true },
    Snapshot { place: :indoors(6), is_warm: false },
    Snapshot { place: :outside(:flats), is_warm: false },
  ]
  roll = roll_call(families, snapshots)
  expect Fate.all.map(fate => tally(roll, fate)) == [1, 2, 3, 4, 5]
}
