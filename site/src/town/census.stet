// The roll call, which finds every resident in just one place.
import ./household { Snapshot }
import ./place { Place }
import ./roster { Family, HouseholdId, shelter_at }

pub table Fate   | label: Str        | is_warm: Bool {
  warm_at_home   | "Warm at home"    | true
  in_shelter     | "In a shelter"    | true
  with_neighbors | "With neighbors"  | true
  in_cold_house  | "In a cold house" | false
  on_the_ice     | "Out on the ice"  | false
}

// A resident is known by their household, and by their position in its list of names.
pub data Resident { household: Int, member: Int }

pub data Line { resident: Resident, place: Place, fate: Fate }

pub fn fate_of(household: Int, snapshot: Snapshot) -> Fate {
  claim result.is_warm == (snapshot.is_warm and snapshot.place is :indoors(_))

  :indoors(address) = snapshot.place else return :on_the_ice
  if not snapshot.is_warm { return :in_cold_house }
  if address == household { return :warm_at_home }
  if shelter_at(address) is none { :with_neighbors } else { :in_shelter }
}

spec fn lives_here(resident: Resident, families: [Family]) -> Bool {
  0 <= resident.household < families.size
    and 0 <= resident.member < families[resident.household].names.size
}

spec fn lists_everyone_before(
  household: Int,
  member: Int,
  lines: [Line],
  families: [Family],
) -> Bool {
  every resident: Resident {
    is_earlier = resident.household < household
      or (resident.household == household and resident.member < member)
    lines.count(line => line.resident == resident)
      == if is_earlier and lives_here(resident, families) { 1 } else { 0 }
  }
}

pub fn roll_call(families: [Family], snapshots: [Snapshot]) -> List<Line> {
  require snapshots.size == families.size

  // Every resident is listed exactly once, and nobody else is listed at all.
  claim every resident: Resident {
    result.count(line => line.resident == resident)
      == if lives_here(resident, families) { 1 } else { 0 }
  }

  claim every line in result {
    snapshots.get(line.resident.household) is some(snapshot) and line.place == snapshot.place
  }

  var lines = List<Line>()
  for household, family in families {
    snapshot = snapshots[household]
    fate = fate_of(household, snapshot)
    for member in 0..family.names.size {
      invariant lists_everyone_before(household, member, lines, families)

      lines.push(Line { resident: Resident { household, member }, place: snapshot.place, fate })
    }
  }

  lines
}

pub fn tally(lines: [Line], fate: Fate) -> Int { lines.count(line => line.fate == fate) }

// The five totals that are shown at dawn add up to the whole roll.
pub proof fn totals_add_up(lines: [Line]) {
  claim tally(lines, :warm_at_home)
      + tally(lines, :in_shelter)
      + tally(lines, :with_neighbors)
      + tally(lines, :in_cold_house)
      + tally(lines, :on_the_ice)
    == lines.size

  if lines.size > 0 { totals_add_up(lines[1..]) }
}
