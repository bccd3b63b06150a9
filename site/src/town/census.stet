// The roll call, which finds every resident in just one place.
import ./household { Snapshot }
import ./place { Place }
import ./roster { Family, HouseholdId, shelter_at }

pub table Fate   | label: Str        | is_warm: Bool {
  warm_at_home   | "Warm at home"    | true
  in_shelter     | "In a shelter"    | true
  with_neighbors | "With neighbors"  | true
  in_cold_house  | "In a cold house" | false
  on_the_ice     | "Out on the ice"  | false
}

// A resident is known by their household, and by their position in its list of names.
pub data Resident { household: Int, member: Int }

pub data RollEntry { resident: Resident, place: Place, fate: Fate }

// What each fate means. Every sixth address is a shelter, whose keepers are at home in it.
pub spec fn is_fate_of(household: Int, snapshot: Snapshot, fate: Fate) -> Bool {
  match fate {
    :warm_at_home =>
      snapshot.is_warm and snapshot.place is :indoors(address) and address == household
    :in_shelter => snapshot.is_warm
      and snapshot.place is :indoors(address)
      and address != household
      and address % 6 == 0
    :with_neighbors => snapshot.is_warm
      and snapshot.place is :indoors(address)
      and address != household
      and address % 6 != 0
    :in_cold_house => not snapshot.is_warm and snapshot.place is :indoors(_)
    :on_the_ice => snapshot.place is :outside(_) | :driving(_, _) | :ditch(_)
  }
}

pub fn fate_of(household: Int, snapshot: Snapshot) -> Fate {
  claim every fate: Fate { (result == fate) == is_fate_of(household, snapshot, fate) }
  claim result.is_warm == (snapshot.is_warm and snapshot.place is :indoors(_))

  :indoors(address) = snapshot.place else return :on_the_ice
  if not snapshot.is_warm { return :in_cold_house }
  if address == household { return :warm_at_home }
  if shelter_at(address) is none { :with_neighbors } else { :in_shelter }
}

pub spec fn lives_here(resident: Resident, families: [Family]) -> Bool {
  0 <= resident.household < families.size
    and 0 <= resident.member < families[resident.household].names.size
}

spec fn lists_everyone_before(
  household: Int,
  member: Int,
  roll: [RollEntry],
  families: [Family],
) -> Bool {
  every resident: Resident {
    is_earlier = resident.household < household
      or (resident.household == household and resident.member < member)
    roll.count(entry => entry.resident == resident)
      == if is_earlier and lives_here(resident, families) { 1 } else { 0 }
  }
}

// This counts only the first few households, as many as it's told.
spec fn people_with(fate: Fate, households: Int, families: [Family], snapshots: [Snapshot]) -> Int {
  require 0 <= households <= families.size, snapshots.size == families.size

  range_list(0, households)
    .sum(id => if is_fate_of(id, snapshots[id], fate) { families[id].names.size } else { 0 })
}

pub fn roll_call(families: [Family], snapshots: [Snapshot]) -> List<RollEntry> {
  require snapshots.size == families.size

  // Every resident is listed exactly once, and nobody else is listed at all.
  claim every resident: Resident {
    result.count(entry => entry.resident == resident)
      == if lives_here(resident, families) { 1 } else { 0 }
  }

  claim every entry in result {
    snapshots.get(entry.resident.household) is some(snapshot)
      and entry.place == snapshot.place
      and is_fate_of(entry.resident.household, snapshot, entry.fate)
  }

  // Each of dawn's totals is the number of people in the households that had that fate.
  claim every fate: Fate {
    tally(result, fate) == people_with(fate, families.size, families, snapshots)
  }

  var roll = List<RollEntry>()
  for household, family in families {
    snapshot = snapshots[household]
    fate = fate_of(household, snapshot)
    for member in 0..family.names.size {
      invariant lists_everyone_before(household, member, roll, families)
      invariant every kind: Fate {
        tally(roll, kind)
          == people_with(kind, household, families, snapshots)
            + if kind == fate { member } else { 0 }
      }

      roll.push(RollEntry { resident: Resident { household, member }, place: snapshot.place, fate })
    }
  }

  roll
}

pub fn tally(roll: [RollEntry], fate: Fate) -> Int { roll.count(entry => entry.fate == fate) }

// The five totals that are shown at dawn add up to the whole roll.
pub proof fn totals_add_up(roll: [RollEntry]) {
  claim tally(roll, :warm_at_home)
      + tally(roll, :in_shelter)
      + tally(roll, :with_neighbors)
      + tally(roll, :in_cold_house)
      + tally(roll, :on_the_ice)
    == roll.size

  if roll.size > 0 { totals_add_up(roll[1..]) }
}
