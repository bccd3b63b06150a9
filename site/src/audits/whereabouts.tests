// Audits of where people were, which go by the record of a finished night.
import ../town/census { Fate, tally }
import ../town/geography { Shelter }
import ../town/outcome { last_frame, roll_at }
import ../town/place { Place }
import ../town/roster { HouseholdId, home_area, keeper_of }
import ../town/town { Town }

// Nobody is left behind. If an old person is in when their relatives leave, and hasn't walked out
// or been fetched in that same minute, they're never apart again.
pub fn audit_parties(town: Town) {
  for worry in town.storm.worries {
    (relatives, elder) = (town.households[worry.relative], town.households[worry.elder])
    house = Place.indoors(worry.elder)
    last_there = relatives.trail.find_last_where(snapshot => snapshot.place == house) else continue
    left_alone = elder.diary.any(
      entry => entry.at == 5 * (last_there + 1) and entry.event is :set_out(_, _) | :taken_in(_)
    )
    if elder.trail[last_there].place != house or left_alone { continue }
    expect elder.trail[last_there..] == relatives.trail[last_there..]
  }
}

// Nobody sets out for anywhere, only to think better of it before they've gone a yard.
pub fn audit_false_starts(town: Town) {
  for household in town.households {
    for entry in household.diary {
      if entry.event is not :set_out(_, _) { continue }
      expect household.diary.count(other => other.at == entry.at and other.event is :set_out(_, _))
        == 1
      expect if entry.event is :set_out(:relative(elder), _) {
        household.trail[entry.at / 5].place is :driving(_, _)
          or household.trail[entry.at / 5].place.area() == home_area(elder)
      }
    }
  }
}

pub fn audit_roll(town: Town) {
  for entry in roll_at(town, last_frame) {
    id = HouseholdId(entry.resident.household)
    expect entry.place == town.place(id) and entry.fate.is_warm == town.is_warm(id)
  }

  for frame in 0..=last_frame {
    roll = roll_at(town, frame)
    expect Set.of(roll.map(entry => entry.resident)).size == 145
    expect Fate.all.sum(fate => tally(roll, fate)) == 145
    for shelter in Shelter.all {
      // Every keeper's household is two people.
      expect roll.count(entry => entry.place == :indoors(keeper_of(shelter))) <= shelter.beds + 2
    }

    for host, traits in town.storm.traits {
      expect if traits.is_handy {
        roll.count(entry => entry.place == :indoors(host) and entry.resident.household != host) <= 5
      }
    }
  }
}
