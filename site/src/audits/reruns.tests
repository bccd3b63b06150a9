// Playing a show again in a fresh town, so that an audit can watch it or meddle with it.
import ../town/looking_in { look_in }
import ../town/sight { look }
import ../town/simulation { nightfall }
import ../town/town { Town }
import ./hosts { Show }

// Does to this town all that the host did to theirs in this minute of the show.
pub fn rerun_minute(edit town: Town, show: Show) {
  for segment in show.night.log {
    if segment.at == town.now { town.air(segment.fact) }
  }

  // The town may have had other broadcasts slipped in, so a repeat can't go by its number.
  for broadcast in show.night.town.broadcasts {
    if not broadcast.repeats.any(repeat => repeat.at == town.now) { continue }
    index = town.broadcasts.find_where(sent => sent.report() == broadcast.report())
    town.repeat(index else panic("it was aired here too"))
  }

  for note in show.notes {
    if note.at != town.now { continue }
    if note.fact is :welfare(elder, _) {
      expect look_in(edit town, note.witness, elder).news_of(elder) == note.fact
    } else {
      expect look(edit town, note.witness, note.fact.subject()) == note.fact
    }
  }
}

// Goes through the whole show again, and has `step` pass each tick once the host has had their say.
pub fn rerun(show: Show, step: fn(edit Town)) {
  var town = nightfall(show.night.town.storm)
  while town.now < show.night.town.now {
    rerun_minute(edit town, show)
    step(edit town)
  }

  // So it's the real night that was audited, and the host touched it in no other way.
  expect town == show.night.town
}
