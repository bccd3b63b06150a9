// An audit of the host's own moves: ringing out, errands and repeats. It's written from the rules,
// and shares none of their logic.
import ../station/call { Question }
import ../station/night { Night, Segment }
import ../town/facts { Fact }
import ../town/place { Place }
import ../town/roster { HouseholdId, every_household, home_area, size }
import ../town/simulation { pass_time }
import ../town/town { Town }
import ./hosts { Show }

// Makes each of the show's moves again, and checks what came of it.
pub fn audit_moves(show: Show) {
  var night = Night(show.night.town.storm)
  for move in show.moves {
    before = copy night
    night.play(move)
    match move {
      :ring(address) => audit_ringing(before, night, address)
      :ask(line, question) => {
        caller = before.board.lines[line]?.caller else panic("someone was asked")
        audit_question(before, night, caller, question)
      }
      :ask_answerer(question) => {
        call = before.outgoing else panic("someone was asked")
        expect call.place is :indoors(address) and not is_anyone_holding(night, address)
        audit_question(before, night, call.speaker, question)
      }
      :repeat(index) => audit_repeat(before, night, index)
      else => {}
    }
  }
}

fn audit_question(before: Night, after: Night, asked: HouseholdId, question: Question) {
  expect if question is :errand(:look(_)) { after.notes.last()?.at == before.town.now }
  if question is :errand(:look_in(elder)) { audit_visit(before, after, asked, elder) }
}

fn is_anyone_holding(night: Night, address: HouseholdId) -> Bool {
  night.board.lines.any(
    line => line is some(call)
      and call.place == :indoors(address)
      and night.town.place(call.caller) == call.place
  )
}

fn audit_ringing(before: Night, after: Night, address: HouseholdId) {
  var quiet = copy before.town
  pass_time(edit quiet, 10)
  expect after.town == quiet and after.notes == before.notes and after.log == before.log
  expect not is_anyone_holding(before, address) and not is_anyone_holding(after, address)

  answerer = ([address] + every_household).first_where(
    id => id % 6 != 5 and quiet.place(id) == :indoors(address)
  )
  expect after.outgoing?.speaker == answerer
  expect after.last_attempts.get(address) is some(last)
    and last.at == before.town.now
    and last.answerer == answerer
}

fn free_places(town: Town, address: HouseholdId) -> Int {
  places = if not town.is_heated(address) {
    0
  } else if address % 6 == 0 {
    home_area(address).shelter().beds
  } else if town.storm.traits[address].is_handy {
    5
  } else {
    0
  }

  places
    - every_household.filter(id => id != address and town.place(id) == :indoors(address)).sum(size)
}

fn audit_visit(before: Night, after: Night, neighbor: HouseholdId, elder: HouseholdId) {
  town = before.town
  :indoors(roof) = town.place(neighbor) else panic("they were asked indoors")
  expect elder == roof / 6 * 6 + 5
  (place, is_warm) = (town.place(elder), town.is_warm(elder))
  is_cold_at_home = place == :indoors(elder) and not is_warm
  is_all_right = is_warm and [Place.indoors(elder), Place.indoors(roof)].has(place)
  is_fetched = is_cold_at_home and free_places(town, roof) > 0
  if not is_all_right and not is_cold_at_home {
    var quiet = copy town
    pass_time(edit quiet, 5)
    expect after.town == quiet and after.notes == before.notes
    return
  }

  news = Fact.welfare(elder, if is_all_right or is_fetched { :safe } else { :needs_visit(true) })
  expect after.notes.last() is some(note)
    and note.fact == news
    and note.witness == neighbor
    and note.at == town.now
  for id, household in after.town.households {
    expect household.trail[town.now / 5].place
      == if id == elder and is_fetched { :indoors(roof) } else { town.place(id) }
  }

  // Someone else may knock in the same five minutes, so it matters who told them.
  for i, earlier in town.broadcasts {
    if earlier.has_reached(elder) { continue }
    source = after.town.broadcasts[i].hearings.get(elder)?.source
    expect if earlier.has_reached(neighbor) {
      source is some(:neighbor(chat)) and chat.teller == neighbor
    }

    expect if source is some(:neighbor(chat)) { after.town.broadcasts[i].has_reached(chat.teller) }
  }
}

fn audit_repeat(before: Night, after: Night, index: Int) {
  (now, entry) = (before.town.now, before.log[index])
  expect before.log[index + 1..].all(later => later.fact.subject() != entry.fact.subject())
  var log = copy before.log
  log[index] = Segment { ..entry, last_repeated_at: now }
  expect after.log == log and after.notes == before.notes and after.outgoing is none
  expect after.town.broadcasts.map(sent => (sent.at, sent.fact))
    == log.map(segment => (segment.at, segment.fact))

  var town = copy before.town
  town.repeat(index)
  subject = entry.fact.subject()
  for id in 0..54 {
    (old_mind, new_mind) = (before.town.beliefs(id), town.beliefs(id))
    has_seen_since =
      town.seen[id].any(report => report.fact.subject() == subject and report.at >= entry.at)
    if before.town.broadcasts[index].has_reached(id) or not town.is_listening(id) {
      expect new_mind == old_mind
    } else if has_seen_since {
      expect new_mind.latest(subject) == old_mind.latest(subject)
    } else {
      expect new_mind.holds(entry.fact) and new_mind.latest(subject)?.at == entry.at
    }
  }

  pass_time(edit town, 5)
  expect after.town == town
}
