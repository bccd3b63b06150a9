// Whole nights, played by hosts of different habits, and then audited against the three rules.
import random { Rng }
import ../town/census { Fate, tally }
import ../town/facts { Fact }
import ../town/outcome { hours_of_cold, last_frame, reach, roll_at, silent_night }
import ../town/geography { Shelter }
import ../town/place { Place }
import ../town/roster { HouseholdId, every_household, headcount, home_area, keeper_of }
import ../town/town { Town }
import ../town/storm { Storm, StormNumber }
import ../words/names { building_name, household_name }
import ../words/story { story_of }
import ./call { Call }
import ./decisions { Flight, Knock, audit_decisions }
import ./dialing { audit_dialing }
import ./night { Move, Night, Note }
import ./repeating { audit_repeat }
import ./switchboard { Line, line_count }

pub type Host = careless | careful | erratic | ringing_round | repetitive

fn most_pressing_line(night: Night, host: Host) -> Line? {
  lines = List
    .filled_by(line_count, line => Line(line))
    .filter(line => night.board.lines[line] is not none)
  if host == :careless {
    return lines.min_by(line => night.board.lines[line]?.at else 0)
  }

  lines.max_by(line => night.board.lines[line].map(call => usefulness(call)) else 0)
}

fn usefulness(call: Call) -> Int {
  is_big_offer = call.kind == :offer and call.says is :room(shelter, _) and shelter.beds > 10
  if is_big_offer or call.kind == :witness { 100 } else { call.kind.urgency }
}

fn careful_move(line: Line, call: Call) -> Move {
  if call.kind is :rumor | :waiting | :fled | :towed | :searched { return :hang_up(line) }
  is_vague = call.kind is :offer | :thanks | :worried | :freezing | :stuck
  if is_vague and call.answers.is_empty() { :ask(line, :press) } else { :air(line) }
}

// This host rings houses at random, and sends whoever answers on an errand or two.
fn dialing_move(night: Night, edit rng: Rng) -> Move? {
  if night.outgoing is some(call) and call.open_questions(night.town).last() is some(errand) {
    if rng.below(3) > 0 { return :ask_answerer(errand) }
  }

  // Shelters have the most comings and goings, so they're rung the most.
  address = rng.below(9) * 6 + if rng.below(3) == 0 { 0 } else { rng.below(6) }
  if rng.below(2) == 0 { :ring(address) } else { none }
}

pub fn play_night(number: StormNumber, host: Host) -> Night { play_and_keep_notes(number, host).0 }

// The notepad keeps only the newest note on each subject, so this returns them all.
pub fn play_and_keep_notes(number: StormNumber, host: Host) -> (Night, List<Note>) {
  var night = Night(Storm(number)), rng = random.new(number), notes = List<Note>()
  while not night.is_over() {
    var move = Move.play_record
    if most_pressing_line(night, host) is some(line) and night.board.lines[line] is some(call) {
      whims: List<Move> = [
        :air(line),
        :correct(rng.below(night.log.size + 1)),
        :read_note(rng.below(3)),
        :ask(line, rng.choice(call.open_questions(night.town)) else :press),
      ]
      move = match host {
        :careless => :air(line)
        :careful => careful_move(line, call)
        :erratic | :ringing_round | :repetitive => whims[rng.below(whims.size)]
      }
    }

    if host is :ringing_round | :repetitive and dialing_move(night, edit rng) is some(dialing) {
      move = dialing
    }

    if host == :repetitive and rng.below(3) == 0 { move = :repeat(rng.below(night.log.size + 1)) }
    if not night.allows(move) { continue }
    began = night.town.now
    if move is :ring(_) | :ask_answerer(_) | :ask(_, :look_in(_)) {
      audit_dialing(edit night, move)
    } else if move is :repeat(index) {
      audit_repeat(edit night, index)
    } else {
      night.play(move)
    }

    expect if move is :ask(_, :look(_)) | :ask_answerer(:look(_)) {
      night.notes.last()?.at == began
    }

    if night.town.now > began { notes += night.notes.filter(note => note.at == began) }
  }

  (night, notes)
}

// Where a household was as a tick began and as it ended. It may have talked at either.
fn places_during(town: Town, id: HouseholdId, minute: Int) -> List<Place> {
  town.households[id].trail[minute / 5 - 1..minute / 5 + 1].map(snapshot => snapshot.place)
}

// This works from the record of the night, and shares nothing with Town.is_listening.
fn could_listen(town: Town, id: HouseholdId, minute: Int) -> Bool {
  (snapshot, traits) = (town.households[id].trail[minute / 5], town.storm.traits[id])
  if traits.half_hours_switched_off.has(minute / 30) { return false }
  is_worried =
    town.storm.worries.any(worry => worry.relative == id and 0 <= minute - worry.at < 120)
  if snapshot.is_warm and minute >= traits.bedtime and not is_worried { return false }
  :indoors(address) = snapshot.place else {
    driver = town.storm.worries.first_where(worry => worry.elder == id)?.relative else id
    return snapshot.place is not :outside(_)
      and not town.storm.traits[driver].half_hours_switched_off.has(minute / 30)
  }

  if address % 6 == 0 and snapshot.is_warm { return true }
  if traits.radio is :batteries(until) { return minute < until }
  traits.radio == :plug_in
    and snapshot.place.area() is some(area)
    and town.storm.has_power(area, minute)
}

fn audit_hearings(town: Town) {
  for broadcast in town.broadcasts {
    airings = [broadcast.at] + broadcast.repeats.map(repeat => repeat.at)
    for id in 0..54 {
      // They have it from their first chance to listen, unless a neighbor had told them by then.
      first_chance = airings.first_where(minute => could_listen(town, id, minute))
      if broadcast.hearings.get(id) is some(hearing) and hearing.source != :radio {
        expect hearing.at > broadcast.at and hearing.at <= (first_chance else hearing.at)
      } else {
        expect broadcast.hearings.get(id)?.at == first_chance
      }
    }

    for id, hearing in broadcast.hearings {
      :neighbor(chat) = hearing.source else continue
      areas = places_during(town, id, hearing.at).filter_map(place => place.area())
      expect places_during(town, chat.teller, hearing.at)
        .any(place => place.area() is some(area) and areas.has(area))
    }
  }
}

fn audit_trips(town: Town) {
  for id, household in town.households {
    for entry in household.diary {
      :set_out(goal, some(cause)) = entry.event else continue
      broadcast = town.broadcasts[cause]
      expect broadcast.hearings.get(id) is some(hearing) and hearing.at <= entry.at
      expect broadcast.fact is :room(shelter, :plenty | :beds(_)) and goal == :shelter(shelter)
    }
  }
}

// Dawn counts everyone who fled the dam and tells of it, and says so of nobody else.
fn audit_flights(town: Town, flights: [Flight]) {
  for index, broadcast in town.broadcasts {
    if broadcast.fact is not :flood(_) { continue }
    fled = every_household.filter(
      id => flights.any(flight => flight.id == id and flight.warning == index)
    )
    expect reach(town, index).set_out == headcount(fled)
  }

  for id in every_household {
    own = flights.filter(flight => flight.id == id)
    shown =
      story_of(town, id).filter(line => not line.is_background and line.text.contains("the dam"))
    expect shown
        .filter(line => not line.text.starts_with("Heard"))
        .map(line => (line.at, line.text))
      == own.map(flight => (flight.at, "Left {building_name(flight.address)} because of the dam."))
    expect Set.of(shown.filter(line => line.text.starts_with("Heard")).map(line => some(line.at)))
      == Set.of(own.map(flight => town.broadcasts[flight.warning].hearings.get(id)?.at))
  }
}

fn as_the_keeper_tells_it(knock: Knock) -> Text {
  names = knock.party.map(id => household_name(id)).join(" and ")
  match knock.event {
    :turned_away(_, :unheated) => "Turned away {names}, for lack of heat."
    :turned_away(_, _) => "Turned away {names}, for lack of beds."
    :fetched_by(neighbor, _) => "Let in {names}, whom {household_name(neighbor)} had fetched."
    else => "Let in {names}."
  }
}

// A keeper's story tells once of each party that came while they were at home, and of no other.
fn audit_keepers(town: Town, knocks: [Knock]) {
  for id in every_household {
    shown = story_of(town, id).filter(
      line => not line.is_background
        and (line.text.starts_with("Let in") or line.text.starts_with("Turned away"))
        and not line.text.starts_with("Turned away from")
    )
    expect shown.map(line => (line.at, line.text))
      == knocks
        .filter(knock => knock.keeper == id)
        .map(knock => (knock.at, as_the_keeper_tells_it(knock)))
  }
}

fn has_seen(town: Town, id: HouseholdId, fact: Fact, since: Int) -> Bool {
  town.seen[id].any(report => report.fact.subject() == fact.subject() and report.at >= since)
}

// Whatever someone tells the station at first hand is among their own beliefs too.
fn audit_eyewitnesses(night: Night) {
  for note in night.notes {
    expect has_seen(night.town, note.witness, note.fact, note.at)
  }

  for segment in night.log {
    :caller(call) = segment.voice else continue
    if call.kind is :rumor | :waiting | :fled | :worried | :freezing | :stuck { continue }
    since = if call.kind is :witness | :objection { call.at } else { 0 }
    expect has_seen(night.town, call.caller, call.says, since)
  }
}

// Nobody is left behind. If an old person is in when their relatives leave, and hasn't walked out
// or been fetched in that same minute, they're never apart again.
fn audit_parties(town: Town) {
  for worry in town.storm.worries {
    (relatives, elder) = (town.households[worry.relative], town.households[worry.elder])
    house = Place.indoors(worry.elder)
    last_there = relatives.trail.find_last_where(snapshot => snapshot.place == house) else continue
    left_alone = elder.diary.any(
      entry => entry.at == 5 * (last_there + 1) and entry.event is :set_out(_, _) | :taken_in(_)
    )
    if elder.trail[last_there].place != house or left_alone { continue }
    expect elder.trail[last_there..] == relatives.trail[last_there..]
  }
}

// Nobody sets out for anywhere, only to think better of it before they've gone a yard.
fn audit_false_starts(town: Town) {
  for household in town.households {
    for entry in household.diary {
      if entry.event is not :set_out(_, _) { continue }
      expect household.diary.count(other => other.at == entry.at and other.event is :set_out(_, _))
        == 1
      expect if entry.event is :set_out(:relative(elder), _) {
        household.trail[entry.at / 5].place is :driving(_, _)
          or household.trail[entry.at / 5].place.area() == home_area(elder)
      }
    }
  }
}

fn audit_roll(town: Town) {
  for line in roll_at(town, last_frame) {
    id = HouseholdId(line.resident.household)
    expect line.place == town.place(id) and line.fate.is_warm == town.is_warm(id)
  }

  for frame in 0..=last_frame {
    roll = roll_at(town, frame)
    expect Set.of(roll.map(line => line.resident)).size == 145
    expect Fate.all.sum(fate => tally(roll, fate)) == 145
    for shelter in Shelter.all {
      // Every keeper's household is two people.
      expect roll.count(line => line.place == :indoors(keeper_of(shelter))) <= shelter.beds + 2
    }

    for host, traits in town.storm.traits {
      expect if traits.is_handy {
        roll.count(line => line.place == :indoors(host) and line.resident.household != host) <= 5
      }
    }
  }
}

test "every night keeps the rules, and no shelter or stove is ever overfull" (
  number: StormNumber,
  host: Host,
) {
  (night, notes) = play_and_keep_notes(number, host)
  town = night.town
  audit_hearings(town)
  audit_eyewitnesses(night)
  audit_trips(town)
  findings = audit_decisions(town, notes)
  audit_flights(town, findings.flights)
  audit_keepers(town, findings.knocks)
  audit_false_starts(town)
  audit_parties(town)
  audit_roll(town)
}

test "over ten storms, care does better than haste, and haste better than silence" {
  numbers = List.filled_by(10, i => StormNumber(i + 1))
  careful = numbers.sum(number => hours_of_cold(play_night(number, :careful).town))
  careless = numbers.sum(number => hours_of_cold(play_night(number, :careless).town))
  silent = numbers.sum(number => hours_of_cold(silent_night(Storm(number))))
  expect careful * 115 < careless * 100 and careless < silent
}

// A night's hours of cold, how far its broadcasts got, and a sum of who was aired and when they
// rang.
fn fingerprint(night: Night) -> (Int, Int, Int) {
  callers =
    night.log.sum(segment => if segment.voice is :caller(call) { call.caller * call.at } else { 0 })
  (hours_of_cold(night.town), night.town.broadcasts.sum(sent => sent.hearings.size), callers)
}

// These figures are from the game as it stood before the host could ring out, apart from careless
// storm 4 and careful storm 1, which other rules have changed since.
test "a night with no ringing out or looking in plays as it did before those moves" {
  numbers = List.filled_by(5, i => StormNumber(i + 1))
  expect numbers.map(number => fingerprint(play_night(number, :careless))) == [
    (414, 920, 142270), (337, 829, 151880), (302, 851, 122820), (330, 826, 134520),
    (375, 950, 129325),
  ]
  expect numbers.map(number => fingerprint(play_night(number, :careful))) == [
    (212, 652, 108580), (314, 695, 159115), (264, 703, 167675), (245, 643, 132765),
    (304, 699, 154120),
  ]
}

// These figures are from the game as it stood before the host could repeat anything, apart from
// erratic storm 4 and ringing round in storm 3, which other rules have changed since.
test "a night of notes, corrections and ringing out, with no repeats, plays as it did before" {
  numbers = List.filled_by(5, i => StormNumber(i + 1))
  expect numbers.map(number => fingerprint(play_night(number, :erratic))) == [
    (250, 821, 74950), (336, 961, 171955), (302, 1033, 131510), (332, 1019, 124200),
    (371, 948, 122585),
  ]
  expect numbers.map(number => fingerprint(play_night(number, :ringing_round))) == [
    (510, 476, 48650), (424, 267, 19710), (476, 525, 52070), (484, 198, 8740), (521, 336, 40620),
  ]
}
