// The Whitcombs keep the Grange hall in the Orchards, where the Yoders and the Cranes live too.
import ../town/cast {
  brennans, chester, cranes, dunleavys, everett, fisks, marchettis, orpha, royces, thibaults,
  whitcombs, winifred, yoders,
}
import ../town/clock { dawn }
import ../town/geography { Shelter }
import ../town/routes { Leg }
import ../town/simulation { nightfall, pass_time }
import ../town/staging { blackout, cold_on_school_hill, fill }
import ../town/storm { Worry }
import ./call { Question }
import ./night { Move, Night, night_of, replay }

test "the family who live there answer, or else the first visitors in the book, but nobody old" {
  var town = nightfall(blackout())
  for id in [orpha, cranes, yoders] { town.put(id, :indoors(whitcombs)) }
  town.put(marchettis, :indoors(fisks))
  expect who_answers(town, whitcombs) == whitcombs and who_answers(town, fisks) == fisks
  town.put(whitcombs, :outside(:orchards))
  expect who_answers(town, whitcombs) == yoders
  for id in [cranes, yoders] { town.put(id, :outside(:orchards)) }
  expect [whitcombs, cranes, everett].all(address => who_answers(town, address) is none)
}

// The Cranes have heard of beds at the Grange hall, and will leave for it at this minute.
fn cranes_leaving_at(minute: Int) -> Night {
  var storm = blackout()
  storm.traits[cranes].patience = minute
  var town = nightfall(storm)
  town.air(:room(:grange, :plenty))
  night_of(town)
}

test "a family that leaves five minutes into the ringing doesn't answer" {
  var night = cranes_leaving_at(5)
  night.play(:ring(cranes))
  expect night.town.households[cranes].trail[1].place == :outside(:orchards)
  expect night.outgoing is none
    and night.last_attempts.get(cranes) == Attempt { at: 0, answerer: none }
}

test "a family that gets home during the ringing does" {
  var town = nightfall(blackout())
  town.put(cranes, :driving(Leg { road: :cider_lane, from: :village }, each(10, 15)))
  town.set_goal(cranes, :home)
  var night = night_of(town)
  night.play(:ring(cranes))
  expect night.outgoing?.speaker == cranes and night.town.now == 10
}

test "someone who leaves during a question answers it, and takes no more" {
  var night = cranes_leaving_at(15)
  for move in [Move.ring(cranes), :ask_answerer(:errand(:look(:road(:cider_lane))))] {
    night.play(move)
  }

  expect night.notes.size == 1 and night.outgoing?.open_errands(night.town).size == 0
  expect not night.allows(:ask_answerer(:errand(:look_in(chester)))) and night.allows(:ring_off)
}

test "a sleeper gets up to answer and to look, and still hears nothing" {
  var storm = blackout()
  storm.power_fails_at.retain((area, _) => area != :orchards)
  storm.traits[cranes].bedtime = 60
  var town = nightfall(storm)
  pass_time(edit town, 120)
  town.air(:power(false))
  pass_time(edit town, 120)
  var night = night_of(town)
  night.play(:ring(cranes))
  expect night.outgoing?.speaker == cranes and night.town.now == 250
  for move in [Move.ask_answerer(:errand(:look(:road(:cider_lane)))), :read_note(0)] {
    night.play(move)
  }

  expect night.log.map(segment => (segment.at, segment.fact)) == [(255, :road(:cider_lane, true))]
  expect night.town.has_working_radio(cranes)
  expect night.town.broadcasts.all(
    sent => sent.has_reached(yoders) and not sent.has_reached(cranes)
  )
}

test "whoever answers can be sent on each nearby errand once, and has no story to press" {
  var night = replay(1, [:ring(brennans), :ask_answerer(:errand(:look(:room(:church))))])
  expect night.outgoing?.open_errands(night.town) == [
    :look(:road(:cider_lane)), :look(:road(:pine_street)), :look(:road(:main_street)),
    :look(:road(:iron_bridge)), :look_in(winifred),
  ]
  before = copy night
  question = each(
    Question.press,
    :errand(:look(:room(:church))),
    :errand(:look(:flood)),
    :errand(:look_in(orpha)),
  )
  night.play(:ask_answerer(question))
  expect night == before
}

test "any move but a question to them ends the call" {
  var night = replay(1, [:air(2), :ring(brennans), :ask_answerer(:errand(:look(:room(:church))))])
  expect night.outgoing?.speaker == brennans
  night.play(
    each(
      Move.ring_off,
      :ring(orpha),
      :ask(0, :press),
      :air(0),
      :hang_up(0),
      :correct(0),
      :read_note(0),
      :play_record,
      :sign_off,
    )
  )
  expect night.outgoing is none
}

test "a house with someone holding isn't rung, and the lowest of its lines is the one" {
  var storm = blackout()
  storm.worries = [Worry { relative: fisks, elder: everett, at: 0 }]
  var town = nightfall(storm)
  town.put(fisks, :indoors(whitcombs))
  var night = night_of(town)
  while night.board.lines.count(line => line?.is_from(whitcombs) == true) < 2 {
    for line in 0..6 {
      if night.board.lines[line]?.is_from(whitcombs) == false { night.play(:hang_up(line)) }
    }

    night.play(:play_record)
    expect not night.is_over()
  }

  lines = [0, 1, 2, 3, 4, 5].filter(line => night.board.lines[line]?.is_from(whitcombs) == true)
  expect night.board.line_from(whitcombs, night.town) == lines[0]
  expect not night.allows(:ring(whitcombs)) and night.allows(:ring(fisks))

  // Someone who has left may be on the line for a moment more, but isn't in that house.
  town = night.town
  town.put(night.board.lines[lines[0]]?.caller else panic("they're holding"), :outside(:orchards))
  expect night.board.line_from(whitcombs, town) == lines[1]
}

test "nobody rings in from a house until the host has finished ringing it and talking to it" {
  // The Whitcombs are the only ones with anything to say.
  var storm = blackout()
  for shelter in Shelter.all.filter(shelter => shelter != :grange) {
    storm.heat_fails_at[shelter] = 0
  }

  var night = night_of(nightfall(storm))
  for move in [Move.ring(whitcombs), :ask_answerer(:errand(:look(:room(:grange))))] {
    night.play(move)
  }

  expect night.town.now == 15 and night.board.lines.all(line => line is none)
  night.play(:read_note(0))
  expect night.board.lines[0]?.caller == whitcombs
}

test "the six callers go on waiting, and give up after their hour" {
  var night = Night(blackout())
  for _ in 0..5 { night.play(:ring(orpha)) }
  expect night.board.lines.all(line => line?.at == 0 and line?.waited == 50)
  night.play(:ring(orpha))
  expect night.board.lines.all(line => line?.at != 0) and night.last_attempts.get(orpha)?.at == 50
}

test "a visiting relative answers, and a keeper gives the old person the last bed, if there is one" {
  is_free = each(true, false)
  var town = cold_on_school_hill()
  town.put(fisks, :indoors(everett))
  fill(edit town, dunleavys, if is_free { 35 } else { 36 })
  var night = night_of(town)
  night.play(:ring(everett))
  expect night.outgoing?.speaker == fisks
  for line in 0..6 { night.play(:hang_up(line)) }
  for move in [Move.ring(dunleavys), :ask_answerer(:errand(:look_in(everett)))] { night.play(move) }
  expect night.notes.map(note => (note.witness, note.fact))
    == [(dunleavys, :welfare(everett, if is_free { :safe } else { :needs_visit(true) }))]
  expect night.town.place(everett) == :indoors(if is_free { dunleavys } else { everett })
  expect night.town.space_at(:gym) == :full and night.town.place(fisks) == :indoors(everett)
}

test "ringing at five to six brings dawn at six" {
  var town = nightfall(blackout())
  pass_time(edit town, dawn - 5)
  var night = night_of(town)
  night.play(:ring(royces))
  expect night.town.now == dawn and night.is_over()
}

test "a saved call that can't be made under other rules still takes as long" {
  // In storm 1, someone at the farm is holding, and Orpha never answers.
  expect replay(1, [:ring(thibaults)]).town.now == 10
  expect replay(1, [:ring(orpha), :ask_answerer(:errand(:look_in(orpha))), :ring_off]).town.now
    == 15
  expect replay(1, [:ring(brennans), :ask_answerer(:press)]).town.now == 15
  expect replay(1, [:ring(brennans), :ring(thibaults)]).outgoing is none
}
