import ../town/cast { aldens, orpha, patels }
import ../town/geography { Shelter }
import ../town/place { Place }
import ../town/roster { elder_of, keeper_of }
import ../town/routes { Leg }
import ../town/staging { blackout, events }
import ../town/storm { Worry }
import ../words/names { first_name }
import ../words/questions { exchange }
import ./callers { would_be_calls }
import ./switchboard { quiet_board }

// In a plain blackout, all six lines are keepers with offers.
fn offered_shelter(night: Night, line: Line) -> Shelter {
  some(:room(shelter, :plenty)) = night.board.lines[line]?.says else panic("that isn't an offer")
  shelter
}

// A night that has got this far, before anyone has rung.
pub fn night_of(take town: Town) -> Night { Night { board: quiet_board(), town } }

test "a private question reaches nobody, but makes the offer exact when it's aired" {
  var night = Night(blackout())
  shelter = offered_shelter(night, 2)
  night.play(:ask(2, :press))
  expect night.town.broadcasts.is_empty() and night.town.now == 5
  night.play(:air(2))
  expect night.town.broadcasts.map(sent => (sent.at, sent.fact))
    == [(5, :room(shelter, :beds(shelter.beds)))]
  expect night.town.now == 20
}

test "only the latest word on a subject can be corrected" {
  var night = Night(blackout())
  shelter = offered_shelter(night, 0)
  for move in [Move.air(0), Move.correct(0), Move.correct(0)] { night.play(move) }
  expect night.log.map(segment => segment.fact) == [:room(shelter, :plenty), :room(shelter, :full)]
  expect night.town.now == 20
}

test "a caller can look only at what's near, and the note can be read once" {
  var night = Night(blackout())
  near = offered_shelter(night, 0).area.roads()[0]
  expect not night.allows(:ask(0, :errand(:look(:room(offered_shelter(night, 1))))))
  for move in [Move.ask(0, :errand(:look(:road(near)))), Move.read_note(0), Move.read_note(0)] {
    night.play(move)
  }

  expect night.log.map(segment => segment.fact) == [:road(near, true)]
}

test "a caller looks in on their own neighborhood's old person, once in a call" {
  var night = Night(blackout())
  (elder, other) =
    (elder_of(offered_shelter(night, 0).area), elder_of(offered_shelter(night, 1).area))
  for move in [
    Move.ask(0, :errand(:look_in(other))),
    :ask(0, :errand(:look_in(elder))),
    :ask(0, :errand(:look_in(elder))),
  ] {
    night.play(move)
  }

  expect night.town.now == 5 and night.town.broadcasts.is_empty()
  expect night.notes.map(note => note.fact) == [:welfare(elder, :safe)]
}

test "if the old person is elsewhere, the words are the same and the notepad doesn't change" {
  var night = Night(blackout())
  elder = elder_of(offered_shelter(night, 0).area)
  night.notes.push(Note { at: 0, fact: :welfare(elder, :needs_visit(true)), witness: 1 })
  night.town.put(
    elder,
    each(
      Place.indoors(keeper_of(offered_shelter(night, 1))),
      Place.ditch(Leg { road: :causeway, from: :depot }),
    ),
  )
  notes = copy night.notes
  night.play(:ask(0, :errand(:look_in(elder))))
  call = night.board.lines[0] else panic("they're still on the line")
  expect call.answers.map(answer => exchange(call, answer).reply)
    == ["I'll go and knock… {first_name(elder)} isn't at home."]
  expect night.notes == notes and night.town.now == 5
}

test "a caller in a ditch can't look in on anyone" {
  var town = nightfall(blackout())
  town.put(patels, :ditch(Leg { road: :causeway, from: :depot }))
  call = would_be_calls(town).first_where(call => call.kind == :stuck) else panic("they're stuck")
  expect call.open_questions(town) == [:press]
}

test "a caller who drives off between questions can't look again, but can still be aired" {
  var night = Night(blackout())
  shelter = offered_shelter(night, 0)
  roads = shelter.area.roads()
  night.town.put(keeper_of(shelter), :driving(Leg { road: roads[0], from: shelter.area }, 0))
  expect not night.allows(each(Move.ask(0, :press), Move.ask(0, :errand(:look(:road(roads[1]))))))
  expect night.allows(:air(0))
}

test "callers hang up after an hour on hold, unless the host has spoken to them" {
  var night = Night(blackout())
  for move in [Move.air(5), :correct(0), :correct(1), :play_record, :play_record] {
    night.play(move)
  }

  expect night.board.lines.count(line => line?.at == 0) == 5
  night.play(:ask(3, :press))
  expect night.board.lines.count(line => line?.at == 0) == 1 and night.board.lines[3]?.at == 0
}

test "nothing happens after dawn" (move: Move) {
  var night = Night(blackout())
  night.town.now = dawn - tick
  night.play(:play_record)
  night.play(move)
  expect night.town.now == dawn and night.log.is_empty() and night.notes.is_empty()
}

test "pressing gets a road from a driver, and an address from a relative" {
  var town = nightfall(blackout())
  town.put(patels, :ditch(Leg { road: :causeway, from: :depot }))
  driver = Call {
    kind: :stuck,
    caller: patels,
    place: town.place(patels),
    at: 0,
    says: :welfare(patels, :in_ditch(none)),
    party_size: 4,
  }

  relative = Call {
    kind: :worried,
    caller: aldens,
    place: town.place(aldens),
    at: 0,
    says: :welfare(orpha, :needs_visit(false)),
    party_size: 2,
  }

  expect answer_when_pressed(driver, town) == :welfare(patels, :in_ditch(:causeway))
  expect answer_when_pressed(relative, town) == :welfare(orpha, :needs_visit(true))
}

test "a family that rings about a blocked road doesn't then drive into it" {
  var storm = blackout()
  storm.road_closes_at[:iron_bridge] = 0
  for shelter in [Shelter.church, Shelter.gym] { storm.heat_fails_at[shelter] = 0 }
  for edit traits in storm.traits { traits.patience = 5 }
  var town = nightfall(storm)
  witness =
    would_be_calls(town).first_where(call => call.kind == :witness) else panic("someone saw")
  expect witness.says == :road(:iron_bridge, false)

  // The quickest way to either is over the bridge, for those who live on its other side.
  town.air(:room(if witness.place.area() == :village { :gym } else { :church }, :plenty))
  pass_time(edit town, 30)
  expect events(town, witness.caller).any(event => event is :set_out(_, _))
  expect not events(town, witness.caller).any(event => event is :turned_back(_) | :slid_off(_))
}

test "a cold caller who's sent to look at a shelter, and finds room, goes there" {
  var storm = blackout()
  storm.traits[patels].patience = 5
  storm.worries = [Worry { relative: patels, elder: orpha, at: 0 }]
  var night = Night(storm)
  line = night.board.lines.find_where(call => call?.caller == patels) else panic("they're worried")
  for move in [Move.ask(line, :errand(:look(:room(:church)))), :play_record] { night.play(move) }
  expect night.town.place(patels) == :indoors(keeper_of(:church))
    and night.town.broadcasts.is_empty()
}
