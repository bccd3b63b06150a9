import ../town/cast {
  cobbs, finches, gagnons, greers, oakeses, ostrows, patels, pruitts, royces, silvas, trans,
}
import ../town/routes { Leg }
import ../town/simulation { nightfall, pass_time }
import ../town/staging { blackout }
import ../town/storm { Storm }
import ../town/town { air_to }
import ./night { Night }
import ./switchboard { Line }

fn said(town: Town, kind: Kind) -> List<Fact> {
  would_be_calls(town).filter(call => call.kind == kind).map(call => call.says)
}

// Airs whoever is on this line, and plays a record whenever it's empty.
fn air_line_until(edit night: Night, line: Line, minute: Int) {
  while night.town.now < minute {
    night.play(if night.allows(:air(line)) { :air(line) } else { :play_record })
  }
}

test "keepers offer plenty of room, unless they have no heat" {
  var storm = blackout()
  storm.heat_fails_at[:gym] = 20
  var town = nightfall(storm)
  expect said(town, :offer) == Shelter.all.map(shelter => Fact.room(shelter, :plenty))
  pass_time(edit town, 20)
  expect said(town, :offer).size == 8
  expect said(town, :heat_failed) == [:room(:gym, :unheated)]
}

test "a swamped keeper rings back with the size of the crowd" {
  var storm = blackout()

  // These are four people each.
  for id in [patels, cobbs, royces] { storm.traits[id].patience = 5 }
  var town = nightfall(storm)
  town.air(:room(:cottage, :plenty))
  pass_time(edit town, 60)
  swamped = would_be_calls(town).filter(call => call.kind == :swamped)
  expect swamped.map(call => (call.caller, call.crowd)) == [(pruitts, 12)]
  expect said(town, :thanks) == [:room(:cottage, :plenty)]
}

test "someone objects to a false report, but not to a true one or one that's been corrected" {
  var town = nightfall(blackout())
  town.air(:road(:causeway, false))
  town.air(:road(:main_street, true))
  expect said(town, :objection).is_empty()
  pass_time(edit town, 35)
  expect said(town, :objection) == [:road(:causeway, true)]
  town.air(:road(:causeway, true))
  expect said(town, :objection).is_empty()
}

test "a driver in a ditch rings about nothing else, but doesn't think to say where" {
  var town = nightfall(blackout())
  town.put(patels, :ditch(Leg { road: :iron_bridge, from: :village }))
  town.now = 5
  town.note(patels, :turned_back(:cider_lane))
  expect said(town, :turned_back).is_empty()
  expect said(town, :stuck) == [:welfare(patels, :in_ditch(none))]
}

test "someone who missed a correction still objects to what they heard" {
  var town = nightfall(blackout())
  town.air(:road(:causeway, false))
  pass_time(edit town, 35)

  // The Finches, the Oakeses, the Silvas and the McCabes all overlook it from Depot Square.
  air_to(edit town, :road(:causeway, true), [finches, oakeses])
  objections = would_be_calls(town).filter(call => call.kind == :objection)
  expect objections.map(call => call.caller) == [silvas]
}

test "someone who rings to say that the dam is sound no longer fears it" {
  var town = nightfall(blackout())
  town.air(:flood(true))
  pass_time(edit town, 35)
  objectors = would_be_calls(town).filter(call => call.kind == :objection).map(call => call.caller)
  expect objectors == [gagnons]
    and not town.beliefs(gagnons).fears_flood()
    and town.beliefs(trans).fears_flood()
}

test "the Greers, who left a cold house before the dam was aired, never say that they fled it" {
  var night = Night(Storm(2))
  air_line_until(edit night, 1, 285)
  expect night.town.beliefs(greers).fears_flood()
  while not night.is_over() {
    calls = night.board.lines.filter_map(call => call) + would_be_calls(night.town)
    expect not calls.any(call => call.caller == greers and call.kind == :fled)
    night.play(:play_record)
  }
}

test "the Ostrows, who left a warm house for fear of the dam, do ring to say so" {
  var night = Night(Storm(3))
  air_line_until(edit night, 1, 270)
  expect night.board.lines[1] is some(call) and call.caller == ostrows and call.kind == :fled
}
