import ../town/cast { dunleavys, finches, keenes, patels, silvas, thibaults }
import ../town/routes { Leg }
import ../town/simulation { nightfall, pass_time }
import ../town/staging { blackout, events, told_of }
import ../town/town { air_to }

test "a story says who passed the news on, and what came of it" {
  var storm = blackout(radio: :missing)
  storm.traits[keenes].patience = 5
  var town = nightfall(storm)
  town.air(:room(:grange, :plenty))
  town.air(:power(false))
  town.now = 5
  town.tell(thibaults, keenes)
  pass_time(edit town, 60)
  story = story_of(town, keenes)
  expect story
      .filter(passage => not passage.is_background)
      .map(passage => "{passage.at} {passage.text}")
    == [
      "0 No power, and no heat, at the Keene house.",
      "5 Heard from the Thibaults that the Grange hall has plenty of room.",
      "10 Set out for the Grange hall.",
      "35 Got in at the Grange hall.",
    ]
  expect story.count(passage => passage.is_background) == 1
}

test "what happened before a broadcast is told before it" {
  var town = nightfall(blackout())
  town.air(:flood(false))
  expect story_of(town, keenes).map(passage => passage.text.first_bytes(8))
    == ["No power", "Heard on"]
}

test "a keeper tells of those who came before they left, in that same minute, and not after" {
  var storm = blackout()
  storm.heat_fails_at[:gym] = 0
  storm.traits[dunleavys].patience = 5
  var town = nightfall(storm)
  air_to(edit town, :room(:diner, :plenty), [dunleavys])
  for id in [patels, finches, silvas] {
    town.put(id, :driving(Leg { road: :iron_bridge, from: :village }, 15))
    town.set_goal(id, :shelter(:gym))
    air_to(edit town, :room(:gym, :plenty), [id])
  }

  pass_time(edit town, 5)
  expect [patels, finches, silvas].all(id => events(town, id).has(:turned_away(:gym, :unheated)))
  expect told_of(town, dunleavys)[1..] == [
    "10:00 PM Heard on the radio that Rosie's Diner has plenty of room.",
    "10:05 PM Turned away the Patels, for lack of heat.",
    "10:05 PM Set out for Rosie's Diner.",
  ]
}
