import ../station/night { Night, replay }
import ./cast {
  bells, benoits, bixbys, delgados, everett, greers, hatches, keenes, leo, marchettis, orpha,
  patels,
}
import ./clock { dawn, tick }
import ./outcome { minutes_cold }
import ./roster { keeper_of }
import ./routes { Leg }
import ./simulation { nightfall, pass_time }
import ./staging { blackout, events, told_of }
import ./storm { Storm, Worry }
import ./town { air_to }

// The Keenes live on North Hill, as the Marchettis and Orpha do.
fn town_with_handy_keenes() -> Town {
  var storm = blackout()
  storm.traits[keenes].is_handy = true
  storm.worries = [Worry { relative: patels, elder: orpha, at: 0 }]
  nightfall(storm)
}

test "a neighbor who hears an appeal takes people in, until there's no room by the stove" {
  var town = town_with_handy_keenes()
  for id in [orpha, marchettis, patels] {
    town.air(:welfare(id, :needs_visit(true)))
    pass_time(edit town, 35)
  }

  expect town.guests(keenes) == [orpha] and town.is_warm(orpha)
  expect events(town, marchettis)[1..] == [:visited(keenes)]
  expect events(town, patels) == [:lost_heat(patels)]
}

test "Orpha Ames, who's taken in at 1:10 in storm 2, is by that stove at dawn" {
  town = replay(2, [:air(0), :air(1), :air(2), :sign_off]).town
  expect told_of(town, orpha).last() == "1:10 AM Taken in by the Hatches, who have a woodstove."
  expect town.place(orpha) == :indoors(hatches) and minutes_cold(town, orpha) == 190
}

test "Everett Quimby, who's taken in at 11:55 in storm 1, doesn't walk on to the gym" {
  town = replay(1, [:air(0), :air(1), :air(4), :sign_off]).town
  expect told_of(town, everett).last() == "11:55 PM Taken in by the Bells, who have a woodstove."
  expect town.place(everett) == :indoors(bells)
}

test "the dam or a relative can still move someone who's been taken in" {
  is_afraid = each(true, false)
  var storm = blackout()
  storm.traits[benoits].is_handy = true
  if not is_afraid {
    storm.worries = [Worry { relative: greers, elder: orpha, at: 0 }]
  }

  var town = nightfall(storm)
  town.air(:welfare(greers, :needs_visit(true)))
  town.air(:room(:gym, :plenty))
  pass_time(edit town, 115)
  expect town.place(greers) == :indoors(benoits)
  if is_afraid { town.air(:flood(true)) }
  pass_time(edit town, 5)
  expect town.households[greers].goal == if is_afraid { :shelter(:gym) } else { :relative(orpha) }
}

test "a relative drives across town after two hours, unless they hear that all's well" {
  var town = town_with_handy_keenes()
  is_reassured = each(false, true)
  if is_reassured { town.air(:welfare(orpha, :safe)) }
  pass_time(edit town, 170)
  expect town.place(patels) == :indoors(if is_reassured { patels } else { orpha })
}

test "the Keenes, who give up their beds to look for a relative, get them back on the way home" {
  town = replay(1, [:ask(0, :errand(:look_in(orpha))), :sign_off]).town
  story = told_of(town, keenes)
  expect story.any(line => line.starts_with("2:20 AM Had no good news"))
  expect events(town, keenes).count(event => event is :turned_back(_)) == 3
  expect story.last() == "4:10 AM Got in at the Thibault farm." and town.is_warm(keenes)
}

test "a car stays in the ditch until someone with a tractor hears of it" {
  var town = town_with_handy_keenes()
  town.put(marchettis, :ditch(Leg { road: :ridge_road, from: :north_hill }))
  pass_time(edit town, 120)
  expect town.place(marchettis) is :ditch(_)
  town.air(:welfare(marchettis, :in_ditch(:ridge_road)))
  pass_time(edit town, 45)
  expect events(town, marchettis).has(:pulled_out(:ridge_road, keenes))
  expect town.place(marchettis) is :indoors(_)
}

// How long it takes the Keenes to get to the Marchettis, added up over ten storms' luck.
fn minutes_until_helped(appeal: Welfare) -> Int {
  var total = 0
  for number in 1..=10 {
    var town = nightfall(Storm { ..town_with_handy_keenes().storm, number })
    if appeal is :in_ditch(_) {
      town.put(marchettis, :ditch(Leg { road: :ridge_road, from: :north_hill }))
    }

    town.air(:welfare(marchettis, appeal))
    while town.now < dawn and events(town, keenes).is_empty() { pass_time(edit town, tick) }
    total += town.now
  }

  total
}

test "an appeal that doesn't say where is answered too, but later" {
  (vague, exact) = each(
    (Welfare.needs_visit(false), Welfare.needs_visit(true)),
    (Welfare.in_ditch(none), Welfare.in_ditch(:ridge_road)),
  )
  expect 3 * minutes_until_helped(exact) < minutes_until_helped(vague) < 10 * dawn / 2
}

test "a tractor doesn't cross town" {
  var town = town_with_handy_keenes()
  town.put(marchettis, :ditch(Leg { road: :causeway, from: :depot }))
  town.air(:welfare(marchettis, :in_ditch(:causeway)))
  pass_time(edit town, 120)
  expect town.place(marchettis) is :ditch(_)
}

test "a tractor comes to any ditch nearby if no road is named, and otherwise just to that road" {
  road = Road.all[each(0..Road.all.size)]
  for named in Road.all.map(other => some(other)) + [none] {
    var town = town_with_handy_keenes()
    town.put(marchettis, :ditch(Leg { road, from: road.start }))
    town.air(:welfare(marchettis, :in_ditch(named)))
    pass_time(edit town, dawn)
    expect events(town, marchettis).has(:pulled_out(road, keenes))
      == (road.touches(:north_hill) and (named is none or named == road))
  }
}

test "an appeal that names Cider Lane brings no tractor to the Iron Bridge" {
  var night = Night(Storm(4))
  while not night.is_over() {
    night.play(:ask(1, :press))
    night.play(if night.allows(:air(1)) { :air(1) } else { :play_record })
  }

  appeals = night.log.filter(segment => segment.fact.subject() == :welfare(bixbys))
  expect appeals.map(segment => (segment.at, segment.fact))
    == [(405, :welfare(bixbys, :in_ditch(:cider_lane)))]
  story = told_of(night.town, bixbys)
  expect story.has("4:55 AM Pulled out by the Fisks.")
  expect story.last()
    == "5:50 AM Braked for fallen wires on the Iron Bridge, and slid into the ditch."
  expect night.town.place(bixbys) is :ditch(leg) and leg.road == :iron_bridge
}

test "a relative who missed the good news still goes to look" {
  var town = town_with_handy_keenes()
  air_to(edit town, :welfare(orpha, :safe), [keenes, orpha])
  pass_time(edit town, 170)
  expect town.place(patels) == :indoors(orpha)
}

test "whoever comes to the door brings the news, be it a neighbor or a relative" {
  var town = town_with_handy_keenes()
  is_appealed_for = each(false, true)
  air_to(edit town, :power(false), [keenes, patels])
  if is_appealed_for {
    air_to(edit town, :welfare(orpha, :needs_visit(true)), [keenes])
  }

  pass_time(edit town, 170)
  expect town.broadcasts[0].hearings.get(orpha)?.source is some(:neighbor(chat))
    and chat.teller == if is_appealed_for { keenes } else { patels }
}

test "an appeal that only other people heard sends no help" {
  var town = town_with_handy_keenes()
  air_to(edit town, :welfare(orpha, :needs_visit(true)), [orpha, delgados])
  pass_time(edit town, 60)
  expect events(town, keenes).is_empty()
}

// The Patels are warm at St. Anne's. They begin to worry at 12:20, and their bedtime is 12:45.
fn worried_at_bedtime(switched_off: List<Int> = []) -> Town {
  var storm = blackout()
  storm.traits[patels].bedtime = 165
  storm.traits[patels].half_hours_switched_off = switched_off
  storm.worries = [Worry { relative: patels, elder: orpha, at: 140 }]
  var town = nightfall(storm)
  town.put(patels, :indoors(keeper_of(:church)))
  town
}

test "worried relatives stay up for the answer, and then sleep" {
  var town = worried_at_bedtime()
  pass_time(edit town, 200)
  town.air(:welfare(orpha, :safe))
  expect town.broadcasts[0].audience.has(patels)
  pass_time(edit town, 70)
  town.air(:power(false))
  pass_time(edit town, dawn)
  expect events(town, patels) == [:lost_heat(patels)]
  expect not town.broadcasts[1].has_reached(patels)
}

test "if their radio is switched off, they go to look unless someone tells them" {
  var town = worried_at_bedtime(switched_off: [6])
  pass_time(edit town, 200)
  expect not town.is_listening(patels)

  // Either nobody else hears it, or all their neighbors do, and talk for an hour.
  is_talked_of = each(false, true)
  air_to(edit town, :welfare(orpha, :safe), if is_talked_of { town.neighbors(patels) } else { [] })
  pass_time(edit town, 60)
  expect events(town, patels).has(:set_out(:relative(orpha), none)) != is_talked_of
}

const ways_to_leo: List<Road> = [:main_street, :tannery_road, :causeway]

// The Bixbys are in the gym, and their two hours of worry about Leo Duffy are up at midnight.
fn five_to_midnight(take storm: Storm = blackout()) -> Town {
  storm.worries = [Worry { relative: bixbys, elder: leo, at: 0 }]
  var town = nightfall(storm)
  town.put(bixbys, :indoors(keeper_of(:gym)))
  pass_time(edit town, 115)
  town
}

fn expect_bixbys_stayed(town: Town) {
  trail = town.households[bixbys].trail
  expect trail[1..].all(snapshot => snapshot.place == :indoors(keeper_of(:gym)))
  expect told_of(town, bixbys)[1..]
    == ["12:00 AM Had no good news of Leo Duffy, but believed that every way there was closed."]
}

test "relatives who believe that every way is closed keep their beds, and don't try later" {
  var town = five_to_midnight()
  for road in ways_to_leo { town.air(:road(road, false)) }
  pass_time(edit town, 30)
  town.air(:road(:causeway, true))
  pass_time(edit town, dawn)
  expect_bixbys_stayed(town)
}

test "so do those who are told of it in the very minute that their two hours are up" {
  var storm = blackout()
  while not storm.happens(:chat, bixbys, 120) { storm.number += 1 }
  var town = five_to_midnight(storm)
  for road in ways_to_leo {
    air_to(edit town, :road(road, false), town.neighbors(bixbys))
  }

  pass_time(edit town, dawn)
  expect_bixbys_stayed(town)
}

test "one way that seems open is enough, even if it's really closed" {
  var storm = blackout()
  storm.road_closes_at[:tannery_road] = -120
  var town = five_to_midnight(storm)
  for road in [Road.main_street, Road.causeway] { town.air(:road(road, false)) }
  pass_time(edit town, 5)
  expect town.place(bixbys) == :driving(Leg { road: :iron_bridge, from: :school_hill }, 0)
}
