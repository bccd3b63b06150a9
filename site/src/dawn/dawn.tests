import test_tabs { BrowserTab, css, open_tab, wait }
import ../hosting { clock, repeat_gym, ring, save_night, sign_off }
import ../station/night { Move, replay }
import ../station/switchboard { Line }
import ../town/cast { delgados, marchettis, orpha, sorensens, thibaults }
import ../town/roster { HouseholdId, every_household, families, shelter_at }
import ../town/routes { Leg }
import ../town/town { Town }
import ../words/names { capitalized, whereabouts }
import ./spots { position }

with test_tabs

// The Thibaults' offer goes out unquestioned, then the gym's, and then nothing more.
fn host_a_short_show() -> BrowserTab {
  tab = open_tab("/")
  for line in ["#line-1", "#line-5"] {
    tab.click(css(line))
    tab.click("Put on air")
  }

  sign_off(tab)
  tab
}

fn town_after_short_show() -> Town { replay(1, [:air(0), :air(4), :sign_off]).town }

fn count_people(is_counted: fn(Int) -> Bool) -> Int {
  var total = 0
  for id, family in families {
    if is_counted(id) { total += family.names.size }
  }

  total
}

test "signing off can be called off" {
  tab = open_tab("/")
  tab.click("Sign off")
  tab.click("Stay on the air")
  expect clock(tab) == "10:00 PM"
}

test "a host who says nothing gets just the silent night" {
  tab = open_tab("/")
  sign_off(tab)
  expect tab.texts(css("h1")) == ["72 of 145 are warm at sunrise."]
  expect tab.has_text(css(".comparison"), "spent 522 hours")
  expect tab.texts(css(".totals li")) == [
    "48 Warm at home", "24 In a shelter", "0 With neighbors", "64 In a cold house",
    "9 Out on the ice",
  ]
}

test "the gym's offer, a record and line 3 leave 97 warm, after 336 hours of cold" {
  tab = open_tab("/")
  for key in ["5", "a", "r", "3", "a"] { tab.press(key) }
  sign_off(tab)
  expect tab.texts(css("h1")) == ["97 of 145 are warm at sunrise."]
  expect tab.has_text(css(".comparison"), "spent 336 hours")
}

test "the headline sets the host's night against the silent one" {
  (tab, town) = (host_a_short_show(), town_after_short_show())
  warm = count_people(id => town.is_warm(id))
  var minutes = 0
  for frame in 0..96 {
    minutes += 5 * count_people(id => not town.households[id].trail[frame].is_warm)
  }

  expect warm > 72 and tab.texts(css("h1")) == ["{warm} of 145 are warm at sunrise."]
  expect tab.has_text(css(".comparison"), "spent {(F64(minutes) / 60.0).round().to_fixed(0)} hours")
  expect tab.has_text(css(".comparison"), "been 522 hours, with 72 warm")
}

test "the pages of the roll call name each resident once" {
  tab = host_a_short_show()
  var names = tab.texts(css(".roll tbody tr > :first-child"))
  while not tab.is_disabled("Next page") {
    tab.click("Next page")
    names += tab.texts(css(".roll tbody tr > :first-child"))
  }

  expect names.sorted()
    == families.flat_map(family => family.names.map(name => "{family.surname}, {name}")).sorted()
}

test "the roll call says where someone was found, and how long they were cold" {
  tab = host_a_short_show()

  // North Hill is dark from the start, and nobody thought of her.
  tab.type(css(".roll input[type=search]"), "Orpha")
  wait(1s)
  expect tab.texts(css(".roll tbody tr > *"))
    == ["Ames, Orpha", "North Hill", "In a cold house", "At home on North Hill", "8 h"]
}

// The host airs each line in turn. In storm 24 that ends with people in all five fates, with an old
// person who was taken along, and with a family getting in at a shelter in the last five minutes.
fn host_a_busy_night() -> (BrowserTab, Town) {
  var night = replay(24, []), moves = List<Move>()
  for turn in 0..32 {
    line = Line(turn % 6)
    move: Move = if night.allows(:air(line)) { :air(line) } else { :play_record }
    night.play(move)
    moves.push(move)
  }

  entries = night.town.households.flat_map(household => household.diary)
  expect entries.any(entry => entry.event is :left_with(_))
  expect entries.any(entry => entry.at == 480 and entry.event is :admitted(_))
  tab = open_tab("/")
  save_night(tab, moves, storm: 24)
  tab.reload()
  (tab, night.town)
}

// This goes by the town itself, and not by its record of the night.
fn true_fate(town: Town, id: HouseholdId) -> Text {
  match town.place(id) {
    :indoors(_) if not town.is_warm(id) => "In a cold house"
    :indoors(address) if address == id => "Warm at home"
    :indoors(address) if shelter_at(address) is none => "With neighbors"
    :indoors(_) => "In a shelter"
    else => "Out on the ice"
  }
}

test "after a busy night, the totals and the map count everyone as they really are" {
  (tab, town) = host_a_busy_night()
  fates = [
    ("warm_at_home", "Warm at home", 39),
    ("in_shelter", "In a shelter", 52),
    ("with_neighbors", "With neighbors", 5),
    ("in_cold_house", "In a cold house", 32),
    ("on_the_ice", "Out on the ice", 17),
  ]
  expect tab.texts(css(".totals li")) == fates.map(((_, label, people)) => "{people} {label}")
  for (name, label, people) in fates {
    expect count_people(id => true_fate(town, id) == label) == people
    expect tab.count(css(".resident.fate-{name}")) == people
  }
}

test "after a busy night, every row of the roll call says how and where that person really is" {
  (tab, town) = host_a_busy_night()
  var rows = List<Text>()
  loop {
    for cells in tab.texts(css(".roll tbody tr > *")).chunks(5) {
      rows.push("{cells[0]}: {cells[2]}, {cells[3]}")
    }

    if tab.is_disabled("Next page") { break }
    tab.click("Next page")
  }

  var expected = List<Text>()
  for id, family in families {
    found = "{true_fate(town, id)}, {capitalized(whereabouts(id, town.place(id)))}"
    for name in family.names { expected.push("{family.surname}, {name}: {found}") }
  }

  expect rows.sorted() == expected.sorted()
}

test "the same storm starts the same way again, and another one doesn't" {
  tab = host_a_short_show()
  tab.click("Try this storm again")
  expect tab.has_text(css("#line-2"), "Everett Quimby") and tab.count(css(".air-log li")) == 0
  sign_off(tab)
  tab.click("Host another storm")
  expect clock(tab) == "10:00 PM" and not tab.has_text(css("#line-2"), "Everett Quimby")
}

test "the map has a dot for everyone, and shows the true state of things at any hour" {
  (tab, town) = (host_a_short_show(), town_after_short_show())
  for (frame, time, closed_roads) in [(0, "10:00 PM", 2), (20, "11:40 PM", 3), (96, "6:00 AM", 5)] {
    tab.type("Time of night", "{frame}")
    cold = count_people(id => not town.households[id].trail[frame].is_warm)
    expect tab.texts(css(".timeline time")) == [time] and tab.is_visible("{cold} in the cold")
    expect tab.count(css(".resident")) == 145 and tab.count(css(".barrier")) == closed_roads
    expect tab.count(css(".resident.fate-in_cold_house, .resident.fate-on_the_ice")) == cold
    expect (tab.attribute(css(".timeline > svg polygon"), "points") else "").contains(
      " {frame},-{cold} "
    )
  }

  // Nine woodstoves and seven shelters are still going at dawn.
  expect tab.count(css(".building.heated")) == 16
  expect tab.is_visible("73 if you'd said nothing")
  expect (tab.attribute(css(".timeline polyline"), "points") else "").ends_with(" 96,-73")
}

test "the replay starts at ten, can be paused, and stops at dawn" {
  tab = host_a_short_show()
  tab.click("Replay the night")
  wait(3100ms)
  tab.click("Pause")
  wait(2s)
  expect tab.texts(css(".timeline time")) == ["11:00 PM"]
  tab.click("Replay the night")
  wait(30s)
  expect tab.texts(css(".timeline time")) == ["6:00 AM"] and tab.is_visible("Replay the night")
}

test "a replay that's left running doesn't carry over to the next dawn" {
  tab = host_a_short_show()
  tab.click("Replay the night")
  tab.click("Try this storm again")
  sign_off(tab)
  wait(1s)
  expect tab.texts(css(".timeline time")) == ["6:00 AM"]
}

test "a household can be followed from the map, the list or the roll call" {
  tab = host_a_short_show()
  tab.click("Ames, Orpha")
  expect tab.texts(css(".ending")) == ["Orpha. Found at home on North Hill. Time in the cold: 8 h."]
  tab.click(css("#address-0"))
  expect tab.attribute(css(".followed"), "transform") == "translate(125.0 135.0)"
  at_the_door = tab.texts(css(".entries li"))
  expect at_the_door.size == 10
  tab.click("Show everything they heard")
  expect tab.texts(css(".entries li"))
    == [
      "10:00 PM Heard on the radio that the Thibault farm has plenty of room.",
      "10:15 PM Heard on the radio that the school gym has plenty of room.",
    ] + at_the_door
  tab.click(css(".entries li:nth-child(2) button"))
  expect tab.texts(css(".timeline time")) == ["10:15 PM"]
  tab.type("Household", "The Keenes")
  expect tab.has_text(css(".ending"), "Dale, Joanne, Cody, Beth.")
}

test "a broadcast starts with its listeners on the map, and has spread by dawn" {
  (tab, town) = (host_a_short_show(), town_after_short_show())
  offer = town.broadcasts[1]
  listening = count_people(id => offer.audience.has(id))
  told = count_people(id => offer.has_reached(id)) - listening
  went = count_people(
    id => town.households[id].diary.any(entry => entry.event == :set_out(:shelter(:gym), 1))
  )
  tab.click("Your broadcasts")
  expect tab.texts(css(".entries small"))[1]
    == "{listening} listening, {told} told later, {went} set out"
  tab.click(css(".entries li:last-child button"))
  expect tab.count(css(".resident.by-radio")) == listening
    and tab.count(css(".resident.by-neighbor")) == 0
  tab.type("Time of night", "96")
  expect tab.count(css(".resident.by-neighbor")) == told
  expect tab.count(css(".resident.unaware")) == 145 - listening - told
}

test "dawn marks the rumor as untrue, and not the eyewitness" {
  tab = open_tab("/")
  for line in ["#line-3", "#line-4"] {
    tab.click(css(line))
    tab.click("Put on air")
  }

  sign_off(tab)
  tab.click("Your broadcasts")
  expect tab.texts(css(".entries button > span"))
    == ["Ridge Road is closed untrue", "Cider Lane is closed"]
}

test "a resident's dot moves from their home to where they sheltered" {
  tab = host_a_short_show()

  // The third dot is Dale Keene's, who by 11:40 has walked to the farm at (125, 135).
  dale = css(".followed + circle + circle + circle")
  tab.type("Time of night", "20")
  expect (tab.attribute(dale, "style") else "").contains("120px 113px")
  tab.type("Time of night", "0")
  expect (tab.attribute(dale, "style") else "").contains("174px 125px")
}

test "the map shows where a driver turned round, even on a false rumor" {
  tab = open_tab("/")

  // At 10:30 the Keenes are five minutes along Ridge Road, bound for the gym.
  save_night(tab, [:air(4), :play_record, :air(2), :sign_off])
  tab.reload()
  tab.type("Household", "The Keenes")
  tab.click("10:35 PM Turned round on Ridge Road, when the car radio said that it was closed.")
  spot = position(:driving(Leg { road: :ridge_road, from: :north_hill }, 5))
  expect tab.attribute(css(".turn"), "transform") == spot.translation()
  tab.type("Time of night", "6")
  expect tab.count(css(".turn")) == 0
  expect tab.attribute(css(".followed"), "transform") == spot.translation()
}

fn orphas_rows(tab: BrowserTab) -> List<Text> {
  tab.type(css(".roll input[type=search]"), "Orpha")
  wait(1s)
  tab.texts(css(".roll tbody tr > *"))
}

fn story_shown(tab: BrowserTab, household: Str) -> List<Text> {
  tab.type("Household", household)
  tab.texts(css(".entries li"))
}

test "an old person who was fetched is listed once, with the neighbors, and both stories tell of it" {
  set_time_limit(120s)
  tab = open_tab("/")
  ring(tab, "Marchetti")
  tab.click("Would you look in on Orpha Ames?")
  expect clock(tab) == "10:15 PM"
    and tab.texts(css(".notepad li span")) == ["Orpha Ames is all right"]
  expect tab.count(css(".question")) == 3 and not tab.has_text(css(".questions"), "Orpha")
  sign_off(tab)
  expect orphas_rows(tab) == [
    "Ames, Orpha",
    "North Hill",
    "With neighbors",
    "At the Marchetti house on North Hill",
    "10 min",
  ]
  expect story_shown(tab, "The Marchettis")
    == ["10:10 PM Looked in on Orpha Ames, who was cold, and fetched Orpha to the Marchetti house."]
  expect story_shown(tab, "Orpha Ames") == [
    "10:00 PM No power, and no heat, at the Ames house.",
    "10:10 PM Was fetched to the Marchetti house by the Marchettis, who had come to look in.",
  ]
  expect tab.attribute(css(".followed"), "transform")
    == position(:indoors(marchettis)).translation()
}

test "an appeal that's never read out brings nobody to the door" {
  set_time_limit(120s)
  tab = open_tab("/")
  ring(tab, "Hatch")
  tab.click("Would you look in on Orpha Ames?")
  expect tab.texts(css(".notepad li span"))
    == ["Orpha Ames needs checking on, at number 37 on North Hill"]
  sign_off(tab)
  expect orphas_rows(tab)
    == ["Ames, Orpha", "North Hill", "In a cold house", "At home on North Hill", "8 h"]
  expect story_shown(tab, "Orpha Ames")[1..]
    == ["10:10 PM The Hatches looked in, and passed on the news."]
  expect story_shown(tab, "The Marchettis").is_empty()
}

test "the map traces someone from their own door, even if they were fetched on the stroke of ten" {
  tab = open_tab("/")
  for target in [css("#line-1"), "Would you look in on Orpha Ames?"] { tab.click(target) }
  sign_off(tab)
  tab.type("Household", "Orpha Ames")
  points =
    (tab.attribute(css(".footsteps"), "points") else "").split(' ').list().map(point => "{point}")
  (home, farm) = (position(:indoors(orpha)), position(:indoors(thibaults)))
  expect Set.of(points) == Set.of([home, farm].map(spot => "{spot.x.round()},{spot.y.round()}"))
  expect tab.attribute(css(".followed"), "transform") == farm.translation()
}

test "ringing a house at five to six brings dawn" {
  tab = open_tab("/")
  moves = List.filled(31, Move.play_record) + [Move.ring(orpha)]
  save_night(tab, moves)
  expect clock(tab) == "5:55 AM"
  ring(tab, "Ames, Orpha")
  expect tab.texts(css("h1")) == ["72 of 145 are warm at sunrise."]
}

fn host_a_show_with_a_repeat() -> BrowserTab {
  tab = open_tab("/")
  for key in ["5", "a", "r"] { tab.press(key) }
  for target in [repeat_gym, "Read it on air"] { tab.click(target) }
  sign_off(tab)
  tab
}

test "a story tells of a repeated broadcast once, when they first learned it" {
  tab = host_a_show_with_a_repeat()
  tab.click("Show everything they heard")
  news = "that the school gym has plenty of room."
  story = story_shown(tab, "The Sorensens")
  expect story.filter(line => line.ends_with(news)) == ["10:30 PM Heard on the radio {news}"]
  expect story.has("10:35 PM Set out for the school gym.")
  expect story_shown(tab, "The Delgados").filter(line => line.ends_with(news))
    == ["10:00 PM Heard on the radio {news}"]
}

test "a repeated broadcast has one row, and its figures and its map count each household once" {
  (tab, town) =
    (host_a_show_with_a_repeat(), replay(1, [:air(4), :play_record, :repeat(0), :sign_off]).town)
  offer = town.broadcasts[0]
  again = offer.repeats[0].audience
  expect again.has(sorensens) and not offer.audience.has(sorensens)
  expect again.has(delgados) and offer.audience.has(delgados)

  before = replay(1, [:air(4), :play_record]).town.broadcasts[0]
  at_first = count_people(id => offer.audience.has(id))
  caught_up = count_people(id => again.has(id) and not before.has_reached(id))
  expect caught_up == 14
  listening = at_first + caught_up
  told = count_people(id => offer.has_reached(id)) - listening
  sent = every_household.filter(
    id => town.households[id].diary.any(entry => entry.event == :set_out(:shelter(:gym), 0))
  )
  expect sent.has(sorensens)

  tab.click("Your broadcasts")
  expect tab.texts(css(".entries button > *")) == [
    "10:00 PM",
    "The school gym has plenty of room",
    "repeated 10:30 PM",
    "{listening} listening, {told} told later, {count_people(id => sent.has(id))} set out",
  ]
  for (frame, by_radio) in [(5, at_first), (6, listening), (96, listening)] {
    tab.type("Time of night", "{frame}")
    expect tab.count(css(".resident.by-radio")) == by_radio
  }

  expect tab.count(css(".resident.by-neighbor")) == told and tab.count(css(".resident")) == 145
}

test "a repeat at five to six brings dawn, which lists the time of each repeat" {
  tab = open_tab("/")
  moves = [Move.air(4), :repeat(0), :repeat(0)] + List.filled(30, Move.play_record)
  save_night(tab, moves)
  expect clock(tab) == "5:55 AM"
  for target in [repeat_gym, "Read it on air", "Your broadcasts"] { tab.click(target) }
  expect tab.texts(css(".timeline time")) == ["6:00 AM"] and tab.count(css(".entries li")) == 1
  expect tab.texts(css(".entries small"))[0] == "repeated 10:15 PM, 10:20 PM, 5:55 AM"
}

// The gym's offer goes out at ten, and the false alarm about the dam at 3:15.
fn host_a_false_alarm() -> BrowserTab {
  tab = open_tab("/")
  moves = [Move.air(4)] + List.filled(20, Move.play_record) + [Move.air(1), :sign_off]
  save_night(tab, moves)
  tab
}

test "those who fled the dam are counted under it, and still under the offer that they followed" {
  tab = host_a_false_alarm()
  tab.click("Your broadcasts")
  rows = tab.texts(css(".entries small"))
  expect rows[0].ends_with(", 92 set out") and rows[1] == "50 listening, 23 told later, 7 set out"
}

test "their stories tell of the dam, unlike those of people who heard it on the road" {
  tab = host_a_false_alarm()
  for surname in ["Tran", "Ostrow"] {
    expect story_shown(tab, "The {surname}s")[1..4] == [
      "3:15 AM Heard on the radio that the dam is giving way.",
      "3:20 AM Left the {surname} house because of the dam.",
      "3:20 AM Set out for the school gym.",
    ]
  }

  for household in ["The Doyles", "The Bixbys"] {
    expect not story_shown(tab, household).any(line => line.contains("the dam"))
  }
}

const quiet_night = "They had a quiet night, and never left the warm."

test "a swamped keeper's story tells of everyone who came to the door" {
  tab = open_tab("/")
  for key in ["1", "a"] { tab.press(key) }
  sign_off(tab)
  story = story_shown(tab, "The Thibaults")
  expect not tab.is_visible(quiet_night) and story.size > 4
  expect story[..4] == [
    "10:25 PM Let in the Keenes.",
    "10:45 PM Let in the Hatches.",
    "10:55 PM Turned away the Sorensens, for lack of beds.",
    "11:05 PM Turned away the Burkes, for lack of beds.",
  ]
}

test "a household with nothing to tell had a quiet night, whatever it heard" {
  tab = open_tab("/")
  if each(false, true) {
    for key in ["1", "a"] { tab.press(key) }
  }

  sign_off(tab)
  expect story_shown(tab, "The Marchettis").is_empty() and tab.is_visible(quiet_night)
}

test "a keeper's story has those who came to the door in order among its own doings" {
  tab = open_tab("/")
  save_night(tab, [], storm: 4)
  for key in ["6", "a", "6", "a"] { tab.press(key) }
  sign_off(tab)
  story = story_shown(tab, "The Dunleavys")
  first = story.find("2:55 AM Turned away the Burkes, for lack of beds.") else panic("they came")
  expect story[first + 1..first + 4] == [
    "3:10 AM The heat failed at the school gym.",
    "3:35 AM Turned away the Tuttles, for lack of heat.",
    "4:10 AM Set out for the Pruitt house.",
  ]
}

test "dawn opens on whoever did the most, and not on a keeper with a busy door" {
  tab = open_tab("/")
  for key in ["5", "a"] { tab.press(key) }
  sign_off(tab)
  opening_story = tab.texts(css(".entries li"))
  expect story_shown(tab, "The Dunleavys").size == 25
  expect story_shown(tab, "The Doyles") == opening_story and opening_story.size == 11
}

test "a stove's owner tells of fetching an old person, whose relatives find that he has left" {
  tab = open_tab("/")
  for key in ["1", "a", "2", "a", "5", "a"] { tab.press(key) }
  sign_off(tab)
  expect story_shown(tab, "The Bells") == ["11:55 PM Fetched Everett Quimby in by the stove."]
  story = story_shown(tab, "The Fisks")
  search = story.find("1:50 AM Found that Everett Quimby had already left.") else panic("they went")
  expect story[search + 1] == "1:55 AM Gave up, and made for home."
}

test "a true offer that's corrected is marked full, and dawn calls neither broadcast untrue" {
  tab = open_tab("/")
  for key in ["5", "a"] { tab.press(key) }
  tab.click("Correct: The school gym has plenty of room")
  expect tab.texts(css(".script")) == [
    "“A correction, folks, and I'm sorry for it. Whatever you heard here earlier, the school gym can't take anyone. Please tell your neighbors.”",
  ]
  tab.click("Read it on air")
  expect tab.texts(css(".pin.shut :is(.beds, .shelter)")) == ["full", "School gym"]
  sign_off(tab)
  tab.click("Your broadcasts")
  expect tab.texts(css(".entries button > :is(span, small)")) == [
    "The school gym has plenty of room", "116 listening, 23 told later",
    "The school gym can't take anyone", "116 listening, 23 told later",
  ]
  expect tab.has_text(css(".comparison"), "spent 509 hours")
}

test "a night of nothing but records says so, and the last storm is followed by the first" {
  tab = open_tab("/")
  save_night(tab, [], storm: 9999)
  sign_off(tab)
  expect tab.has_text(css("header .eyebrow"), "storm no. 9999")
  tab.click("Your broadcasts")
  expect tab.is_visible("You aired nothing but records.")
  tab.click("Host another storm")
  expect tab.has_text(css(".booth > footer"), "Storm no. 1.") and clock(tab) == "10:00 PM"
}

// README.md walks a newcomer through this, so change the two together.
test "a first night goes as README.md tells it" {
  tab = open_tab("/")
  tab.press("1")
  expect tab.texts(css(".desk h2")) == ["Armand Thibault at the Thibault farm on North Hill"]
  expect tab.texts(css(".message")) == ["The Thibault farm has plenty of room"]
  tab.press("a")
  sign_off(tab)
  expect tab.texts(css("h1")) == ["60 of 145 are warm at sunrise."]
  expect tab.is_visible("The town would have been warmer with the radio off.")
  expect tab.has_text(css(".comparison"), "spent 554 hours")
  expect tab.has_text(css(".comparison"), "would have been 522 hours")
  tab.click("Your broadcasts")
  expect tab.texts(css(".entries small")) is [row] and row.ends_with(", 81 set out")

  tab.click("Try this storm again")
  for key in ["1", "q"] { tab.press(key) }
  expect tab.has_text(css(".exchange"), "How many beds are there, really?")
  expect tab.texts(css(".message")) == ["The Thibault farm has room for 8"]
  tab.press("a")
  sign_off(tab)
  expect tab.texts(css("h1")) == ["76 of 145 are warm at sunrise."]
  expect tab.is_visible("All told, the station made little difference.")
  expect tab.has_text(css(".comparison"), "spent 497 hours")
  tab.click("Your broadcasts")
  expect tab.texts(css(".entries small")) is [row] and row.ends_with(", 17 set out")
}
