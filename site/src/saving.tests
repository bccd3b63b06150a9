// Nothing that the host has done is lost, whatever happens to the tab.
import test_tabs { BrowserTab, css, open_tab, wait }
import ./hosting { clicks_to_sign_off, clock, ring, save_night, saved_night }
import ./station/night { Move }
import ./town/cast { marchettis }

with test_tabs

test "a tab that slept through some moves catches up, and doesn't save over them" {
  tab = open_tab("/")
  newer = saved_night([:air(0), :air(4), :play_record])
  tab.store(:local, "night", newer, is_heard: false)
  tab.click("Play a record")
  expect tab.stored(:local, "night") == newer
  expect clock(tab) == "10:45 PM" and tab.count(css(".air-log li")) == 2
}

// Each of these has a night that the tab knows of, and the clicks that save something from there.
const ways_to_save: List<(List<Move>, List<Text>)> = [
  ([], [css("#line-1"), "Put on air"]),
  ([], [css("#line-1"), "Hang up"]),
  ([], [css("#line-1"), "Can you see Ridge Road?"]),
  ([:air(2)], ["Correct: Ridge Road is closed", "Read it on air"]),
  ([:air(2)], ["Repeat: Ridge Road is closed", "Read it on air"]),
  ([], ["Phone book", css(".listing", showing: "Marchetti")]),
  ([:ring(marchettis)], ["Would you look in on Orpha Ames?"]),
  ([:ring(marchettis)], ["Hang up"]),
  ([:ring(marchettis)], [css("#line-1")]),
  ([], clicks_to_sign_off),
  ([:sign_off], ["Try this storm again"]),
  ([:sign_off], ["Host another storm"]),
]

test "nothing is saved over a night that this tab hasn't shown" {
  set_time_limit(120s)
  (moves, clicks) = ways_to_save[each(0..ways_to_save.size)]
  tab = open_tab("/")
  save_night(tab, moves)
  newer = saved_night([:play_record, :play_record], storm: 2)
  tab.store(:local, "night", newer, is_heard: false)
  for target in clicks { tab.click(target) }
  expect tab.stored(:local, "night") == newer
  expect clock(tab) == "10:30 PM"
}

test "the show goes on while storage is full, and all of it is saved once there's room" {
  tab = open_tab("/")
  tab.click("Play a record")
  tab.set_storage_full(true)
  for key in ["1", "a", "r"] { tab.press(key) }
  expect clock(tab) == "10:45 PM"
  tab.set_storage_full(false)
  tab.press("r")
  tab.reload()
  expect clock(tab) == "11:00 PM" and tab.count(css(".air-log li")) == 1
}

test "a question about signing off doesn't carry over to the next storm" {
  (one, other) = (open_tab("/"), open_tab("/"))
  one.click("Sign off")
  expect one.is_visible("Play records until dawn")
  for target in clicks_to_sign_off + ["Host another storm"] {
    other.click(target)
    wait(1s)
  }

  expect not one.is_visible("Play records until dawn")
}

test "a reload in the middle of a call finds them still on the phone, and the book as it was" {
  set_time_limit(120s)
  tab = open_tab("/")
  ring(tab, "Marchetti")
  tab.reload()
  expect tab.texts(css(".desk h2")) == ["Gina Marchetti at home on North Hill"]
  expect clock(tab) == "10:10 PM"
  tab.click("Would you look in on Orpha Ames?")
  parts = css(".clock, .phone, .desk, .papers li")
  shown = tab.texts(parts)
  tab.reload()
  expect tab.texts(parts) == shown
    and tab.texts(css(".notepad li span")) == ["Orpha Ames is all right"]
  tab.press("b")
  expect tab.texts(css(".penciled")) == ["10:00 PM, Gina Marchetti answered"]
}

const ways_to_end: List<List<Text>> = [
  ["Hang up"],
  [css("#line-1"), "Hold"],
  ["Phone book", css(".listing", showing: "Thibault")],
]

test "a call that was ended by hanging up, or by picking up a line, doesn't come back" {
  set_time_limit(120s)
  tab = open_tab("/")
  save_night(tab, [:ring(marchettis)])
  expect tab.has_text(css(".desk"), "Gina")
  for target in ways_to_end[each(0..ways_to_end.size)] { tab.click(target) }
  expect not tab.has_text(css(".desk"), "Gina")
  tab.reload()
  expect not tab.has_text(css(".desk"), "Gina") and clock(tab) == "10:10 PM"
}

test "two tabs share the host's own call" {
  (one, other) = (open_tab("/"), open_tab("/"))
  ring(one, "Marchetti")
  wait(1s)
  other.click("Would you look in on Orpha Ames?")
  wait(1s)
  expect one.count(css(".exchange")) == 1 and clock(one) == "10:15 PM"
  one.press("2")
  wait(1s)
  expect other.count(css(".question")) == 0
}

// Under other rules, the same moves would find other callers on the lines. So they do in another
// storm, which stands in here for a later version of the game.
fn reload_with_other_callers(tab: BrowserTab, storm: Int) {
  saved = tab.stored(:local, "night") else panic("a move was made")
  tab.store(:local, "night", saved.replace(`"storm":1,`, "\"storm\":{storm},"))
  tab.reload()
  expect tab.has_text(css(".booth > footer"), "Storm no. {storm}.")
}

test "a night that was saved by another version still has what the host aired" {
  tab = open_tab("/")
  for key in ["4", "a"] { tab.press(key) }
  reload_with_other_callers(tab, 2)
  expect tab.texts(css(".air-log li span")) == ["Cider Lane is closed"]
}

test "whoever is on the lines after a reload, the clock and the on-air log are as they were left" {
  set_time_limit(120s)
  tab = open_tab("/")
  tab.click(css("#line-2"))
  for target in ["Can you see Ridge Road?", "Read out: Ridge Road is open", "Read it on air"] {
    tab.click(target)
  }

  for key in ["1", "q", "a", "5", "h", "3", "a", "r"] { tab.press(key) }
  for target in ["Correct: Ridge Road is closed", "Read it on air"] { tab.click(target) }
  parts = css(".clock, .air-log li")
  left = tab.texts(parts)
  reload_with_other_callers(tab, each(2..=5))
  expect left.size == 5 and tab.texts(parts) == left

  // The show can go on from there, and be saved again.
  for key in ["6", "a"] { tab.press(key) }
  everything = css(".clock, .phone, .papers li")
  shown = tab.texts(everything)
  tab.reload()
  expect tab.texts(everything) == shown
}

test "a repeat is still a repeat of the same words, whoever is on the lines after a reload" {
  tab = open_tab("/")
  for key in ["4", "a"] { tab.press(key) }
  for target in ["Repeat: Cider Lane is closed", "Read it on air"] { tab.click(target) }
  reload_with_other_callers(tab, 2)
  expect tab.texts(css(".air-log li :is(small, span)"))
    == ["10:00 PM · repeated 10:15 PM", "Cider Lane is closed"]
  expect clock(tab) == "10:20 PM"
}

test "two tabs that both have a repeat on the desk read it only once" {
  (one, other) = (open_tab("/"), open_tab("/"))
  for key in ["4", "a"] { one.press(key) }
  wait(1s)
  one.click("Repeat: Cider Lane is closed")
  other.click("Repeat: Cider Lane is closed")
  one.press("a")
  other.press("a")
  wait(1s)
  expect clock(one) == "10:20 PM" and clock(other) == "10:20 PM"
  expect other.texts(css(".air-log small")) == ["10:00 PM · repeated 10:15 PM"]
}

// The other tests have their saves written for them, so this one holds the format still.
test "every kind of move is read as it has always been written, and the storm can be left out" {
  saved = `{"moves":[{"air":4},{"ask":[0,"press"]},{"hang_up":0},{"correct":0},{"repeat":1},`
    + `{"ring":4},{"ask_answerer":{"look_in":5}},"ring_off",{"read_note":0},"play_record"]}`
  tab = open_tab("/")
  tab.store(:local, "night", saved)
  expect clock(tab) == "11:05 PM" and tab.has_text(css(".booth > footer"), "Storm no. 1.")
  expect tab.texts(css(".air-log small"))
    == ["10:45 PM", "10:20 PM · correction · repeated 10:25 PM", "10:00 PM"]
  tab.store(:local, "night", `{"moves":["sign_off"]}`)
  expect tab.texts(css("h1")) == ["72 of 145 are warm at sunrise."]
}

// This was saved by the game as it stood before people acted on what they know.
const night_from_older_rules = `{"storm":1,"moves":[{"ask":[0,"press"]},{"air":0},{"air":1},`
  + `{"ask":[2,"press"]},{"air":2},{"air":3},{"ask":[4,"press"]},{"air":4},{"air":5},`
  + `{"ask":[0,"press"]},{"air":0},{"air":1},{"ask":[2,"press"]},{"air":2},{"air":3},`
  + `{"ask":[4,"press"]},{"air":4},{"air":5},{"ask":[0,"press"]},{"air":0},{"air":1},`
  + `{"ask":[2,"press"]},{"air":2},{"air":3}],"aired":[[1,{"room":["farm",{"beds":8}]}],`
  + `[2,{"welfare":[41,{"needs_visit":false}]}],[4,{"road":["ridge_road",false]}],`
  + `[5,{"road":["cider_lane",false]}],[7,{"room":["grange",{"beds":26}]}],`
  + `[8,{"welfare":[53,{"needs_visit":false}]}],[10,{"road":["ridge_road",true]}],`
  + `[11,{"welfare":[28,{"needs_visit":false}]}],[13,{"power":true}],`
  + `[14,{"road":["sugarbush_road",false]}],[16,{"room":["grange",{"beds":19}]}],`
  + `[17,{"welfare":[28,"safe"]}],[19,{"room":["diner",{"beds":11}]}],`
  + `[20,{"road":["ridge_road",true]}],[22,{"welfare":[23,{"needs_visit":true}]}],`
  + `[23,{"power":true}]]}`

test "a night that was really saved under older rules opens with its clock and its log" {
  tab = open_tab("/")
  tab.store(:local, "night", night_from_older_rules)
  tab.reload()
  expect clock(tab) == "2:40 AM"
  expect tab.texts(css(".air-log li :is(small, span, s)")).chunks(2).map(row => row.join(" ")) == [
    "2:25 AM The power is coming back soon",
    "2:10 AM Amos Gault needs checking on, at number 3 at Quarry End",
    "1:50 AM Ridge Road is open",
    "1:35 AM Rosie's Diner has room for 11",
    "1:15 AM The LaRoches are all right",
    "1:00 AM The Grange hall has room for 19",
    "12:40 AM Sugarbush Road is closed",
    "12:25 AM The power is coming back soon",
    "12:05 AM The LaRoches need checking on",
    "11:50 PM Ridge Road is open",
    "11:30 PM Alma Sprague needs checking on",
    "11:15 PM The Grange hall has room for 26",
    "10:55 PM Cider Lane is closed",
    "10:40 PM Ridge Road is closed",
    "10:20 PM Everett Quimby needs checking on",
    "10:05 PM The Thibault farm has room for 8",
  ]
}
