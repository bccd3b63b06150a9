// These play storm 1, in which the first line is the Thibaults, who have eight beds. Line 3 has a
// false rumor that Ridge Road is closed, and line 4 has seen that Cider Lane is.
import test_tabs { css, open_tab, wait }
import ./hosting { clock, save_night, sign_off }
import ./town/geography { Area, Road, Shelter }
import ./words/names { map_label }

with test_tabs

test "the show opens at ten with six lines blinking" {
  tab = open_tab("/")
  expect clock(tab) == "10:00 PM" and tab.is_visible("8 h to dawn")
  expect tab.count(css(".phone .slip")) == 6
  expect tab.texts(css("#line-1")) == ["1 Armand Thibault North Hill Offering the Thibault farm"]
}

test "an offer that's aired unquestioned goes out as plenty of room" {
  tab = open_tab("/")
  tab.click(css("#line-1"))
  tab.click("Put on air")
  expect tab.texts(css(".desk h2")) == ["The Thibault farm has plenty of room"]
  expect clock(tab) == "10:15 PM" and tab.is_visible("7 h 45 min to dawn")
  expect not tab.has_text(css("#line-1"), "Armand")
}

test "a question takes five minutes, can be asked once, and changes what goes out" {
  tab = open_tab("/")
  tab.click(css("#line-1"))
  tab.click("How many beds are there, really?")
  expect clock(tab) == "10:05 PM"
  expect tab.texts(css(".question")) == [
    "Can you see Ridge Road? 5 min",
    "Can you see Sugarbush Road? 5 min",
    "Would you look in on Orpha Ames? 5 min",
  ]
  expect tab.texts(css(".message")) == ["The Thibault farm has room for 8"]
  tab.click("Put on air")
  expect tab.texts(css(".desk h2")) == ["The Thibault farm has room for 8"]
}

test "hanging up frees a line at no cost, and it rings again during a record" {
  tab = open_tab("/")
  tab.click(css("#line-3"))
  tab.click("Hang up")
  expect tab.is_disabled(css("#line-3")) and clock(tab) == "10:00 PM"
  tab.click("Play a record")
  expect not tab.is_disabled(css("#line-3")) and clock(tab) == "10:15 PM"
}

test "a caller who's put back on hold remembers what was asked" {
  tab = open_tab("/")
  tab.click(css("#line-3"))
  tab.click("Did you see that yourself?")
  tab.click(css("#line-4"))
  expect tab.count(css(".exchange")) == 0
  tab.click(css("#line-3"))
  expect tab.count(css(".exchange")) == 1
}

test "a caller whose family sets out during a question answers it, and no more" {
  tab = open_tab("/")
  for key in ["5", "a", "5"] { tab.press(key) }
  notice = "They have to go, and can't answer any more."
  expect tab.count(css(".question")) > 1 and not tab.is_visible(notice)
  tab.press("q")
  expect tab.count(css(".exchange")) == 1 and tab.count(css(".question")) == 0
  expect tab.is_visible(notice) and tab.is_visible("Put on air")
}

test "a caller in a ditch can only be asked where they are, which puts the road in their appeal" {
  tab = open_tab("/")
  for key in ["1", "a", "r", "r", "r", "r", "2"] { tab.press(key) }
  expect tab.texts(css("#line-2 :is(strong, .origin)")) == ["Michael Brennan", "A car phone"]
  expect tab.texts(css(".message")) == ["The Brennans are in a ditch somewhere"]
  expect tab.texts(css(".question")) == ["Where are you, exactly? 5 min"]
  tab.click("Where are you, exactly?")
  expect clock(tab) == "11:20 PM"
  expect tab.texts(css(".message")) == ["The Brennans are in a ditch by Cider Lane"]
}

test "a double click makes only one move" {
  tab = open_tab("/")
  tab.double_click("Play a record")
  expect clock(tab) == "10:15 PM"
}

test "a correction is shown before it's read, and strikes out what it replaces" {
  tab = open_tab("/")
  tab.click(css("#line-3"))
  tab.click("Put on air")
  tab.click("Correct: Ridge Road is closed")
  expect tab.has_text(css(".script"), "Ridge Road is open")
  tab.click("Never mind")
  expect tab.texts(css(".air-log li span")) == ["Ridge Road is closed"]
  tab.click("Correct: Ridge Road is closed")
  tab.click("Read it on air")
  expect tab.texts(css(".air-log small")) == ["10:15 PM · correction", "10:00 PM"]
  expect tab.texts(css(".air-log li span")) == ["Ridge Road is open"]
  expect tab.texts(css(".air-log s")) == ["Ridge Road is closed"]
}

test "what a caller sees goes on the notepad, and stays off the air until it's read" {
  tab = open_tab("/")
  tab.click(css("#line-2"))
  tab.click("Can you see Ridge Road?")
  tab.click("Can you see Cider Lane?")
  expect tab.texts(css(".notepad li span")) == ["Cider Lane is closed", "Ridge Road is open"]
  expect tab.count(css(".air-log li")) == 0
  tab.click("Read out: Ridge Road is open")
  tab.click("Read it on air")
  expect tab.texts(css(".notepad li span")) == ["Cider Lane is closed"]
  expect tab.texts(css(".air-log li span")) == ["Ridge Road is open"]

  tab.click(css("#line-3"))
  expect tab.texts(css(".conflict")) == ["At 10:10 PM you told them that Ridge Road is open."]
  tab.click(css("#line-4"))
  expect tab.count(css(".conflict")) == 0
}

test "a keeper who rang in can fetch an old person, and then counts one bed fewer" {
  tab = open_tab("/")
  tab.click(css("#line-1"))
  tab.click("Would you look in on Orpha Ames?")
  expect clock(tab) == "10:05 PM"
  expect tab.texts(css(".notepad li span")) == ["Orpha Ames is all right"]
  expect tab.count(css(".question")) == 3 and not tab.has_text(css(".questions"), "Orpha")
  expect tab.texts(css(".message")) == ["The Thibault farm has plenty of room"]
  tab.click("How many beds are there, really?")
  expect tab.texts(css(".message")) == ["The Thibault farm has room for 7"]
}

test "the wall map shows what was aired, even if it's false, and nothing else" {
  tab = open_tab("/")
  expect tab.count(css(".barrier")) == 0
  tab.click(css("#line-3"))
  tab.click("Put on air")
  expect tab.attribute(css(".barrier"), "data-road") == "ridge_road"
  tab.click(css("#line-1"))
  tab.click("Put on air")
  tab.click(css("#line-5"))
  expect tab.texts(css(".pin.caller .area")) == ["School Hill"]
  tab.click("How many beds are there, really?")
  tab.click("Put on air")
  expect tab.texts(css(".pin .beds")) == ["lots", "?", "?", "?", "?", "?", "36", "?", "?"]
  tab.click("Correct: Ridge Road is closed")
  tab.click("Read it on air")
  expect tab.count(css(".barrier")) == 0
    and tab.attribute(css("path.open"), "data-road") == "ridge_road"
}

test "the wall map says which road is which" {
  expect open_tab("/").texts(css(".wall-map text")).has("Ridge Road")
}

test "both maps print every road, neighborhood and shelter" {
  tab = open_tab("/")
  map = each(".wall-map", ".town-map")
  if map == ".town-map" { save_night(tab, [:sign_off]) }
  printed = tab.texts(css("{map} text")).join("; ").lower_ascii()
  titles = Road.all.map(road => road.title)
    + Area.all.map(area => area.title)
    + Shelter.all.map(shelter => shelter.title)
  for title in titles { expect printed.contains(map_label(title).lower_ascii()) }
}

test "on a phone, nothing spills sideways and a correction comes into view" {
  tab = open_tab("/")
  tab.resize(390, 700)
  tab.click(css("#line-3"))
  tab.click("Put on air")
  tab.click("Correct: Ridge Road is closed")
  wait(1s)
  expect 0.0 <= tab.bounding_box(css(".script")).y < 700.0
  expect not tab.overflows_horizontally(css("html"))
  sign_off(tab)
  expect not tab.overflows_horizontally(css("html"))
}

test "a reload carries on from the same minute, with the same callers and papers" {
  tab = open_tab("/")
  tab.click(css("#line-2"))
  tab.click("Can you see Ridge Road?")
  tab.click("Put on air")
  parts = css(".clock, .phone, .papers li")
  shown = tab.texts(parts)
  tab.reload()
  expect shown.size == 9 and tab.texts(parts) == shown
}

test "two tabs share one night, and a call that's taken in one leaves the other's desk" {
  (one, other) = (open_tab("/"), open_tab("/"))
  one.click(css("#line-1"))
  other.click(css("#line-1"))
  one.click("Put on air")
  wait(1s)
  expect not other.is_visible("Put on air")
  other.click("Play a record")
  wait(1s)
  expect clock(one) == "10:30 PM" and one.count(css(".air-log li")) == 1
}

test "a damaged save starts a new night" {
  tab = open_tab("/")
  tab.click("Play a record")
  tab.store(
    :local,
    "night",
    each("ice", `{"storm":0}`, `{"moves":[{"air":9}]}`, `{"moves":[{"correct":-1}]}`),
  )
  tab.reload()
  expect clock(tab) == "10:00 PM"
}

test "the show can be run from the keyboard" {
  tab = open_tab("/")

  // The first three find nobody on the line, and the repeats find nothing left to do.
  for key in ["a", "q", "h", "1", "q", "q", "a", "a", "3", "h", "3", "a", "r"] { tab.press(key) }
  expect tab.texts(css(".air-log li span")) == ["The Thibault farm has room for 8"]
  expect clock(tab) == "10:35 PM"
}

test "the handbook opens at its top, and explains ringing out, looking in and repeating" {
  tab = open_tab("/")
  tab.click("How to host")
  expect tab.is_focused(css("dialog h2"))
  for words in ["Ring out.", "Have someone look in.", "Say it again.", "Open the phone book"] {
    expect tab.has_text(css("dialog"), words)
  }
}

test "the keys do nothing while the handbook is open" {
  tab = open_tab("/")
  tab.click("How to host")
  tab.press("r")
  tab.click("Back to the phones")
  expect clock(tab) == "10:00 PM"
}

test "no run of clicks and reloads breaks the page" {
  set_time_limit(120s)
  open_tab("/").run_random_steps(120)
}

test "a whole night can be hosted with the sound on, and ends at dawn" {
  set_time_limit(120s)
  tab = open_tab("/")
  tab.click("Turn sound on")
  for turn in 0..32 {
    expect tab.count(css(".resident")) == 0
    line = turn % 6 + 1
    tab.press("{line}")
    tab.press(if tab.is_disabled(css("#line-{line}")) { "r" } else { "a" })
  }

  expect tab.count(css(".resident")) == 145
  headline = tab.texts(css("h1"))
  tab.reload()
  expect tab.texts(css("h1")) == headline
}

test "the lights go out in the window as the power fails" {
  tab = open_tab("/")
  for lit in [6, 6, 5, 4] {
    expect tab.count(css(`header ellipse[opacity="1"]`)) == lit
    tab.click("Play a record")
  }
}
