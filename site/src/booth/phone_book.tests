// These play storm 1, in which North Hill is dark from the start and the Marchettis have its stove.
import test_tabs { BrowserTab, css, open_tab, wait }
import ../hosting { clock, ring, save_night, sign_off }
import ../town/geography { Area }
import ../town/roster { families }

with test_tabs

// The listings that have something penciled beside them.
fn tries(tab: BrowserTab) -> List<Text> {
  tab.press("b")
  found = tab.texts(css(".listing:has(.penciled)"))
  tab.click("Close the book")
  found
}

test "the book lists all 54 houses by neighborhood, in the order that settles who answers" {
  tab = open_tab("/")
  tab.click("Phone book")
  expect tab.texts(css(".listing .name"))
    == families.map(family => "{family.surname}, {family.names[0]}")
  expect tab.texts(css("[role=listbox] .area")) == Area.all.map(area => capitalized(area.title))
  expect tab.texts(css(".listing"))[30..36] == [
    "Brennan, Michael Shelter: St. Anne's", "Patel, Anjali", "Alden, Warren", "Feldman, Naomi",
    "Cobb, Darlene", "Thayer, Winifred Old, lives alone",
  ]
  expect tab.count(css(".mark")) == 18 and clock(tab) == "10:00 PM"
}

test "the book reads the same in another storm, and later in the night" {
  tab = open_tab("/")
  tab.press("b")
  printed = tab.texts(css("[role=listbox]"))
  save_night(tab, [:air(0), :play_record, :air(4), :air(1)], storm: 7)
  tab.reload()
  tab.press("b")
  expect tab.texts(css("[role=listbox]")) == printed
    and printed.size == 1
    and clock(tab) == "11:00 PM"
}

test "a shelter can be rung and asked how it stands, and reading the note ends the call" {
  set_time_limit(120s)
  tab = open_tab("/")
  holding = tab.texts(css(".phone"))
  ring(tab, "St. Anne's")
  expect tab.texts(css(".desk h2")) == ["Michael Brennan at St. Anne's in the Village"]
  expect tab.texts(css(".pin.caller .area")) == ["The Village"]
  for key in ["a", "q"] { tab.press(key) }
  expect clock(tab) == "10:10 PM" and tab.texts(css(".decision button")) == ["Hang up"]

  tab.click("Can you see St. Anne's?")
  expect clock(tab) == "10:15 PM"
    and tab.texts(css(".notepad li span")) == ["St. Anne's has no heat"]
  expect tab.count(css(".air-log li")) == 0 and tab.texts(css(".phone")) == holding

  // Looking the note over isn't a move.
  for target in ["Read out: St. Anne's has no heat", "Never mind"] { tab.click(target) }
  expect tab.is_visible("Would you look in on Winifred Thayer?")
  for target in ["Read out: St. Anne's has no heat", "Read it on air"] { tab.click(target) }
  expect tab.texts(css(".air-log small")) == ["10:15 PM"] and tab.count(css(".question")) == 0
  expect tries(tab) == ["Brennan, Michael Shelter: St. Anne's 10:00 PM, Michael Brennan answered"]
}

test "choosing a house that's holding picks up its line, and an old person never answers" {
  set_time_limit(120s)
  tab = open_tab("/")
  ring(tab, "Thibault farm")
  expect tab.attribute(css("#line-1"), "aria-pressed") == "true" and tab.is_visible("Put on air")
  expect clock(tab) == "10:00 PM"
  ring(tab, "Ames, Orpha")
  expect clock(tab) == "10:10 PM" and tab.texts(css(".desk h2")) == ["No answer."]
  expect tries(tab) == ["Ames, Orpha Old, lives alone 10:00 PM, no answer"]
  sign_off(tab)
  expect tab.texts(css("h1")) == ["72 of 145 are warm at sunrise."]
  expect tab.has_text(css(".comparison"), "spent 522 hours")
}

test "an empty house sounds just like an old person's, and only the last try is kept" {
  tab = open_tab("/")
  ring(tab, "Ames, Orpha")
  at_home = tab.texts(css(".desk"))
  for target in [css("#line-1"), "Would you look in on Orpha Ames?"] { tab.click(target) }
  ring(tab, "Ames, Orpha")
  expect tab.texts(css(".desk")) == at_home
  expect tries(tab) == ["Ames, Orpha Old, lives alone 10:15 PM, no answer"]
}

test "a visitor answers at an old person's house, and can be asked to look in on him" {
  tab = open_tab("/")
  for _ in 0..15 { tab.press("r") }
  ring(tab, "Quimby")
  expect clock(tab) == "1:55 AM"
  expect tab.texts(css(".desk blockquote"))
    == ["“Hello? No, this is Tom Fisk. We're only visiting. What do you need?”"]
  tab.click("Would you look in on Everett Quimby?")
  expect tab.texts(css(".exchange q")) == [
    "I'll go and knock… Everett is at home and half frozen, and I've no warm place to offer. Somebody should go to number 9 on School Hill.",
  ]
  expect tries(tab) == ["Quimby, Everett Old, lives alone 1:45 AM, Tom Fisk answered"]
}

test "a house can be found, rung and hung up on from the keyboard" {
  set_time_limit(120s)
  tab = open_tab("/")
  tab.press("b")
  expect tab.is_focused("Find a house") and tab.value("Find a house") == ""

  // The booth's own keys are only letters here.
  tab.press("r")
  tab.type("Find a house", "nobody")
  tab.press("enter")
  expect tab.is_visible("Nobody of that name is in the book.") and clock(tab) == "10:00 PM"
  tab.type("Find a house", "village")
  expect tab.texts(css("[role=listbox] .area")) == ["The Village"]
  for key in ["down", "enter"] { tab.press(key) }
  wait(1s)
  expect tab.texts(css(".desk h2")) == ["Anjali Patel at home in the Village"]
  expect tab.is_focused(css(".desk"))
  for key in ["b", "escape"] { tab.press(key) }
  expect tab.count(css(".listing")) == 0 and tab.is_visible("Hang up")
  tab.press("h")
  expect tab.texts(css(".desk h2")) == ["Click."] and clock(tab) == "10:10 PM"
}

test "on a phone, the book fits, its rows suit a finger, and the call comes into view" {
  set_time_limit(120s)
  tab = open_tab("/")
  tab.resize(360, 600)
  tab.click("Phone book")
  wait(1s)
  book = tab.bounding_box(css(".phone-book"))
  expect book.x >= 0.0 and book.x + book.width <= 360.0 and book.y + book.height <= 600.0
  expect not tab.overflows_horizontally(css("[role=listbox]"))
  expect tab.bounding_box(css(".listing", showing: "Keene")).height >= 44.0
  for _ in 0..20 { tab.press("down") }
  wait(1s)
  expect 0.0 <= tab.bounding_box(css(".listing[aria-selected=true]")).y < 560.0
  tab.click(css(".listing", showing: "Varney"))
  wait(1s)
  expect 0.0 <= tab.bounding_box(css(".desk blockquote")).y < 500.0
  expect not tab.overflows_horizontally(css("html"))
}

test "a double click in the book rings once, and doesn't pick up the line that lay under it" {
  tab = open_tab("/")
  tab.click("Phone book")
  tab.double_click(css(".listing", showing: "Keene"))
  expect tab.texts(css(".desk h2")) == ["Dale Keene at home on North Hill"]
    and clock(tab) == "10:10 PM"
}
