// These play storm 1, in which line 5 is the gym's offer, and line 3 is a false rumor that Ridge
// Road is closed.
import test_tabs { BrowserTab, css, open_tab, wait }
import ../hosting { clock, repeat_gym, ring }

with test_tabs

fn log_entries(tab: BrowserTab) -> List<Text> {
  tab.texts(css(".air-log li :is(small, span, s)")).chunks(2).map(row => row.join(": "))
}

test "a repeat is shown before it's read, and adds its time to the one entry" {
  tab = open_tab("/")
  for key in ["5", "a", "r"] { tab.press(key) }
  saved = tab.stored(:local, "night")
  script = "“Once more, for those who missed it at 10:00 PM: the school gym has plenty of room.”"
  tab.click(repeat_gym)
  expect tab.texts(css(".script")) == [script] and clock(tab) == "10:30 PM"
  tab.click("Never mind")
  expect log_entries(tab) == ["10:00 PM: The school gym has plenty of room"]
  expect clock(tab) == "10:30 PM" and tab.stored(:local, "night") == saved

  tab.click(repeat_gym)
  tab.press("a")
  expect clock(tab) == "10:35 PM"
  expect log_entries(tab) == ["10:00 PM · repeated 10:30 PM: The school gym has plenty of room"]
  expect tab.texts(css(".script")) == [script] and tab.count(css(".sign.lit")) == 1
}

test "an older entry keeps its place when it's repeated, and is the one that the desk shows" {
  tab = open_tab("/")
  for key in ["5", "a", "3", "a"] { tab.press(key) }
  for target in [repeat_gym, "Read it on air"] { tab.click(target) }
  expect tab.texts(css(".desk :is(.live, h2)"))
    == ["On air at 10:30 PM", "The school gym has plenty of room"]
  expect log_entries(tab) == [
    "10:15 PM: Ridge Road is closed",
    "10:00 PM · repeated 10:30 PM: The school gym has plenty of room",
  ]
}

test "a correction can be repeated twice and then corrected, but what it struck out has no buttons" {
  tab = open_tab("/")
  for key in ["3", "a"] { tab.press(key) }
  for target in ["Correct: Ridge Road is closed", "Read it on air"] { tab.click(target) }
  expect tab.texts(css(".air-log li")).map(entry => entry.ends_with("Correct… Repeat…"))
    == [true, false]
  expect tab.count(css(".air-log button")) == 2
  for time in ["10:20 PM", "10:25 PM"] {
    tab.click("Repeat: Ridge Road is open")
    expect clock(tab) == time
    expect tab.texts(css(".script"))
      == ["“Once more, for those who missed it at 10:15 PM: Ridge Road is open.”"]
    tab.click("Read it on air")
  }

  entries: List<Text> = [
    "10:15 PM · correction · repeated 10:25 PM: Ridge Road is open",
    "10:00 PM: Ridge Road is closed",
  ]
  expect clock(tab) == "10:30 PM" and log_entries(tab) == entries
  for target in ["Correct: Ridge Road is open", "Read it on air"] { tab.click(target) }
  expect log_entries(tab) == ["10:30 PM · correction: Ridge Road is closed"] + entries
  expect tab.texts(css(".air-log s")) == ["Ridge Road is open", "Ridge Road is closed"]
}

test "looking a repeat over leaves the host's own call, and reading it ends the call" {
  set_time_limit(120s)
  tab = open_tab("/")
  for key in ["5", "a"] { tab.press(key) }
  ring(tab, "Marchetti")
  for target in [repeat_gym, "Never mind"] { tab.click(target) }
  expect tab.has_text(css(".desk"), "Gina") and clock(tab) == "10:25 PM"
  for target in [repeat_gym, "Read it on air"] { tab.click(target) }
  expect not tab.has_text(css(".desk"), "Gina")
  tab.reload()
  expect not tab.has_text(css(".desk"), "Gina") and clock(tab) == "10:30 PM"
  expect log_entries(tab) == ["10:00 PM · repeated 10:25 PM: The school gym has plenty of room"]
}

// The log is at its narrowest just above 1050 pixels, where it's still beside the desk.
test "both buttons fit side by side at any width, and the script comes into view" {
  set_time_limit(120s)
  tab = open_tab("/")
  tab.resize(each(320, 390, 1051, 1440), 700)
  for key in ["5", "a"] { tab.press(key) }
  tab.click(repeat_gym)
  wait(1s)
  expect 0.0 <= tab.bounding_box(css(".script")).y < 700.0
  tab.press("a")
  wait(1s)
  entry = tab.bounding_box(css(".air-log li"))
  correct = tab.bounding_box("Correct: The school gym has plenty of room")
  repeat = tab.bounding_box(repeat_gym)
  expect correct.y == repeat.y and entry.x <= correct.x
  expect correct.x + correct.width < repeat.x and repeat.x + repeat.width <= entry.x + entry.width
  expect not tab.overflows_horizontally(css(".air-log"))
    and not tab.overflows_horizontally(css("html"))
}
