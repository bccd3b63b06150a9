// These play storm 1, in which the first line is the Thibaults, who have eight beds. Line 3 has a
// false rumor that Ridge Road is closed, and line 4 has seen that Cider Lane is.
import test_tabs { css, open_tab }

with test_tabs

test "the show opens at ten with six lines blinking" {
  tab = open_tab("/")
  expect tab.texts(css(".clock time")) == ["10:00 PM"] and tab.is_visible("8 h to dawn")
  expect tab.count(css(".phone .slip")) == 6
  expect tab.texts(css("#line-1")) == ["1 Armand Thibault North Hill Offering the Thibault farm"]
}

test "an offer that's aired unquestioned goes out as plenty of room" {
  tab = open_tab("/")
  tab.click(css("#line-1"))
  tab.click("Put on air")
  expect tab.texts(css(".desk h2")) == ["The Thibault farm has plenty of room"]
  expect tab.texts(css(".clock time")) == ["10:15 PM"] and tab.is_visible("7 h 45 min to dawn")
  expect not tab.has_text(css("#line-1"), "Armand")
}

test "a question takes five minutes, can be asked once, and changes what goes out" {
  tab = open_tab("/")
  tab.click(css("#line-1"))
  tab.click("How many beds are there, really?")
  expect tab.texts(css(".clock time")) == ["10:05 PM"]
  expect tab.texts(css(".question"))
    == ["Can you see Ridge Road? 5 min", "Can you see Sugarbush Road? 5 min"]
  expect tab.texts(css(".message")) == ["The Thibault farm has room for 8"]
  tab.click("Put on air")
  expect tab.texts(css(".desk h2")) == ["The Thibault farm has room for 8"]
}

test "hanging up frees a line at no cost, and it rings again during a record" {
  tab = open_tab("/")
  tab.click(css("#line-3"))
  tab.click("Hang up")
  expect tab.is_disabled(css("#line-3")) and tab.texts(css(".clock time")) == ["10:00 PM"]
  tab.click("Play a record")
  expect not tab.is_disabled(css("#line-3")) and tab.texts(css(".clock time")) == ["10:15 PM"]
}

test "a caller who's put back on hold remembers what was asked" {
  tab = open_tab("/")
  tab.click(css("#line-3"))
  tab.click("Did you see that yourself?")
  tab.click(css("#line-4"))
  expect tab.count(css(".exchange")) == 0
  tab.click(css("#line-3"))
  expect tab.count(css(".exchange")) == 1
}

test "a double click makes only one move" {
  tab = open_tab("/")
  tab.double_click("Play a record")
  expect tab.texts(css(".clock time")) == ["10:15 PM"]
}
