// Nothing that the host has done is lost, whatever happens to the tab.
import test_tabs { BrowserTab, css, open_tab, wait }

with test_tabs

test "a tab that slept through some moves catches up, and doesn't save over them" {
  tab = open_tab("/")
  newer = `{"storm":1,"moves":[{"air":0},{"air":4},"play_record"]}`
  tab.store(:local, "night", newer, is_heard: false)
  tab.click("Play a record")
  expect tab.stored(:local, "night") == newer
  expect tab.texts(css(".clock time")) == ["10:45 PM"] and tab.count(css(".air-log li")) == 2
}

// Each of these has a night that the tab knows of, and the clicks that save something from there.
const ways_to_save: List<(Text, List<Text>)> = [
  (`[]`, [css("#line-1"), "Put on air"]),
  (`[]`, [css("#line-1"), "Hang up"]),
  (`[]`, [css("#line-1"), "Can you see Ridge Road?"]),
  (`[{"air":2}]`, ["Correct: Ridge Road is closed", "Read it on air"]),
  (`[]`, ["Sign off", "Play records until dawn"]),
  (`["sign_off"]`, ["Try this storm again"]),
  (`["sign_off"]`, ["Host another storm"]),
]

test "nothing is saved over a night that this tab hasn't shown" {
  set_time_limit(120s)
  (moves, clicks) = ways_to_save[each(0..ways_to_save.size)]
  tab = open_tab("/")
  tab.store(:local, "night", "\{\"storm\":1,\"moves\":{moves}}")
  newer = `{"storm":2,"moves":["play_record","play_record"]}`
  tab.store(:local, "night", newer, is_heard: false)
  for target in clicks { tab.click(target) }
  expect tab.stored(:local, "night") == newer
  expect tab.texts(css(".clock time")) == ["10:30 PM"]
}

test "the show goes on while storage is full, and all of it is saved once there's room" {
  tab = open_tab("/")
  tab.click("Play a record")
  tab.set_storage_full(true)
  for key in ["1", "a", "r"] { tab.press(key) }
  expect tab.texts(css(".clock time")) == ["10:45 PM"]
  tab.set_storage_full(false)
  tab.press("r")
  tab.reload()
  expect tab.texts(css(".clock time")) == ["11:00 PM"] and tab.count(css(".air-log li")) == 1
}

test "a question about signing off doesn't carry over to the next storm" {
  (one, other) = (open_tab("/"), open_tab("/"))
  one.click("Sign off")
  expect one.is_visible("Play records until dawn")
  for target in ["Sign off", "Play records until dawn", "Host another storm"] {
    other.click(target)
    wait(1s)
  }

  expect not one.is_visible("Play records until dawn")
}

// Under other rules, the same moves would find other callers on the lines. So they do in another
// storm, which stands in here for a later version of the game.
fn reload_with_other_callers(tab: BrowserTab, storm: Int) {
  saved = tab.stored(:local, "night") else panic("a move was made")
  tab.store(:local, "night", saved.replace(`"storm":1,`, "\"storm\":{storm},"))
  tab.reload()
  expect tab.has_text(css(".booth > footer"), "Storm no. {storm}.")
}

test "a night that was saved by another version still has what the host aired" {
  tab = open_tab("/")
  for key in ["4", "a"] { tab.press(key) }
  reload_with_other_callers(tab, 2)
  expect tab.texts(css(".air-log li span")) == ["Cider Lane is closed"]
}

test "whoever is on the lines after a reload, the clock and the on-air log are as they were left" {
  set_time_limit(120s)
  tab = open_tab("/")
  tab.click(css("#line-2"))
  for target in ["Can you see Ridge Road?", "Read out: Ridge Road is open", "Read it on air"] {
    tab.click(target)
  }

  for key in ["1", "q", "a", "5", "h", "3", "a", "r"] { tab.press(key) }
  for target in ["Correct: Ridge Road is closed", "Read it on air"] { tab.click(target) }
  parts = css(".clock, .air-log li")
  left = tab.texts(parts)
  reload_with_other_callers(tab, each(2..=5))
  expect left.size == 5 and tab.texts(parts) == left

  // The show can go on from there, and be saved again.
  for key in ["6", "a"] { tab.press(key) }
  everything = css(".clock, .phone, .papers li")
  shown = tab.texts(everything)
  tab.reload()
  expect tab.texts(everything) == shown
}
