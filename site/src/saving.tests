// Nothing that the host has done is lost, whatever happens to the tab.
import test_tabs { css, open_tab }

with test_tabs

test "a tab that slept through some moves catches up, and doesn't save over them" {
  tab = open_tab("/")
  newer = `{"storm":1,"moves":[{"air":0},{"air":4},"play_record"]}`
  tab.store(:local, "night", newer, is_heard: false)
  tab.click("Play a record")
  expect tab.stored(:local, "night") == newer
  expect tab.texts(css(".clock time")) == ["10:45 PM"] and tab.count(css(".air-log li")) == 2
}
