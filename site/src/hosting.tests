// The steps that the tests of the page share.
import json
import test_tabs { BrowserTab, css }
import ./station/night { Move }
import ./town/storm { StormNumber }

// In storm 1, line 5 is the gym's offer. This is the button that it leaves in the on-air log.
pub const repeat_gym = "Repeat: The school gym has plenty of room"

pub const clicks_to_sign_off: List<Text> = ["Sign off", "Play records until dawn"]

pub fn clock(tab: BrowserTab) -> Text { tab.texts(css(".clock time")).join("") }

pub fn ring(tab: BrowserTab, name: Str) {
  tab.click("Phone book")
  tab.click(css(".listing", showing: name))
}

pub fn sign_off(tab: BrowserTab) {
  for target in clicks_to_sign_off { tab.click(target) }
}

// The text of a saved night, without the words that it aired.
pub fn saved_night(moves: [Move], storm: StormNumber = 1) -> Text {
  "\{\"storm\":{storm},\"moves\":{json.encode(moves)}}"
}

// The page hears of it as if another tab had saved it, and so catches up at once.
pub fn save_night(tab: BrowserTab, moves: [Move], storm: StormNumber = 1) {
  tab.store(:local, "night", saved_night(moves, storm: storm))
}
