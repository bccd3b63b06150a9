// The town's phone book. All that it knows of the night is what the host has penciled in.
import icons { Icon }
import text_search
import widgets/combobox
import widgets/dialog
import ../game
import ../station/night { Move }
import ../station/outgoing { Attempt }
import ../town/clock { time_of_night }
import ../town/roster { HouseholdId, every_household, family, home_area, is_elder, shelter_at }
import ../words/names { capitalized, first_name, full_name, map_label }

fn listing(address: HouseholdId) -> Text { "{family(address).surname}, {first_name(address)}" }

fn mark(address: HouseholdId) -> Text? {
  if shelter_at(address) is some(shelter) { return "Shelter: {map_label(shelter.title)}" }
  if is_elder(address) { "Old, lives alone" } else { none }
}

// A search looks only at what's printed, and keeps the book's order, which settles who answers.
fn matching(search: Str) -> List<HouseholdId> {
  every_household.filter(address => {
    printed = "{listing(address)} {mark(address) else ""} {home_area(address).title}"
    search.split(' ').list().all(word => text_search.contains(printed, word))
  })
}

expect matching("").size == 54 and matching(" ames  ORPHA") == [5] and matching("st anne") == [30]
expect matching("shelter").size == 9 and matching("alone flats") == [53]

fn penciled(attempt: Attempt) -> Text {
  outcome = if attempt.answerer is some(id) { "{full_name(id)} answered" } else { "no answer" }
  "{time_of_night(attempt.at)}, {outcome}"
}

pub view PhoneBook(on.choose: HouseholdId, on.close) {
  var search = ""
  live found = matching(@search)

  <dialog.Dialog class="phone-book" aria-label="Phone book" on.close={on.close()}>
    <header>
      <hgroup>
        <h2>"Tamarack Falls Telephone Directory"</h2>
        <p>"Ringing a house takes {Move.ring(0).minutes()} minutes, answered or not."</p>
      </hgroup>
      <button aria-label="Close the book" on.click={on.close()}><Icon name={icons.x}/></button>
    </header>
    <combobox.Combobox
      autofocus
      aria-label="Find a house"
      placeholder="Find a name, a shelter or a neighborhood"
      mode={:always_open}
      popup_label="Houses"
      option_class="listing"
      no_options="Nobody of that name is in the book."
      text={@search}
      options={@found}
      on.input={@search = value}
      on.pick={on.choose(value)}
    >
      view heading(address, index) {
        if index == 0 or @found.get(index - 1).map(home_area) != home_area(address) {
          <p class="area">{capitalized(home_area(address).title)}</p>
        }
      }
      view row(address) {
        <span class="name">{listing(address)}</span>
        if mark(address) is some(words) {
          " " <span class="mark" class.alone={is_elder(address)}>{words}</span>
        }
        if game.night.last_attempts.get(address) is some(attempt) {
          " " <span class="penciled">{penciled(attempt)}</span>
        }
      }
    </combobox.Combobox>
    <p class="keys wide-only">
      "Type to find a house. ↑ and ↓ choose, Enter rings, and Escape closes the book."
    </p>
  </dialog.Dialog>
}
