// One household's night, beside the map.
import ../town/clock { tick, time_of_night }
import ../town/outcome { minutes_cold }
import ../town/roster { every_household, family }
import ../town/town { Town }
import ../words/names { capitalized, duration, household_name, whereabouts }
import ../words/story { story_of }
import ./focus
import ./playback

pub view HouseholdStory(town: Town) {
  var shows_all_talk = false
  live id = focus.household
  live story = story_of(town, @id)

  <p class="muted">"Click any house or person on the map to follow them."</p>
  <select aria-label="Household" value={@id} on.change={focus.follow_household(value)}>
    for choice in every_household.sorted_by(other => family(other).surname) {
      <option value="{choice}">{capitalized(household_name(choice))}</option>
    }
  </select>
  <p class="ending">
    <strong>"{family(@id).names.join(", ")}."</strong>
    " Found {whereabouts(@id, town.place(@id))}. Time in the cold: {duration(minutes_cold(town, @id))}."
  </p>
  <label><input type="checkbox" checked={edit @shows_all_talk}/>"Show everything they heard"</label>
  if @story.all(passage => passage.is_background) {
    <p>"They had a quiet night, and never left the warm."</p>
  }
  <ol class="entries" key={@id}>
    for i, passage in @story key i {
      if passage.is_background and not @shows_all_talk { continue }
      <li>
        <button
          class="plain"
          class.muted={passage.is_background}
          class.to-come={passage.at > playback.minute}
          on.click={playback.seek(passage.at / tick)}
        >
          <time>{time_of_night(passage.at)}</time>
          <span>{passage.text}</span>
        </button>
      </li>
    }
  </ol>
}
