// Each broadcast, with how far it got. Choosing one shows it spreading on the map.
import ../town/clock { tick, time_of_night }
import ../town/outcome { Reach, reach, was_false }
import ../town/town { Town }
import ../words/scripts { headline }
import ./focus
import ./playback

pub view BroadcastList(town: Town) {
  <p class="muted">
    if town.broadcasts.is_empty() {
      "You aired nothing but records."
    } else {
      "Choose one, and then replay the night to watch it spread."
    }
  </p>
  <p class="key">
    <span class="swatch by-radio">"Was listening"</span>
    <span class="swatch by-neighbor">"Was told"</span>
    <span class="swatch unaware">"Hasn't heard"</span>
  </p>
  <ol class="entries">
    for index, broadcast in town.broadcasts key index {
      <li>
        <button
          class="plain"
          aria-pressed={focus.broadcast == index}
          on.click={show(index, broadcast.at)}
        >
          <time>{time_of_night(broadcast.at)}</time>
          <span>
            {headline(broadcast.fact)}
            if was_false(broadcast, town.storm) { " " <span class="badge danger">"untrue"</span> }
          </span>
          if not broadcast.repeats.is_empty() {
            <small>
              "repeated {broadcast.repeats.map(repeat => time_of_night(repeat.at)).join(", ")}"
            </small>
          }
          <small>{describe(reach(town, index))}</small>
        </button>
      </li>
    }
  </ol>
}

fn show(index: Int, minute: Int) {
  focus.follow_broadcast(index)
  playback.seek(minute / tick)
}

fn describe(spread: Reach) -> Text {
  heard = "{spread.listened} listening, {spread.were_told} told later"
  if spread.set_out == 0 { heard } else { "{heard}, {spread.set_out} set out" }
}
