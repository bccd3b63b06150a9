// The morning's headline, and how the night compares with one of silence.
import ../game
import ../town/census { Fate, tally }
import ../town/outcome { hours_of_cold, last_frame, roll_at }
import ../town/town { Town }

fn warm_at_dawn(town: Town) -> Int { roll_at(town, last_frame).count(entry => entry.fate.is_warm) }

fn verdict(hours: Int, silent_hours: Int, on_the_ice: Int) -> Text {
  if hours > silent_hours { return "The town would have been warmer with the radio off." }
  if on_the_ice >= 25 { return "Too many people were left out on the ice." }
  match (silent_hours - hours) * 100 / max(silent_hours, 1) {
    0..=9 => "All told, the station made little difference."
    10..=29 => "You helped, here and there."
    30..=44 => "A good night's work."
    45..=57 => "Your coffee at Rosie's is free from now on."
    else => "They'll be talking about this broadcast for years."
  }
}

expect verdict(501, 500, 0).contains("radio off")
expect verdict(250, 500, 0).contains("coffee")
expect verdict(250, 500, 38).contains("on the ice")

pub view Summary(town: Town, silent: Town) {
  live roll = roll_at(town, last_frame)
  live hours = hours_of_cold(town)
  live silent_hours = hours_of_cold(silent)

  <header>
    <div class="story">
      <p class="eyebrow">"6:00 AM · Tamarack Falls · storm no. {town.storm.number}"</p>
      <h1 tabindex="-1" autofocus>"{warm_at_dawn(town)} of {@roll.size} are warm at sunrise."</h1>
      <p class="comparison">
        <strong>{verdict(@hours, @silent_hours, tally(@roll, :on_the_ice))}</strong>
        " Between them, the townspeople spent {@hours} hours in the cold. Had you only played records, it would have been {@silent_hours} hours, with {warm_at_dawn(silent)} warm by now."
      </p>
    </div>
    <div class="row">
      <button on.click={game.start(town.storm.number)}>"Try this storm again"</button>
      <button class="primary" on.click={game.start_next_storm()}>"Host another storm"</button>
    </div>
    <div class="shares" aria-hidden="true">
      for fate in Fate.all {
        <span class="fate-{fate.name}" style.flex-grow="{tally(@roll, fate)}"></span>
      }
    </div>
    <ul class="totals">
      for fate in Fate.all {
        <li class="fate-{fate.name} swatch">
          <strong>"{tally(@roll, fate)}"</strong>" {fate.label}"
        </li>
      }
    </ul>
  </header>
}
