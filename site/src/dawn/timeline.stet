// The slider that moves through the night, over a chart of how many people were cold.
import icons { Icon }
import ../town/clock { time_of_night }
import ../town/outcome { last_frame, people_in_the_cold }
import ../town/town { Town }
import ./playback

// The chart is one unit wide for each frame, and one unit high for each person.
fn points(counts: [Int]) -> Text {
  List.filled_by(counts.size, frame => "{frame},{-counts[frame]}").join(" ")
}

pub view Timeline(town: Town, silent: Town) {
  live cold = people_in_the_cold(town)
  live cold_in_silence = people_in_the_cold(silent)
  live height = ((@cold + @cold_in_silence).max() else 0) + 4

  <div class="timeline">
    <div class="controls">
      <button on.click={playback.toggle()}>
        if playback.is_playing {
          <Icon name={icons.pause}/>"Pause"
        } else {
          <Icon name={icons.play}/>"Replay the night"
        }
      </button>
      <time>{time_of_night(playback.minute)}</time>
      <span class="swatch fate-in_cold_house">"{@cold[playback.frame]} in the cold"</span>
      <span class="dashes">"{@cold_in_silence[playback.frame]} if you'd said nothing"</span>
    </div>
    <svg
      viewBox="0 {-@height} {last_frame} {@height}"
      preserveAspectRatio="none"
      role="img"
      aria-label="A chart of how many people were cold through the night"
    >
      <polygon points="0,0 {points(@cold)} {last_frame},0"/>
      <polyline points={points(@cold_in_silence)}/>
      <path d="M{playback.frame} 0V{-@height}"/>
    </svg>
    <input
      type="range"
      aria-label="Time of night"
      aria-valuetext={time_of_night(playback.minute)}
      min="0"
      max={last_frame}
      value={playback.frame}
      on.input={playback.seek(value)}
    />
  </div>
}
