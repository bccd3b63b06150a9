// Which moment of the night the dawn map shows.
import ../town/clock { tick }
import ../town/outcome { last_frame }

const time_per_frame = 250ms

pub var frame = last_frame
pub var is_playing = false
pub live minute = @frame * tick

task advance {
  run while @is_playing

  while @frame < last_frame {
    await sleep(time_per_frame)
    @frame = min(@frame + 1, last_frame)
  }

  @is_playing = false
}

pub fn toggle() {
  if not @is_playing and @frame == last_frame { @frame = 0 }
  @is_playing = not @is_playing
}

pub fn seek(to_frame: Int) {
  @frame = to_frame
  @is_playing = false
}

pub fn reset() { seek(last_frame) }
