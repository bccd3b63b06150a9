// The host's notepad, and the log of what's been on air.
import ../game
import ../station/night { Segment }
import ../town/broadcast { is_superseded }
import ../town/clock { time_of_night }
import ../words/names { first_name }
import ../words/scripts { headline }

pub view Papers() {
  <div class="papers">
    <Notepad/>
    <AirLog/>
  </div>
}

view Notepad() {
  <section class="panel notepad">
    <h2 class="eyebrow">"Notepad"</h2>
    if game.night.notes.all(note => note.was_read) {
      <p>"Ask a caller what they can see, and you can read it out from here."</p>
    }
    <ul>
      for i, note in reverse game.night.notes key note.at {
        if note.was_read { continue }
        <li>
          <small>"{time_of_night(note.at)} · {first_name(note.witness)} looked"</small>
          <span>{headline(note.fact)}</span>
          <button
            class="small"
            aria-label="Read out: {headline(note.fact)}"
            on.click={game.prepare(:read_note(i))}
          >
            "Read"
          </button>
        </li>
      }
    </ul>
  </section>
}

view AirLog() {
  <section class="panel air-log">
    <h2 class="eyebrow">"On-air log"</h2>
    if game.night.log.is_empty() {
      <p>"Nothing yet. Once you've aired something, you can repeat or correct it here."</p>
    }
    <ul>
      for i, segment in reverse game.night.log key i { <LogEntry index={i} segment={segment}/> }
    </ul>
  </section>
}

view LogEntry(index: Int, segment: Segment) {
  <li>
    <small>
      {time_of_night(segment.at)}
      if segment.voice == :correction { " · correction" }
      if segment.last_repeated_at is some(minute) {
        " · " <time>"repeated {time_of_night(minute)}"</time>
      }
    </small>
    if is_superseded(game.night.town.broadcasts, index) {
      <s>{headline(segment.fact)}</s>
    } else {
      <span>{headline(segment.fact)}</span>
      <div class="row">
        <button
          class="small"
          aria-label="Correct: {headline(segment.fact)}"
          on.click={game.prepare(:correct(index))}
        >
          "Correct…"
        </button>
        <button
          class="small"
          aria-label="Repeat: {headline(segment.fact)}"
          on.click={game.prepare(:repeat(index))}
        >
          "Repeat…"
        </button>
      </div>
    }
  </li>
}
