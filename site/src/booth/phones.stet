// The row of six phone lines, with the phone book at its end.
import icons { Icon }
import ../game
import ../station/call { Call }
import ../station/switchboard { Line, line_count, minutes_callers_hold }
import ../words/names { capitalized, full_name }
import ../words/scripts { subject_name }

pub view Phones(on.open_book) {
  <div class="phones" role="group" aria-label="Phone lines">
    for line in 0..line_count {
      <Phone line={line} call={game.night.board.lines[line]}/>
    }
    <button class="plain book" aria-keyshortcuts="b" on.click={on.open_book()}>
      <Icon name={icons.book_user}/>"Phone book"
    </button>
  </div>
}

view Phone(line: Line, call: Call?) {
  <button
    class="plain phone"
    id="line-{line + 1}"
    disabled={call is none}
    aria-pressed={game.desk == :call(line)}
    class.impatient={(call?.waited else 0) >= minutes_callers_hold - 15}
    on.click={game.pick_up(line)}
  >
    <span class="lamp">"{line + 1}"</span>
    if call is some(held) {
      <strong>{full_name(held.caller)}</strong>
      <small class="origin">{capitalized(held.place.area()?.title else "a car phone")}</small>
      <span class="slip">{slip(held)}</span>
      <span class="patience" style.width="{100 - held.waited * 100 / minutes_callers_hold}%"></span>
    } else {
      <strong>"Line open"</strong>
    }
  </button>
}

// The few words that a caller gets in before they're put on hold.
fn slip(call: Call) -> Text {
  subject = subject_name(call.says.subject())
  match call.kind {
    :offer => "Offering {subject}"
    :rumor | :witness | :turned_back | :turned_away | :heat_failed | :waiting | :fled =>
      "About {subject}"
    :objection => "Says you've got it wrong"
    :worried => "Asking after {subject}"
    :freezing => "Has no heat"
    :stuck => "Off the road"
    :swamped => "Swamped at {subject}"
    :thanks => "Wants to thank you"
    :took_in | :towed | :searched => "News of {subject}"
  }
}
