// The middle of the booth: the caller who's on the line, or whatever has just gone out.
import icons { Icon }
import ../game
import ../station/call { Call }
import ../station/conversation { Conversation }
import ../station/night { Move, Segment }
import ../station/switchboard { Line }
import ../town/clock { time_of_night }
import ../town/facts { Fact }
import ../words/dialogue { greeting, opening }
import ../words/names { full_name, whereabouts }
import ../words/questions { Exchange, errand_exchange, errand_wording, exchange, wording }
import ../words/scripts {
  bulletin_script, correction_script, headline, record_at, repeat_script, statement,
}
import ./props { Microphone, Turntable }

pub view Desk() {
  // On a small screen, the desk may be out of sight of the button that was pressed.
  task come_into_view {
    restart on game.desk

    if game.desk is :call(_) | :script(_) { Window.scroll_into_view("desk") }
  }

  <section class="panel desk" id="desk" tabindex="-1" aria-label="Your desk">
    <div class="scene" aria-live="polite">
      match game.desk {
        :welcome => <Welcome/>
        :call(line) => if game.night.board.lines[line] is some(call) {
          <IncomingCall line={line} call={call}/>
        }
        :outgoing => if game.night.outgoing is some(call) { <OutgoingCall call={call}/> }
        :no_answer => <Interlude
          title="No answer."
          detail="It rings and rings, and nobody picks up."
        />
        :script(move) => <Script move={move}/>
        :aired(index) => if game.night.log.get(index) is some(segment) {
          <Aired segment={segment}/>
        }
        :record(started_at) => <Interlude title="Now playing" detail={record_at(started_at)}/>
        :idle => <Interlude title="Take a breath." detail="The clock waits until you make a move."/>
        :hung_up => <Interlude title="Click." detail="Nobody else heard a word of that."/>
      }
    </div>
    if game.desk is not :call(_) | :outgoing | :script(_) {
      <footer>
        <span>"Pick up a blinking line, or"</span>
        <MoveButton move={:play_record} label="Play a record"/>
      </footer>
    }
  </section>
}

// A move can't be undone, so the second half of a double click is ignored.
view MoveButton(move: Move, label: Str, ...button) {
  <button ... aria-label={label} on.click={if event.click_count <= 1 { game.play(move) }}>
    if move.goes_on_air() { <Icon name={icons.mic}/> }
    {label}
    if move.minutes() > 0 { <small class="cost">"{move.minutes()} min"</small> }
  </button>
}

view Welcome() {
  <div class="with-prop">
    <Microphone is_live={false}/>
    <div>
      <h2>"You're the only station left."</h2>
      <p>
        "The lines are coming down all over Tamarack Falls, and 145 people have to stay warm until six. Whoever has a radio on will believe what you air, and act on it."
      </p>
      <p>
        "Put a caller straight on, or question them in private first. You won't see what comes of it until dawn, unless somebody rings to tell you."
      </p>
    </div>
  </div>
}

// A question that can still be asked.
data Prompt { key label: Text, move: Move }

view IncomingCall(line: Line, call: Call) {
  live prompts = call.open_questions(game.night.town)
    .map(question => Prompt { label: wording(call, question), move: :ask(line, question) })

  <OnThePhone
    call={call.conversation()}
    heading="Line {line + 1} · off the air · rang at {time_of_night(call.at)}"
    first_words={opening(call)}
    exchanges={call.answers.map(answer => exchange(call, answer))}
    prompts={@prompts}
  >
    <p>
      "Listeners would hear: " <strong class="message">{headline(call.message())}</strong>
    </p>
    <Conflict message={call.message()}/>
    <MoveButton class="on-air" move={:air(line)} label="Put on air"/>
    <MoveButton move={:hang_up(line)} label="Hang up"/>
    <button class="ghost" on.click={game.put_aside()}>"Hold"</button>
  </OnThePhone>
}

view OutgoingCall(call: Conversation) {
  live prompts = call.open_errands(game.night.town)
    .map(errand => Prompt { label: errand_wording(errand), move: :ask_answerer(:errand(errand)) })

  <OnThePhone
    call={call}
    heading="Your own line · off the air"
    first_words={greeting(call)}
    exchanges={call.accounts.map(errand_exchange)}
    prompts={@prompts}
  >
    <p>"They have no story for the air. What they find goes on your notepad."</p>
    <MoveButton move={:ring_off} label="Hang up"/>
  </OnThePhone>
}

// Either kind of call. `children` has the ways to end it.
view OnThePhone(
  call: Conversation,
  heading: Str,
  first_words: Str,
  exchanges: [Exchange],
  prompts: [Prompt],
  children: view(),
) {
  <header>
    <p class="eyebrow private">{heading}</p>
    <h2>{full_name(call.speaker)} " " <small>{whereabouts(call.speaker, call.place)}</small></h2>
  </header>
  <blockquote>"“{first_words}”"</blockquote>
  for i, asked in exchanges key i {
    <p class="exchange"><span>{asked.question}</span> " " <q>{asked.reply}</q></p>
  }
  if call.has_left(game.night.town) {
    <p class="muted">"They have to go, and can't answer any more."</p>
  }
  <div class="questions" role="group" aria-label="Ask in private">
    for prompt in prompts {
      <MoveButton class="question" move={prompt.move} label={prompt.label}/>
    }
  </div>
  <div class="decision">children()</div>
}

view Conflict(message: Fact) {
  if game.night.last_aired(message.subject()) is some(earlier)
      and earlier.fact.contradicts(message) {
    <p class="conflict">
      "At {time_of_night(earlier.at)} you told them that {statement(earlier.fact)}."
    </p>
  }
}

view Script(move: Move) {
  <div class="with-prop">
    <Microphone is_live={false}/>
    <div>
      <p class="eyebrow private">"Ready to read · off the air"</p>
      <p class="script">
        if move is :correct(index) {
          "“{correction_script(game.night.log[index].fact.correction())}”"
        }
        if move is :repeat(index) {
          "“{repeat_script(game.night.log[index].fact, game.night.log[index].at)}”"
        }
        if move is :read_note(index) { "“{bulletin_script(game.night.notes[index].fact)}”" }
      </p>
    </div>
  </div>
  <div class="decision">
    <MoveButton class="on-air" move={move} label="Read it on air"/>
    <button class="ghost" on.click={game.put_aside()}>"Never mind"</button>
  </div>
}

view Aired(segment: Segment) {
  <div class="with-prop">
    <Microphone is_live={true}/>
    <div>
      <p class="eyebrow live">
        "On air at {time_of_night(segment.last_repeated_at else segment.at)}"
      </p>
      <h2>{headline(segment.fact)}</h2>
      <p class="script">
        match segment.voice {
          _ if segment.last_repeated_at is not none => "“{repeat_script(segment.fact, segment.at)}”"
          :caller(
            call
          ) => "“That was {full_name(call.caller)}, {whereabouts(call.caller, call.place)}. You're listening to WTMK. Stay with us.”"
          :correction => "“{correction_script(segment.fact)}”"
          :bulletin => "“{bulletin_script(segment.fact)}”"
        }
      </p>
      <p class="muted">"It's out there now. There's no telling who heard."</p>
    </div>
  </div>
}

view Interlude(title: Str, detail: Str) {
  <div class="with-prop">
    <Turntable/>
    <div><h2>{title}</h2><p class="script">{detail}</p></div>
  </div>
}
