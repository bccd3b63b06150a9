// A night's show: the town, the phones, and the moves that the host can make.
import json { Json }
import ../town/broadcast { is_superseded }
import ../town/clock { dawn, tick }
import ../town/facts { Fact, Subject }
import ../town/looking_in { look_in }
import ../town/roster { HouseholdId }
import ../town/sight { look, truth }
import ../town/simulation { is_all_on_record, nightfall, pass_time }
import ../town/storm { Storm, StormNumber }
import ../town/town { Town }
import ./call { Answer, Call, Question }
import ./conversation { Account, Conversation, Errand }
import ./outgoing { Attempt, who_answers }
import ./switchboard { Line, Switchboard }

pub type Move =
  | air(Line)
  | ask(Line, Question)
  | hang_up(Line)
  | correct(segment: Int)
  | repeat(segment: Int)
  | read_note(note: Int)
  | ring(address: HouseholdId)
  | ask_answerer(Question)
  | ring_off
  | play_record
  | sign_off

Move is Json

pub fn Move.minutes(self) -> Int {
  match self {
    :hang_up(_) | :ring_off => 0
    :ask(_, _) | :ask_answerer(_) | :correct(_) | :repeat(_) | :read_note(_) => 5
    :ring(_) => 10
    :air(_) | :play_record => 15
    :sign_off => dawn
  }
}

pub fn Move.goes_on_air(self) -> Bool { self is :air(_) | :correct(_) | :repeat(_) | :read_note(_) }

pub type Voice = caller(Call) | correction | bulletin

// The station's own record of a broadcast, which can't say who heard it.
pub data Segment { at: Int, fact: Fact, voice: Voice, last_repeated_at: Int? = none }

// What a caller saw when the host asked them to look, or to look in on someone.
pub data Note { at: Int, fact: Fact, witness: HouseholdId, was_read: Bool = false }

pub type Night {
  pub readonly town: Town,
  pub readonly board: Switchboard,
  pub readonly log: List<Segment> = [],
  pub readonly notes: List<Note> = [],
  // The call on the host's own line. Whoever answered has no story to press or to put on air.
  pub readonly outgoing: Conversation? = none,
  pub readonly last_attempts: Map<HouseholdId, Attempt> = Map(),
}
  claim is_all_on_record(@town)

pub fn Night.new(take storm: Storm) -> Night {
  town = nightfall(storm)
  Night { board: Switchboard(town), town }
}

// `aired` has what went out at each move that went on air, by the move's position in the list.
pub fn replay(number: StormNumber, moves: [Move], aired: Map<Int, Fact> = Map()) -> Night {
  var night = Night(Storm(number))
  for i, move in moves { night.redo(move, aired.get(i)) }
  night
}

// A move that was saved under other rules may find someone else on the line, or nobody. The night
// still keeps its clock and its on-air log.
fn Night.redo(edit self, move: Move, aired: Fact?) {
  claim if aired is some(fact)
      and move is :air(_) | :correct(_) | :read_note(_)
      and not (old self).is_over() {
    Town.air(fact: fact) called and Town.air.calls.size == 1
  }

  claim if move is :repeat(_) { Town.air never called }

  if @is_over() { return }
  if @goes_as_saved(move, aired) { @play(move) } else { @stand_in_for(move, aired) }
}

fn Night.goes_as_saved(self, move: Move, aired: Fact?) -> Bool {
  if move.goes_on_air() and aired is some(fact) { @message(move) == fact } else { @allows(move) }
}

// Leaves just the mark that a saved move left on the clock and the log. One that was meant for the
// air leaves none if its words weren't saved.
fn Night.stand_in_for(edit self, move: Move, aired: Fact?) {
  match move {
    :air(_) | :read_note(_) => @broadcast(aired else return, :bulletin)
    :correct(_) => @broadcast(aired else return, :correction)
    // It has lost its entry, and airing the words afresh would make them newer.
    :repeat(_) => if aired is none { return }
    // Nothing is learned on the phone, but the time went by all the same.
    :ask(_, _) | :ring(_) | :ask_answerer(_) | :play_record | :sign_off => {}
    // There's nobody to hang up on, and it took no time.
    :hang_up(_) | :ring_off => return
  }

  @spend(move)
}

pub fn Night.is_over(self) -> Bool { @town.now >= dawn }

pub fn Night.allows(self, move: Move) -> Bool {
  // A caller answers only from where they really are.
  claim if result and move is :ask(line, _) {
    @board.lines[line] is some(call) and @town.place(call.caller) == call.place
  }

  claim if result and move is :ask_answerer(question) {
    @outgoing is some(call)
      and call.place is :indoors(_)
      and @town.place(call.speaker) == call.place
      and question != :press
  }

  not @is_over() and match move {
    :air(line) | :hang_up(line) => @board.lines[line] is not none
    :ask(line, question) =>
      @board.lines[line] is some(call) and call.open_questions(@town).has(question)
    :correct(segment) | :repeat(segment) =>
      0 <= segment < @log.size and not is_superseded(@town.broadcasts, segment)
    :read_note(index) => @notes.get(index) is some(note) and not note.was_read
    :ring(address) => @board.line_from(address, @town) is none
    :ask_answerer(question) => question is :errand(errand)
      and @outgoing is some(call)
      and call.open_errands(@town).has(errand)
    :ring_off => @outgoing is not none
    :play_record | :sign_off => true
  }
}

// What this move would put on the air, if anything.
pub fn Night.message(self, move: Move) -> Fact? {
  if not @allows(move) { return none }
  match move {
    :air(line) => @board.lines[line]?.message()
    :correct(segment) => @log[segment].fact.correction()
    :repeat(segment) => @log[segment].fact
    :read_note(index) => @notes[index].fact
    :ask(_, _) | :hang_up(_) | :ring(_) | :ask_answerer(_) | :ring_off | :play_record | :sign_off =>
      none
  }
}

// A move that isn't allowed does nothing, and takes no time.
pub fn Night.play(edit self, move: Move) {
  // A question stays private, and a move that does go on air goes out once.
  claim Town.air.calls.size
    == if (old self).allows(move) and move is :air(_) | :correct(_) | :read_note(_) { 1 } else { 0 }

  // What goes out is what the host chose.
  claim before Town.air(_, fact) {
    match move {
      :air(line) => (old self).board.lines[line] is some(call) and call.is_own_story(fact)
      :correct(index) =>
        (old self).log.get(index) is some(segment) and fact.contradicts(segment.fact)
      :read_note(index) => (old self).notes.get(index)?.fact == fact
      else => false
    }
  }

  // It's also what `message` said that it would be, which is what gets saved.
  claim before Town.air(_, fact) { (old self).message(move) == fact }

  // Only a repeat repeats anything, and it's the chosen entry, which isn't struck out.
  claim Town.repeat.calls.size == if (old self).allows(move) and move is :repeat(_) { 1 } else { 0 }
  claim before Town.repeat(_, index) {
    move == :repeat(index) and not is_superseded((old self).town.broadcasts, index)
  }

  // All that the log gains from a repeat is its time.
  claim if move is :repeat(index) and (old self).allows(move) {
    @log.size == old @log.size and every i, entry in old @log {
      @log[i]
        == if i == index { Segment { ..entry, last_repeated_at: old @town.now } } else { entry }
    }
  }

  // Ringing leaves the town as ten quiet minutes would, and the host's papers as they were.
  claim if move is :ring(address) and (old self).allows(move) {
    identical(@town, after_quiet_ticks((old self).town, min(10, dawn - (old self).town.now) / tick))
      and @outgoing?.speaker == who_answers(@town, address)
      and (@outgoing is none or @outgoing?.place == :indoors(address))
      and @notes == old @notes
  }

  // The host's own call outlasts only a question to whoever answered.
  claim if (old self).allows(move) and move is not :ring(_) | :ask_answerer(_) { @outgoing is none }

  if not @allows(move) { return }
  match move {
    :air(line) => @air_caller(line)
    :ask(line, question) => @ask_caller(line, question)
    :hang_up(line) => @hang_up(line)
    :correct(segment) => @correct(segment)
    :repeat(segment) => @repeat(segment)
    :read_note(index) => @read_note(index)
    :ring(address) => @ring(address)
    :ask_answerer(question) => @ask_answerer(question)
    :ring_off | :play_record | :sign_off => @spend(move)
  }
}

fn Night.air_caller(edit self, line: Line) {
  call = copy @board.lines[line] else return
  @broadcast(call.message(), :caller(call))
  @board.hang_up(line)
  @spend(:air(line))
}

fn Night.ask_caller(edit self, line: Line, question: Question) {
  call = copy @board.lines[line] else return
  answer: Answer = match question {
    :press => :pressed(answer_when_pressed(call, @town))
    :errand(errand) => :errand(@send_out(call.caller, errand))
  }

  @board.record_answer(line, answer)
  @spend(:ask(line, question))
}

fn Night.hang_up(edit self, line: Line) {
  @board.hang_up(line)
  @spend(:hang_up(line))
}

fn Night.correct(edit self, segment: Int) {
  @broadcast(@log[segment].fact.correction(), :correction)
  @spend(:correct(segment))
}

fn Night.repeat(edit self, segment: Int) {
  @town.repeat(segment)
  @log[segment].last_repeated_at = @town.now
  @spend(:repeat(segment))
}

fn Night.read_note(edit self, index: Int) {
  @broadcast(@notes[index].fact, :bulletin)
  @notes[index].was_read = true
  @spend(:read_note(index))
}

// It's only when the ringing is over that anyone comes to the phone.
fn Night.ring(edit self, address: HouseholdId) {
  dialed_at = @town.now
  @spend(:ring(address))
  answerer = who_answers(@town, address)
  @last_attempts[address] = Attempt { at: dialed_at, answerer }
  @outgoing = answerer.map(id => Conversation { speaker: id, place: :indoors(address) })
}

// The move can hold any question, as a saved night can, but only an errand is allowed.
fn Night.ask_answerer(edit self, question: Question) {
  :errand(errand) = question else return
  var call = copy @outgoing else return
  call.accounts.push(@send_out(call.speaker, errand))
  @outgoing = call
  @spend(:ask_answerer(question))
}

fn Night.broadcast(edit self, take fact: Fact, take voice: Voice) {
  @town.air(fact)
  @log.push(Segment { at: @town.now, fact, voice })
}

fn Night.send_out(edit self, witness: HouseholdId, errand: Errand) -> Account {
  account: Account = match errand {
    :look(subject) => :looked(look(edit @town, witness, subject))
    :look_in(elder) => :looked_in(elder, look_in(edit @town, witness, elder))
  }

  if account.note() is some(fact) {
    @notes.retain(note => note.fact.subject() != fact.subject())
    @notes.push(Note { at: @town.now, fact, witness })
  }

  account
}

// Nobody lies to the host, but they can only add to what they know at first hand.
fn answer_when_pressed(call: Call, town: Town) -> Fact {
  if call.says is :welfare(id, :needs_visit(_)) { return :welfare(id, :needs_visit(true)) }
  if call.kind is :offer | :thanks | :stuck { truth(town, call.says.subject()) } else { call.says }
}

// Takes up the time of a move. Any but a question to whoever answered ends the host's own call.
fn Night.spend(edit self, move: Move) {
  claim identical(
    @town,
    after_quiet_ticks(old @town, min(move.minutes(), dawn - old @town.now) / tick),
  )

  if move is not :ask_answerer(_) { @outgoing = none }
  talking_to: Line? = if move is :ask(line, _) { line } else { none }
  engaged: HouseholdId? = if move is :ring(address) { address } else { @outgoing?.house() }
  for done in 0..min(move.minutes(), dawn - @town.now) / tick {
    invariant identical(@town, after_quiet_ticks(old @town, done))

    pass_time(edit @town, tick)
    @board.advance(@town, talking_to, engaged)
  }
}

// The town, if it's left alone for so long.
spec fn after_quiet_ticks(town: Town, count: Int) -> Town {
  if count <= 0 { town } else { after_one_tick(after_quiet_ticks(town, count - 1)) }
}

fn after_one_tick(town: Town) -> Town {
  var later = copy town
  pass_time(edit later, tick)
  later
}

// The station's latest word on a subject.
pub fn Night.last_aired(self, subject: Subject) -> Segment? {
  @log.last_where(segment => segment.fact.subject() == subject)
}
