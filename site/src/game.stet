// The night that's being played, and what the host has in front of them.
import json { Json }
import storage
import widgets/dialog
import ./sound
import ./station/night { Move, Night, replay }
import ./station/switchboard { Line }
import ./town/facts { Fact }
import ./town/roster { HouseholdId }
import ./town/storm { Storm, StormNumber }

// A script is a correction, a repeat or a note that the host is looking over before reading it.
pub type Desk =
  | welcome
  | call(Line)
  | outgoing
  | no_answer
  | script(Move)
  | aired(segment: Int)
  | record(started_at: Int)
  | hung_up
  | idle

// A storm's number and the host's moves are enough to play the whole night out again. What was
// aired is kept as well, so that a later version's rules can't put other words in the host's mouth.
data Saved is Json { storm: StormNumber = 1, moves: List<Move> = [], aired: Map<Int, Fact> = Map() }

fn Saved.night(self) -> Night { replay(@storm, @moves, aired: @aired) }

live saved = storage.slot("night", Saved {}, on.outside_change: catch_up())

pub var night = @saved.value.night()
pub var desk = call_in_progress_or(:welcome)

// There's no hold on the host's own line, so that call comes back to the desk until a move ends it.
fn call_in_progress_or(otherwise: Desk) -> Desk {
  if @night.outgoing is none { otherwise } else { :outgoing }
}

// Another tab has moved the night on, so nothing that was in front of the host still applies.
fn catch_up() {
  sign_off.stop()
  @night = @saved.value.night()
  put_aside()
}

// A tab that was frozen doesn't hear what the others saved. This catches it up, and whatever the
// host chose from the old screen then has to be dropped.
fn was_behind() -> Bool {
  known = copy @saved.value
  @saved.read_again()
  @saved.value != known
}

pub fn start(number: StormNumber) {
  if was_behind() { return }
  @night = Night(Storm(number))
  @desk = :welcome
  @saved.set(Saved { storm: number })
}

pub fn start_next_storm() { start(StormNumber.of(@night.town.storm.number + 1) else 1) }

pub fn pick_up(line: Line) {
  if @night.board.lines[line] is none { return }
  if @night.outgoing is not none {
    if was_behind() { return }
    play(:ring_off)
  }

  @desk = :call(line)
}

pub fn ring(address: HouseholdId) {
  if @night.board.line_from(address, @night.town) is some(line) {
    pick_up(line)
  } else {
    play(:ring(address))
  }
}

pub fn prepare(move: Move) { @desk = :script(move) }

pub fn put_aside() { @desk = call_in_progress_or(:idle) }

pub fn play(move: Move) {
  if was_behind() or not @night.allows(move) { return }
  @desk = match move {
    :ask(line, _) => :call(line)
    :air(_) | :correct(_) | :read_note(_) => :aired(@night.log.size)
    :repeat(segment) => :aired(segment)
    :ring(_) => :no_answer
    :ask_answerer(_) => :outgoing
    :hang_up(_) | :ring_off => :hung_up
    :play_record | :sign_off => :record(@night.town.now)
  }

  var record = copy @saved.value
  if @night.message(move) is some(fact) { record.aired[record.moves.size] = fact }
  record.moves.push(move)

  sound.accompany(move)
  @night.play(move)
  @desk = call_in_progress_or(@desk)  // Only now is it known whether anyone answered.
  @saved.set(record)
}

pub action sign_off() {
  skip if running

  is_sure = await dialog.confirm(
    "Sign off for the night?",
    detail: "The town will have to manage on what it's heard so far.",
    accept: "Play records until dawn",
    decline: "Stay on the air",
  )
  if is_sure { play(:sign_off) }
}
