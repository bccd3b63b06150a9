// Hosts of different habits, who play whole nights for the other tests.
import random { Rng }
import ../station/call { Call }
import ../station/night { Move, Night, Note }
import ../station/switchboard { Line, line_count }
import ../town/storm { Storm, StormNumber }

pub type Host = careless | careful | erratic | ringing_round | repetitive

// A night that has been played, and how. The notepad keeps only the newest note on each subject,
// so `notes` has all that were written.
pub data Show { night: Night, moves: List<Move> = [], notes: List<Note> = [] }

pub fn host_show(number: StormNumber, host: Host) -> Show {
  var show = Show { night: Night(Storm(number)) }, rng = random.new(number)
  while not show.night.is_over() {
    move = next_move(show.night, host, edit rng)
    if not show.night.allows(move) { continue }
    began = show.night.town.now
    show.night.play(move)
    show.moves.push(move)
    if show.night.town.now > began {
      show.notes += show.night.notes.filter(note => note.at == began)
    }
  }

  show
}

// The less careful hosts may pick a move that isn't allowed.
fn next_move(night: Night, host: Host, edit rng: Rng) -> Move {
  var move = Move.play_record
  if most_pressing_line(night, host) is some(line) and night.board.lines[line] is some(call) {
    whims: List<Move> = [
      :air(line),
      :correct(rng.below(night.log.size + 1)),
      :read_note(rng.below(3)),
      :ask(line, rng.choice(call.open_questions(night.town)) else :press),
    ]
    move = match host {
      :careless => :air(line)
      :careful => careful_move(line, call)
      :erratic | :ringing_round | :repetitive => whims[rng.below(whims.size)]
    }
  }

  if host is :ringing_round | :repetitive and dialing_move(night, edit rng) is some(dialing) {
    move = dialing
  }

  if host == :repetitive and rng.below(3) == 0 { move = :repeat(rng.below(night.log.size + 1)) }
  move
}

fn most_pressing_line(night: Night, host: Host) -> Line? {
  lines = List
    .filled_by(line_count, line => Line(line))
    .filter(line => night.board.lines[line] is not none)
  if host == :careless {
    return lines.min_by(line => night.board.lines[line]?.at else 0)
  }

  lines.max_by(line => night.board.lines[line].map(call => usefulness(call)) else 0)
}

fn usefulness(call: Call) -> Int {
  is_big_offer = call.kind == :offer and call.says is :room(shelter, _) and shelter.beds > 10
  if is_big_offer or call.kind == :witness { 100 } else { call.kind.urgency }
}

fn careful_move(line: Line, call: Call) -> Move {
  if call.kind is :rumor | :waiting | :fled | :towed | :searched { return :hang_up(line) }
  is_vague = call.kind is :offer | :thanks | :worried | :freezing | :stuck
  if is_vague and call.answers.is_empty() { :ask(line, :press) } else { :air(line) }
}

// This host rings houses at random, and sends whoever answers on an errand or two.
fn dialing_move(night: Night, edit rng: Rng) -> Move? {
  if night.outgoing is some(call) and call.open_errands(night.town).last() is some(errand) {
    if rng.below(3) > 0 { return :ask_answerer(:errand(errand)) }
  }

  // Shelters have the most comings and goings, so they're rung the most.
  address = rng.below(9) * 6 + if rng.below(3) == 0 { 0 } else { rng.below(6) }
  if rng.below(2) == 0 { :ring(address) } else { none }
}
