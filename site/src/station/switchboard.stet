// The six phone lines.
import ../town/clock { tick }
import ../town/roster { HouseholdId }
import ../town/town { Town }
import ./call { Answer, Call }
import ./callers { would_be_calls }

pub const line_count = 6
pub const minutes_callers_hold = 60

pub type Line = Int where 0 <= it < line_count

pub type Switchboard { pub readonly lines: [Call?; line_count], history: List<Call> = [] }

// Every line is already ringing when the show starts.
pub fn Switchboard.new(town: Town) -> Switchboard {
  var board = Switchboard { lines: [none; line_count] }
  for _ in 0..line_count { board.take_next_call(town, none) }
  board
}

// Moves on by one tick. A caller who's talking to the host doesn't hang up, and nobody rings in
// from the house that's `engaged` on the host's own line.
pub fn Switchboard.advance(edit self, town: Town, talking_to: Line?, engaged: HouseholdId?) {
  claim every line: Line {
    if engaged is some(address) and @lines[line]?.place == :indoors(address) {
      @lines[line]?.caller == (old @lines)[line]?.caller
        and @lines[line]?.at == (old @lines)[line]?.at
    }
  }

  for line in 0..line_count {
    if line == talking_to { continue }
    if edit @lines[line] is some(call) { call.waited += tick }
    if @lines[line] is some(call) and has_given_up(call, town) { @lines[line] = none }
  }

  @take_next_call(town, engaged)
}

fn has_given_up(call: Call, town: Town) -> Bool {
  call.waited >= minutes_callers_hold or call.conversation().has_left(town)
}

// The lowest line on which someone in this house is holding.
pub fn Switchboard.line_from(self, address: HouseholdId, town: Town) -> Line? {
  @lines.find_where(
    line => line is some(call) and call.is_from(address) and not call.conversation().has_left(town)
  )
}

pub fn Switchboard.hang_up(edit self, line: Line) { @lines[line] = none }

pub fn Switchboard.record_answer(edit self, line: Line, answer: Answer) {
  if edit @lines[line] is some(call) {
    call.answers.push(answer)
    call.waited = 0
  }
}

// Puts the most pressing of the people who are trying to get through on the first free line.
fn Switchboard.take_next_call(edit self, town: Town, engaged: HouseholdId?) {
  line = @lines.find_where(call => call is none) else return
  dialing = would_be_calls(town).filter(one => not one.is_from(engaged) and @is_new(one))
  highest = dialing.map(one => @priority(one)).max()
  call =
    town.storm.pick(dialing.filter(one => @priority(one) == highest), line, town.now) else return
  @history.push(call)
  @lines[line] = call
}

fn Switchboard.holding(self) -> List<Call> { @lines.filter_map(call => call) }

fn Switchboard.is_new(self, call: Call) -> Bool {
  subject = call.says.subject()
  is_holding = @lines.any(
    line => line is some(other) and (other.caller == call.caller or other.says == call.says)
  )
  is_too_soon = @history.any(
    other => other.kind == call.kind
      and other.says.subject() == subject
      and call.at < other.at + call.kind.minutes_apart
  )
  not is_holding and not is_too_soon
}

// A kind of call that hasn't been heard for a while goes first, which keeps the show varied.
fn Switchboard.priority(self, call: Call) -> Int {
  last_of_kind: read Call? = @history.last_where(other => other.kind == call.kind)
  freshness = min(call.at - (last_of_kind?.at else -90), 90)
  alike_on_hold = @holding().count(other => other.kind == call.kind)
  earlier_calls = @history.count(other => other.caller == call.caller)
  call.kind.urgency + freshness - 30 * alike_on_hold - 20 * earlier_calls
}
