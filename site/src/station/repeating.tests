// Saying it again. The tests play storm 1, in which line 5 is the gym's offer, and line 3 is a
// false rumor that Ridge Road is closed.
import ../town/cast { delgados, marchettis, sorensens }
import ../town/facts { Fact }
import ../town/roster { HouseholdId }
import ./night { Move, Night, replay }

fn entries(night: Night) -> List<(Int, Fact, Int?)> {
  night.log.map(segment => (segment.at, segment.fact, segment.last_repeated_at))
}

fn first_set_out(night: Night, id: HouseholdId) -> Int? {
  night.town.households[id].diary.first_where(
    entry => entry.event == :set_out(:shelter(:gym), 0)
  )?.at
}

test "a repeat takes five minutes, and adds its time to the entry that's there" {
  night = replay(1, [:air(4), :play_record, :repeat(0)])
  expect night.town.now == 35 and entries(night) == [(0, :room(:gym, :plenty), 30)]
}

test "a family that missed the gym's offer sets out sooner for hearing it repeated" {
  expect first_set_out(replay(1, [:air(4), :play_record, :repeat(0), :sign_off]), sorensens) == 35
  expect first_set_out(replay(1, [:air(4), :play_record, :sign_off]), sorensens) == 50
}

test "someone who has seen the road open since hears the rumor repeated, and still believes her eyes" {
  var night = replay(1, [:air(2)])
  expect night.board.lines[3]?.caller == delgados
  for move in [Move.ask(3, :errand(:look(:road(:ridge_road)))), :repeat(0)] { night.play(move) }
  expect night.town.broadcasts[0].repeats.map(again => (again.at, again.audience.has(delgados)))
    == [(20, true)]
  expect night.town.beliefs(delgados).holds(:road(:ridge_road, true))
  expect night.notes.map(note => note.was_read) == [false]
}

test "a correction can be repeated again and again, and then corrected" {
  var night = replay(1, [:air(2), :correct(0), :repeat(1), :repeat(1)])
  expect night.town.now == 30
  night.play(:correct(1))
  expect entries(night) == [
    (0, :road(:ridge_road, false), none),
    (15, :road(:ridge_road, true), 25),
    (30, :road(:ridge_road, false), none),
  ]
}

test "an entry that's struck out, or isn't there, can't be repeated" {
  var night = replay(1, [:air(2), :correct(0)])
  before = copy night
  night.play(:repeat(each(-1, 0, 2)))
  expect night == before
}

test "a note that has been read can be repeated, even after a newer look at the same thing" {
  look = Move.ask(1, :errand(:look(:road(:ridge_road))))
  night = replay(1, [look, :read_note(0), :ask(0, :errand(:look(:road(:ridge_road)))), :repeat(0)])
  expect entries(night) == [(5, :road(:ridge_road, true), 15)]
  expect night.notes.map(note => (note.at, note.was_read)) == [(10, false)]
}

test "a repeat ends the host's own call" {
  var night = replay(1, [:air(4), :ring(marchettis)])
  expect night.outgoing?.speaker == marchettis
  night.play(:repeat(0))
  expect night.outgoing is none and entries(night) == [(0, :room(:gym, :plenty), 25)]
}

test "a saved repeat that can't find its entry takes its five minutes, and airs nothing" {
  var aired = Map<Int, Fact>()
  aired[1] = :flood(true)
  night = replay(1, [:air(4), :repeat(each(0, 1))], aired: aired)
  expect night.town.now == 20 and entries(night) == [(0, :room(:gym, :plenty), none)]
  expect night.town.broadcasts.map(sent => sent.repeats.size) == [0]
}
