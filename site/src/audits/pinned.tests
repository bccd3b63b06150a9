// The figures of twenty nights are pinned here, so that no change to the game goes unnoticed. Only
// a change to its rules should move them.
import ../station/night { Night }
import ../town/outcome { hours_of_cold }
import ../town/storm { StormNumber }
import ./hosts { Host, host_show }
import ./moves { audit_moves }

// A night's hours of cold, how far its broadcasts got, and a sum of who was aired and when they
// rang.
fn fingerprint(night: Night) -> (Int, Int, Int) {
  callers =
    night.log.sum(segment => if segment.voice is :caller(call) { call.caller * call.at } else { 0 })
  (hours_of_cold(night.town), night.town.broadcasts.sum(sent => sent.hearings.size), callers)
}

// These are for storms 1 to 5.
fn audited_fingerprints(host: Host) -> List<(Int, Int, Int)> {
  shows = List.filled_by(5, i => host_show(StormNumber(i + 1), host))
  for show in shows { audit_moves(show) }
  shows.map(show => fingerprint(show.night))
}

test "nights of airing and questioning callers have their pinned figures" {
  expect audited_fingerprints(:careless) == [
    (414, 920, 142270), (337, 829, 151880), (302, 851, 122820), (330, 826, 134520),
    (375, 950, 129325),
  ]
  expect audited_fingerprints(:careful) == [
    (212, 652, 108580), (314, 695, 159115), (264, 703, 167675), (245, 643, 132765),
    (304, 699, 154120),
  ]
}

test "nights of notes, corrections and ringing out have their pinned figures" {
  expect audited_fingerprints(:erratic) == [
    (250, 821, 74950), (336, 961, 171955), (302, 1033, 131510), (332, 1019, 124200),
    (371, 948, 122585),
  ]
  expect audited_fingerprints(:ringing_round) == [
    (510, 476, 48650), (424, 267, 19710), (476, 525, 52070), (484, 198, 8740), (521, 336, 40620),
  ]
}
