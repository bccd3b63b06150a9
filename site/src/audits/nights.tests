// Whole nights, played by the hosts in hosts.tests and then put through every audit in this folder.
import ../town/outcome { hours_of_cold, silent_night }
import ../town/storm { Storm, StormNumber }
import ./decisions { audit_decisions }
import ./doors { audit_doors }
import ./flights { audit_flights }
import ./hosts { Host, host_show }
import ./knowledge { audit_eyewitnesses, audit_hearings, audit_trips }
import ./moves { audit_moves }
import ./whereabouts { audit_false_starts, audit_parties, audit_roll }

test "every night keeps the rules, and no shelter or stove is ever overfull" (
  number: StormNumber,
  host: Host,
) {
  show = host_show(number, host)
  audit_moves(show)
  audit_decisions(show)
  audit_flights(show)
  audit_doors(show)

  town = show.night.town
  audit_hearings(town)
  audit_eyewitnesses(show.night)
  audit_trips(town)
  audit_false_starts(town)
  audit_parties(town)
  audit_roll(town)
}

test "over ten storms, care does better than haste, and haste better than silence" {
  numbers = List.filled_by(10, i => StormNumber(i + 1))
  careful = numbers.sum(number => hours_of_cold(host_show(number, :careful).night.town))
  careless = numbers.sum(number => hours_of_cold(host_show(number, :careless).night.town))
  silent = numbers.sum(number => hours_of_cold(silent_night(Storm(number))))
  expect careful * 115 < careless * 100 and careless < silent
}
