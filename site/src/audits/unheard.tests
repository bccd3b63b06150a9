// Whole nights again, with the air full of broadcasts that go unheard.
import random { Rng }
import ../station/call { Call }
import ../station/callers { would_be_calls }
import ../town/clock { dawn, tick }
import ../town/facts { Fact, Space, Welfare }
import ../town/geography { Road, Shelter }
import ../town/roster { HouseholdId, every_household, household_count }
import ../town/simulation { nightfall, pass_time }
import ../town/storm { Storm, StormNumber }
import ../town/town { Town, air_to }
import ./hosts { Host, host_show }
import ./moves { audit_moves }
import ./reruns { rerun_minute }

// One fact of each kind, and one more about someone whose relative is worried.
fn noise(edit rng: Rng, storm: Storm) -> List<Fact> {
  spaces: List<Space> = [:plenty, :beds(6), :full, :unheated]
  welfares: List<Welfare> = [:safe, :needs_visit(true), :in_ditch(:causeway)]
  [
    :road(Road.all[rng.below(Road.all.size)], rng.below(2) == 0),
    :room(Shelter.all[rng.below(Shelter.all.size)], spaces[rng.below(4)]),
    :welfare(HouseholdId(rng.below(household_count)), welfares[rng.below(3)]),
    :welfare(storm.worries[rng.below(storm.worries.size)].elder, welfares[rng.below(2)]),
    :flood(rng.below(2) == 0),
    :power(rng.below(2) == 0),
  ]
}

test "broadcasts that nobody hears change nobody's night, and nobody's calls" (
  number: StormNumber,
  host: Host,
) {
  // Each test draws its own nights, so these are a second sample for the audit of moves.
  show = host_show(number, host)
  audit_moves(show)

  var quiet = nightfall(Storm(number)), noisy = nightfall(Storm(number)), rng = random.new(number)
  while noisy.now < dawn {
    rerun_minute(edit quiet, show)
    rerun_minute(edit noisy, show)
    facts = noise(edit rng, noisy.storm)
    for fact in rng.sample(facts, 2) { air_to(edit noisy, fact, []) }
    pass_time(edit quiet, tick)
    pass_time(edit noisy, tick)
    expect would_be_calls(noisy) == would_be_calls(quiet)
  }

  for id, household in show.night.town.households {
    expect noisy.households[id].trail == household.trail
  }
}

// Only one onlooker rings to object, so which one does depend on what the others have heard.
fn calls_from(town: Town, callers: [HouseholdId]) -> List<Call> {
  would_be_calls(town).filter(call => callers.has(call.caller) and call.kind != :objection)
}

test "nobody rings, or fails to, because of what only other people heard" (number: StormNumber) {
  show = host_show(number, :careless)
  var town = nightfall(Storm(number)), rng = random.new(number)
  while town.now < dawn {
    rerun_minute(edit town, show)
    pass_time(edit town, tick)

    left_out = rng.sample(every_household, household_count / 2)
    var noisy = copy town
    for fact in noise(edit rng, town.storm) {
      air_to(edit noisy, fact, every_household.filter(id => not left_out.has(id)))
    }

    expect calls_from(noisy, left_out) == calls_from(town, left_out)
  }
}
