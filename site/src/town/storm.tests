import ./clock { dawn }
import ./roster { home_area }

test "by dawn every area is dark, five roads are closed and two halls are cold" (
  number: StormNumber,
) {
  storm = Storm(number)
  expect Area.all.count(area => storm.has_power(area, 0)) == 6
  expect Area.all.count(area => storm.has_power(area, dawn)) == 0
  expect Road.all.count(road => not storm.is_open(road, dawn)) == 5
  expect Shelter.all.count(shelter => not storm.has_heat(shelter, dawn)) == 2
}

fn is_true(rumor: Rumor, storm: Storm) -> Bool {
  match rumor.fact {
    :road(road, is_open) => storm.is_open(road, rumor.at) == is_open
    :room(shelter, _) => storm.has_heat(shelter, rumor.at)
    else => false
  }
}

test "some rumors are true, so the host can't just ignore them all" (number: StormNumber) {
  storm = Storm(number)
  expect storm.rumors.count(rumor => is_true(rumor, storm)) == 2
}

test "a worried relative lives too far away to walk over" (number: StormNumber) {
  expect Storm(number).worries.all(worry => home_area(worry.relative) != home_area(worry.elder))
}

test "a number always gives the same storm, and the next gives another" {
  expect Storm(7) == Storm(7)
  expect Storm(7).traits != Storm(8).traits
}

test "no household has two people to worry about, or two relatives" (number: StormNumber) {
  worries = Storm(number).worries
  expect Set.of(worries.flat_map(worry => [worry.relative, worry.elder])).size == 2 * worries.size
}
