// All that's settled before the night begins. The same number always gives the same storm, so a
// night can be played again, or compared with one on which the station said nothing.
import random { Rng }
import ./clock { tick }
import ./facts { Fact }
import ./geography { Area, Road, Shelter }
import ./roster {
  HouseholdId, elder_of, home_area, household_count, households_of, is_elder, shelter_at,
}

pub type StormNumber = Int where 1 <= it <= 9999

pub type Radio = missing | plug_in | batteries(until: Int)

// Each neighborhood has one handy household, with a woodstove and a tractor. `patience` is how many
// minutes of cold a household will sit through before it looks for somewhere else.
pub data Traits {
  radio: Radio,
  half_hours_switched_off: List<Int> = [],
  is_handy: Bool,
  patience: Int,
  bedtime: Int,
}

pub fn Traits.has_radio_on(self, now: Int) -> Bool { not @half_hours_switched_off.has(now / 30) }

pub type TraitsOfEveryone = List<Traits> where it.size == household_count

pub data Rumor { fact: Fact, at: Int }

pub const minutes_before_going_to_look = 120

pub data Worry { relative: HouseholdId, elder: HouseholdId, at: Int }

pub fn Worry.is_waiting_for_news(self, now: Int) -> Bool {
  @at <= now < @at + minutes_before_going_to_look
}

pub data Storm {
  number: StormNumber,
  power_fails_at: Map<Area, Int>,
  road_closes_at: Map<Road, Int>,
  heat_fails_at: Map<Shelter, Int>,
  traits: TraitsOfEveryone,
  rumors: List<Rumor>,
  worries: List<Worry>,
}

pub fn Storm.new(number: StormNumber) -> Storm {
  var rng = random.new(number)
  halls = rng.sample(Shelter.all.filter(shelter => shelter.is_hall), 4)
  roads = rng.sample(Road.all, 8)
  traits = Area.all.flat_map(area => draw_neighborhood(edit rng, area))

  // Three areas, two roads and one hall are lost before the show starts.
  Storm {
    number,
    power_fails_at: schedule(rng.sample(Area.all, 9), [0, 0, 0, 20, 45, 80, 130, 190, 250]),
    road_closes_at: schedule(roads, [0, 0, 100, 220, 320]),
    heat_fails_at: schedule(halls, [0, draw_minute(edit rng, 270, 330)]),
    rumors: draw_rumors(edit rng, halls, roads),
    worries: draw_worries(edit rng, traits),
    traits,
  }
}

fn schedule<T: Key + Copy + Owned>(things: [T], times: [Int]) -> Map<T, Int> {
  var found = Map<T, Int>()
  for i, time in times { found[things[i]] = time }
  found
}

fn draw_minute(edit rng: Rng, earliest: Int, latest: Int) -> Int {
  rng.between(earliest / tick, latest / tick) * tick
}

fn draw_neighborhood(edit rng: Rng, area: Area) -> List<Traits> {
  households = households_of(area)
  handy = households[rng.between(1, 4)]
  households.map(id => Traits {
    radio: if id == handy {
      :batteries(until: 600)
    } else if is_elder(id) {
      :missing
    } else {
      draw_radio(edit rng)
    },
    half_hours_switched_off: List.filled_by(3, _ => rng.below(16)),
    is_handy: id == handy,
    patience: draw_minute(edit rng, 10, 70),
    bedtime: if id == handy { 600 } else { draw_minute(edit rng, 60, 240) },
  })
}

fn draw_radio(edit rng: Rng) -> Radio {
  match rng.below(10) {
    0 => :missing
    1..=3 => :plug_in
    else => :batteries(until: draw_minute(edit rng, 200, 600))
  }
}

// The first hall has no heat, and only the first five roads close, so just two of these are true.
fn draw_rumors(edit rng: Rng, halls: [Shelter], roads: [Road]) -> List<Rumor> {
  [
    Rumor { fact: :room(halls[0], :plenty), at: draw_minute(edit rng, 0, 60) },
    Rumor { fact: :road(roads[5], false), at: 0 },
    Rumor { fact: :power(true), at: draw_minute(edit rng, 40, 140) },
    Rumor { fact: :road(roads[2], false), at: draw_minute(edit rng, 110, 160) },
    Rumor { fact: :flood(true), at: draw_minute(edit rng, 170, 280) },
    Rumor { fact: :road(roads[0], true), at: draw_minute(edit rng, 200, 340) },
    Rumor { fact: :road(roads[6], false), at: draw_minute(edit rng, 260, 380) },
    Rumor { fact: :road(roads[4], false), at: draw_minute(edit rng, 330, 380) },
  ]
}

// Each worried relative lives across town from the person that they're worried about.
fn draw_worries(edit rng: Rng, traits: [Traits]) -> List<Worry> {
  var worries = List<Worry>()
  for i, area in rng.sample(Area.all, 6) {
    across_town = Area.all[(Int(area) + 4) % Area.all.size]
    candidates = households_of(across_town)[1..5].filter(id => not traits[id].is_handy)
    relative = candidates[rng.below(candidates.size)]
    worries.push(Worry { relative, elder: elder_of(area), at: i * 70 })
  }

  worries
}

fn has_come(minute: Int?, now: Int) -> Bool { minute is some(at) and at <= now }

pub fn Storm.has_power(self, area: Area, now: Int) -> Bool {
  not has_come(@power_fails_at.get(area), now)
}

pub fn Storm.is_open(self, road: Road, now: Int) -> Bool {
  not has_come(@road_closes_at.get(road), now)
}

pub fn Storm.has_heat(self, shelter: Shelter, now: Int) -> Bool {
  not has_come(@heat_fails_at.get(shelter), now)
}

pub fn Storm.is_heated(self, address: HouseholdId, now: Int) -> Bool {
  if shelter_at(address) is some(shelter) { return @has_heat(shelter, now) }
  @traits[address].is_handy or @has_power(home_area(address), now)
}

// The things that are left to luck, with the chance of each, every time that it could happen.
pub table Chance        | percent: Int {
  chat                  | 9
  notice_shelter        | 1
  skid                  | 22
  find_door             | 50
  find_door_by_name     | 4
  find_car              | 50
  find_car_by_searching | 6
}

// Luck depends only on who and when, so that nothing the host does can reshuffle it.
fn Storm.dice(self, id: HouseholdId, now: Int, purpose: Int) -> Rng {
  random.stream(@number, (now * household_count + id) * 100 + purpose)
}

pub fn Storm.happens(self, chance: Chance, id: HouseholdId, now: Int) -> Bool {
  var dice = @dice(id, now, Int(chance))
  dice.below(100) < chance.percent
}

pub fn Storm.pick<T: Copy>(self, items: [T], id: HouseholdId, now: Int) -> T? {
  var dice = @dice(id, now, Chance.all.size)
  dice.choice(items)
}
