// The town as it really was, with a dot for every resident. Clicking on it is only a shortcut,
// since the list beside it does the same from the keyboard.
import ../map/layout { center }
import ../map/terrain { Barrier, RoadName, Terrain }
import ../town/broadcast { Source }
import ../town/geography { Area, Road }
import ../town/household { Entry, Snapshot }
import ../town/outcome { roll_at }
import ../town/roster { HouseholdId, every_household, shelter_at }
import ../town/town { Town }
import ../words/names { capitalized, map_label }
import ./focus
import ./playback
import ./spots { building, position, resident_spots }

pub view TownMap(town: Town) {
  <svg
    class="town-map"
    viewBox="0 0 1200 820"
    role="img"
    aria-label="A map of the town, with a dot for each resident"
  >
    <Terrain/>
    for area in Area.all { <Neighborhood area={area}/> }
    for road in Road.all {
      <RoadName road={road}/>
      if not town.storm.is_open(road, playback.minute) { <Barrier road={road}/> }
    }
    for address in every_household {
      <Building address={address} is_heated={town.storm.is_heated(address, playback.minute)}/>
    }
    if focus.lens == :households {
      <Turns diary={town.households[focus.household].diary}/>
      <Footsteps home={focus.household} trail={town.households[focus.household].trail}/>
    }
    <Residents town={town}/>
  </svg>
}

view Neighborhood(area: Area) {
  <g transform={center(area).translation()}>
    <circle class="clearing" r="94"/>
    <text class="area-name" y="-92">{capitalized(area.title)}</text>
    <text class="shelter-name" y="97">
      "{map_label(area.shelter().title)}, {area.shelter().beds} beds"
    </text>
  </g>
}

view Building(address: HouseholdId, is_heated: Bool) {
  scale = if shelter_at(address) is none { 1.0 } else { 1.25 }

  <g
    class="building"
    class.heated={is_heated}
    id="address-{address}"
    role="presentation"
    on.click={focus.follow_household(address)}
    transform="{building(address).translation()} scale({scale})"
  >
    <path d="M-9 9V-2h-3L0-13 12-2H9V9z"/>
    <rect x="-4" y="-3" width="8" height="8"/>
  </g>
}

// They start from home, which someone who's fetched at ten has left before the first snapshot.
view Footsteps(home: HouseholdId, trail: [Snapshot]) {
  live steps =
    [building(home)] + trail[..playback.frame + 1].map(snapshot => position(snapshot.place))

  <polyline
    class="footsteps"
    points={@steps.map(step => "{step.x.round()},{step.y.round()}").join(" ")}
  />
  <circle class="followed" r="34" transform={@steps[playback.frame + 1].translation()}/>
}

// Where they've turned round on a warning, which has no barrier to show for it if it was false.
view Turns(diary: [Entry]) {
  for i, entry in diary key i {
    :heeded_warning(leg, minutes_along) = entry.event else continue
    if entry.at > playback.minute { continue }
    <g class="turn" transform={position(:driving(leg, minutes_along)).translation()}>
      <circle r="12"/>
      <path d="M5 6V-2a4.5 4.5 0 0 0-9 0V6m-3.5-4L-4 6l3.5-4"/>
    </g>
  }
}

// How a household had heard the broadcast that's being followed, by the moment that's shown.
fn source_so_far(town: Town, id: HouseholdId) -> Source? {
  if focus.lens != :broadcasts { return none }
  hearing = try (try town.broadcasts.get(focus.broadcast)).hearings.get(id)
  if hearing.at <= playback.minute { hearing.source } else { none }
}

view Residents(town: Town) {
  live roll = roll_at(town, playback.frame)
  live spots = resident_spots(@roll)

  for i, entry in @roll key i {
    source = source_so_far(town, entry.resident.household)
    <circle
      class="resident fate-{entry.fate.name}"
      class.by-radio={source is some(:radio)}
      class.by-neighbor={source is some(:neighbor(_))}
      class.unaware={focus.lens == :broadcasts and source is none}
      r="5"
      role="presentation"
      on.click={focus.follow_household(entry.resident.household)}
      style.translate="{@spots[i].x.round()}px {@spots[i].y.round()}px"
    />
  }
}
