// The map on the wall shows what the station has said, which may not be so.
import ../game
import ../map/layout { center, road_path }
import ../map/terrain { Barrier, RoadName, Terrain }
import ../station/call { Call }
import ../town/facts { Space, Subject }
import ../town/geography { Area, Road }
import ../town/roster { home_area }
import ../words/names { capitalized, map_label }

pub view WallMap() {
  live call: Call? = if game.desk is :call(line) { game.night.board.lines[line] } else { none }
  live caller_area: Area? = if game.desk == :outgoing {
    game.night.outgoing?.place.area()
  } else {
    @call?.place.area()
  }

  <section class="panel wall-map">
    <h2 class="eyebrow">"The town, as you've told it"</h2>
    <svg
      viewBox="0 0 1200 820"
      role="img"
      aria-label="A map of the roads and shelters in the on-air log"
    >
      <Terrain/>
      if @call is some(call) { <Spotlight subject={call.says.subject()}/> }
      for road in Road.all {
        <RoadName road={road}/>
        match game.night.last_aired(:road(road))?.fact {
          some(:road(_, true)) => <path class="open" d={road_path(road)} data-road={road.name}/>
          some(_) => <Barrier road={road}/>
          none => {}
        }
      }
      for area in Area.all {
        <Pin area={area} has_caller={@caller_area == area}/>
      }
    </svg>
    <p class="key">
      <span class="swatch room">"Beds"</span>
      <span class="swatch shut">"Full or closed"</span>
      <span class="swatch caller">"Your caller"</span>
      <span class="swatch topic">"Their news"</span>
    </p>
  </section>
}

view Spotlight(subject: Subject) {
  match subject {
    :road(road) => <path class="spotlight" d={road_path(road)}/>
    :room(shelter) => <Halo area={shelter.area}/>
    :welfare(id) => <Halo area={home_area(id)}/>
    :flood => <Halo area={:millside}/>
    :power => <Halo area={:depot}/>
  }
}

view Halo(area: Area) {
  <circle class="spotlight" transform={center(area).translation()} r="56"/>
}

view Pin(area: Area, has_caller: Bool) {
  live space: Space? = if game.night.last_aired(:room(area.shelter()))?.fact
      is some(:room(_, told)) {
    told
  } else {
    none
  }

  <g
    class="pin"
    transform={center(area).translation()}
    class.room={@space is some(:plenty | :beds(_))}
    class.shut={@space is some(:full | :unheated)}
    class.caller={has_caller}
  >
    <circle r="38"/>
    <text class="beds" y="10">{pin_label(@space)}</text>
    <text class="area" y="-52">{capitalized(area.title)}</text>
    <text class="shelter" y="70">{map_label(area.shelter().title)}</text>
  </g>
}

fn pin_label(space: Space?) -> Text {
  match space {
    none => "?"
    some(:plenty) => "lots"
    some(:beds(count)) => "{count}"
    some(:full) => "full"
    some(:unheated) => "cold"
  }
}
