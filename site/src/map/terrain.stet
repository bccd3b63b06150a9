// What both maps have in common. Each sets the colors by CSS variables.
import random
import ../town/geography { Area, Road }
import ../words/names { map_label }
import ./layout { Point, along, center, distance, road_path, slope }

const trees: List<Point> = plant_trees()

fn plant_trees() -> List<Point> {
  var rng = random.new(4)
  roadsides = Road.all.flat_map(road => List.filled_by(11, step => along(road, F64(step) / 10.0)))
  spots = List.filled_by(330, _ => Point { x: F64(rng.below(1200)), y: F64(rng.below(820)) })
  spots.filter(
    spot => not 545.0 < spot.x < 700.0
      and roadsides.all(point => distance(spot, point) > 44.0)
      and Area.all.all(area => distance(spot, center(area)) > 125.0)
  )
}

pub view Terrain() {
  <g aria-hidden="true">
    <path
      class="trees"
      d={trees.map(tree => "M{tree.x} {tree.y}l6 11h-3l6 11h-18l6-11h-3z").join("")}
    />
    <path class="river" d="M612 30C570 170 690 270 668 420S545 620 590 830"/>
    <path class="lake" d="M520 0q14 40 60 44h58q50-6 66-44z"/>
    <path class="dam" d="M576 46h66"/>
    for road in Road.all {
      <path class="road" d={road_path(road)}/>
    }
    <path
      class="mast"
      d="M1040 690l20-90 20 90m-35-22h30m-25-23h20M1044 588a22 22 0 0 0 0 26m32-26a22 22 0 0 1 0 26"
    />
    <text x="1060" y="718">"WTMK"</text>
  </g>
}

pub view RoadName(road: Road) {
  <text
    class="road-name"
    y="-20"
    transform="{along(road, 0.5).translation()} rotate({slope(road).to_fixed(0)})"
  >
    {map_label(road.title)}
  </text>
}

pub view Barrier(road: Road) {
  <g class="barrier" transform={along(road, 0.5).translation()} data-road={road.name}>
    <circle r="14"/>
    <path d="M-6-6L6 6M6-6L-6 6"/>
  </g>
}
