// Where things are on a map that's 1200 wide and 820 high.
import math { tau }
import ../town/geography { Area, Road }

pub data Point { x: F64, y: F64 }

pub table center(area: Area) -> Point {
  :north_hill  => Point { x: 125.0, y: 135.0 }
  :orchards    => Point { x: 425.0, y: 115.0 }
  :millside    => Point { x: 770.0, y: 135.0 }
  :quarry_end  => Point { x: 1085.0, y: 150.0 }
  :pine_hollow => Point { x: 115.0, y: 470.0 }
  :village     => Point { x: 455.0, y: 410.0 }
  :school_hill => Point { x: 880.0, y: 425.0 }
  :depot       => Point { x: 350.0, y: 700.0 }
  :flats       => Point { x: 750.0, y: 700.0 }
}

pub fn Point.translation(self) -> Text { "translate({@x.to_fixed(1)} {@y.to_fixed(1)})" }

// The point at this distance, in a direction that's given in turns, clockwise from the top.
pub fn Point.toward(self, turns: F64, distance: F64) -> Point {
  Point { x: @x + distance * (turns * tau).sin(), y: @y - distance * (turns * tau).cos() }
}

pub fn distance(a: Point, b: Point) -> F64 { (a.x - b.x).hypot(a.y - b.y) }

fn between(a: Point, b: Point, share: F64) -> Point {
  Point { x: a.x + (b.x - a.x) * share, y: a.y + (b.y - a.y) * share }
}

// Each road is a curve that's pulled a little to one side, toward this point.
fn bend(road: Road) -> Point {
  (a, b) = (center(road.start), center(road.end))
  pull = if Int(road) % 2 == 0 { 0.1 } else { -0.1 }
  middle = between(a, b, 0.5)
  Point { x: middle.x + (b.y - a.y) * pull, y: middle.y - (b.x - a.x) * pull }
}

pub fn along(road: Road, share: F64) -> Point {
  between(
    between(center(road.start), bend(road), share),
    between(bend(road), center(road.end), share),
    share,
  )
}

pub fn road_path(road: Road) -> Text {
  (a, b, c) = (center(road.start), bend(road), center(road.end))
  "M{a.x} {a.y}Q{b.x} {b.y} {c.x} {c.y}"
}

// The angle at which to write a road's name, in degrees, so that it's never upside down.
pub fn slope(road: Road) -> F64 {
  (a, b) = (center(road.start), center(road.end))
  ((b.y - a.y) / (b.x - a.x)).atan() * 360.0 / tau
}
