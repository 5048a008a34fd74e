// Arrows run on a fine mesh of tracks, and meet a step at one of the ports round it.
import ../chart/chart { Step }
import ./geometry { Point }
import ./grid { Grid, cell_height, cell_width }

// These counts are even, so that tracks cross at the middle of each cell.
const track_width = cell_width / 14.0
const track_height = cell_height / 6.0

pub table Heading | dx: Int | dy: Int {
  down            | 0       | 1
  right           | 1       | 0
  up              | 0       | -1
  left            | -1      | 0
}

pub fn Heading.opposite(self) -> Heading { Heading.all[(Int(self) + 2) % 4] }

pub fn Heading.is_level(self) -> Bool { @dy == 0 }

// Where two tracks cross.
pub data Junction { x: Int, y: Int }

pub fn Junction.at(point: Point) -> Junction {
  Junction { x: whole(point.x / track_width), y: whole(point.y / track_height) }
}

pub fn Junction.point(self) -> Point {
  Point { x: F64(@x) * track_width, y: F64(@y) * track_height }
}

pub fn Junction.ahead(self, heading: Heading, count: Int = 1) -> Junction {
  Junction { x: @x + heading.dx * count, y: @y + heading.dy * count }
}

// How many tracks a step covers, from its middle to one side.
pub fn reach(step: Step, side: Heading) -> Int {
  if side.is_level() and step.kind == :task { 5 } else { 2 }
}

// `junction` is just outside the step, and `edge` is on its outline. An arrowhead that stops short,
// at `threshold`, is clear of the ports round the corner.
pub data Port { side: Heading, is_central: Bool, junction: Junction, edge: Point, threshold: Point }

const threshold_depth = 17.0

// On a diamond or a circle, the outer ports of two sides come to almost the same point.
pub fn Port.is_beside(self, other: Port) -> Bool { 0.0 < @edge.distance_to(other.edge) < 8.0 }

// There are three on each side.
pub fn ports_of(grid: Grid, step: Step) -> List<Port> {
  Heading.all.flat_map(side => [0, -1, 1].map(offset => port_on(grid, step, side, offset)))
}

fn port_on(grid: Grid, step: Step, side: Heading, offset: Int) -> Port {
  area = grid.area_of(step)
  spread = if step.kind == :task and not side.is_level() { 2 } else { 1 }
  inside =
    Junction.at(area.center).ahead(if side.is_level() { :down } else { :right }, offset * spread)

  half = (if side.is_level() { area.width } else { area.height }) / 2.0
  aside = inside.point().distance_to(area.center)
  depth = match step.kind {
    :task => half
    :choice | :parallel => half - aside
    :start | :end | :branch_end => (half * half - aside * aside).sqrt()
  }

  Port {
    side,
    is_central: offset == 0,
    junction: inside.ahead(side, reach(step, side) + 1),
    edge: moved(inside.point(), side, depth),
    threshold: moved(inside.point(), side, max(depth, threshold_depth)),
  }
}

fn moved(point: Point, heading: Heading, distance: F64) -> Point {
  point.shifted(F64(heading.dx) * distance, F64(heading.dy) * distance)
}

fn whole(number: F64) -> Int {
  number.round().to_int() else panic("a grid's points are finite")
}
