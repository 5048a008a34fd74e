// Where the lanes and the steps are drawn.
import ../chart/chart { Chart, Column, Place, Row, Step, max_rows }
import ../rules/net { Kind }
import ./geometry { Area, Point }
import ./tracks { Heading }

pub const cell_width = 168.0
pub const cell_height = 78.0

const least_rows = 7

// A step that's dropped this near a lane's right edge widens the lane.
const widening_strip = 20.0

pub table size_of(kind: Kind) -> (F64, F64) {
  :task                         => (124.0, 44.0)
  :choice or :parallel          => (44.0, 44.0)
  :start or :end or :branch_end => (34.0, 34.0)
}

// `widths` has the number of columns in each lane.
pub data Grid { widths: List<Int>, rows: Int }

// A lane is as wide as its steps need, and there's a spare row at the bottom.
pub fn Grid.new(chart: Chart) -> Grid {
  var widths = List.filled(chart.lanes.size, 1), rows = least_rows
  for step in chart.steps {
    place = step.place
    widths[place.lane] = max(widths[place.lane], place.column + 1)
    rows = max(rows, place.row + 2)
  }

  Grid { widths, rows: min(rows, max_rows) }
}

pub fn Grid.width(self) -> F64 { @lane_left(@widths.size) }

pub fn Grid.height(self) -> F64 { F64(@rows) * cell_height }

pub fn Grid.lane_left(self, lane: Size) -> F64 { F64(@widths[..lane].sum()) * cell_width }

pub fn Grid.center(self, place: Place) -> Point {
  Point {
    x: @lane_left(place.lane) + (F64(place.column) + 0.5) * cell_width,
    y: (F64(place.row) + 0.5) * cell_height,
  }
}

pub fn Grid.area_of(self, step: Step) -> Area {
  (width, height) = size_of(step.kind)
  Area { center: @center(step.place), width, height }
}

pub fn Grid.has(self, place: Place) -> Bool { place.column < @widths[place.lane] }

pub fn Grid.place_at(self, point: Point) -> Place? {
  if not (0.0 <= point.x and 0.0 <= point.y < @height()) { return none }
  row = Row(try (point.y / cell_height).floor().to_int())
  var column = try (point.x / cell_width).floor().to_int()
  for lane, width in @widths {
    if column < width { return Place { lane, column: Column(column), row } }
    column -= width
  }

  none
}

// Where an arrow key takes a step.
pub fn Grid.next_free_place(self, chart: Chart, from: Place, heading: Heading) -> Place? {
  // No other step is pushed out of its place, and perhaps out of its department.
  claim every step in chart.steps { result != step.place }

  var place = try @next_place(from, heading)
  while chart.step_at(place) is not none { place = try @next_place(place, heading) }
  place
}

fn Grid.next_place(self, place: Place, heading: Heading) -> Place? {
  @place_at(@center(place).shifted(F64(heading.dx) * cell_width, F64(heading.dy) * cell_height))
}

// Like `place_at`, but it may give a column that the lane doesn't have yet.
pub fn Grid.drop_place(self, point: Point) -> Place? {
  place = try @place_at(point)
  if point.x < @lane_left(place.lane + 1) - widening_strip { return place }
  Place { ..place, column: Column.of(place.column + 1) else place.column }
}
