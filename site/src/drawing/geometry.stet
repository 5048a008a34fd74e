// Points, boxes and lines, in the drawing's own units.

pub data Point { x: F64, y: F64 }

pub fn Point.shifted(self, dx: F64, dy: F64) -> Point { Point { x: @x + dx, y: @y + dy } }

pub fn Point.toward(self, other: Point, share: F64) -> Point {
  @shifted((other.x - @x) * share, (other.y - @y) * share)
}

// Every line on a map is level or upright, so this is its length.
pub fn Point.distance_to(self, other: Point) -> F64 { (other.x - @x).abs() + (other.y - @y).abs() }

pub data Area { center: Point, width: F64, height: F64 }

// The box round a line that has this thickness.
pub fn Area.between(from: Point, to: Point, thickness: F64) -> Area {
  Area {
    center: from.toward(to, 0.5),
    width: (to.x - from.x).abs() + thickness,
    height: (to.y - from.y).abs() + thickness,
  }
}

pub fn Area.grown(self, margin: F64) -> Area {
  Area { center: @center, width: @width + margin * 2.0, height: @height + margin * 2.0 }
}

// The box round both.
pub fn Area.joined(self, other: Area) -> Area {
  top_left = Point { x: min(@left(), other.left()), y: min(@top(), other.top()) }
  bottom_right = Point { x: max(@right(), other.right()), y: max(@bottom(), other.bottom()) }
  Area.between(top_left, bottom_right, 0.0)
}

fn Area.left(self) -> F64 { @center.x - @width / 2.0 }

fn Area.right(self) -> F64 { @center.x + @width / 2.0 }

fn Area.top(self) -> F64 { @center.y - @height / 2.0 }

fn Area.bottom(self) -> F64 { @center.y + @height / 2.0 }

pub fn Area.overlaps(self, other: Area) -> Bool {
  (@center.x - other.center.x).abs() * 2.0 < @width + other.width
    and (@center.y - other.center.y).abs() * 2.0 < @height + other.height
}

// How far it is across and down from one to the other, or 0 if they touch.
pub fn Area.gap_to(self, other: Area) -> F64 {
  across = (@center.x - other.center.x).abs() - (@width + other.width) / 2.0
  down = (@center.y - other.center.y).abs() - (@height + other.height) / 2.0
  max(across, 0.0) + max(down, 0.0)
}

// The corners of an arrow, from its tail to its tip.
pub data Route { points: List<Point> }

pub fn Route.tip(self) -> Point { @points[@points.size - 1] }

pub fn Route.legs(self) -> List<(Point, Point)> {
  List.filled_by(@points.size - 1, at => (@points[at], @points[at + 1]))
}

pub fn Route.length(self) -> F64 { @legs().sum(((from, to)) => from.distance_to(to)) }

pub fn Route.point_at(self, distance: F64) -> Point {
  var left = max(distance, 0.0)
  for (from, to) in @legs() {
    length = from.distance_to(to)
    if left < length { return from.toward(to, left / length) }
    left -= length
  }

  @tip()
}

pub fn Route.gap_to(self, area: Area) -> F64 {
  @legs().map(((from, to)) => Area.between(from, to, 0.0).gap_to(area)).min()
    else panic("a route has a leg")
}

// A counter waits just behind the arrowhead.
pub fn Route.resting_distance(self) -> F64 { @length() - 20.0 }

pub fn Route.resting_point(self) -> Point { @point_at(@resting_distance()) }

// A call-off's mark goes at the tail, clear of a counter that waits on a short arrow.
pub fn Route.mark_point(self) -> Point { @point_at(7.0) }

const corner_radius = 8.0
const head_length = 8.0

pub fn Route.head_area(self) -> Area {
  Area { center: @point_at(@length() - head_length / 2.0), width: head_length, height: head_length }
}

pub fn Route.mark_area(self) -> Area { Area { center: @mark_point(), width: 12.0, height: 12.0 } }

// An SVG path with rounded corners. It stops short, so that the arrowhead stays sharp.
pub fn Route.line_path(self) -> Text {
  var path = "M{written(@points[0])}"
  for at in 1..@points.size - 1 {
    (before, corner, after) = (@points[at - 1], @points[at], @points[at + 1])
    path.add(" L{written(near(corner, before))} Q{written(corner)} {written(near(corner, after))}")
  }

  "{path} L{written(@point_at(@length() - head_length / 2.0))}"
}

pub fn Route.head_path(self) -> Text {
  tip = @tip()
  base = @point_at(@length() - head_length)
  (dx, dy) = ((tip.y - base.y) / 2.0, (tip.x - base.x) / 2.0)
  "M{written(tip)} L{written(base.shifted(dx, dy))} L{written(base.shifted(-dx, -dy))} Z"
}

fn near(corner: Point, other: Point) -> Point {
  corner.toward(other, min(0.5, corner_radius / corner.distance_to(other)))
}

fn written(point: Point) -> Text { "{point.x.to_fixed(1)} {point.y.to_fixed(1)}" }
