// All that's needed to draw a map, including where its words go.
import ../chart/chart { Chart }
import ./geometry { Area, Point, Route }
import ./grid { Grid }

// Words aren't measured, so these are estimates for the caption's font.
const letter_width = 7.0
const line_height = 15.0
const widest_caption = 120.0

// A name keeps this far from its step, clear of the outline round one that's selected or picked.
const name_gap = 7.0

// A click this near a line is on it. That allows for its rounded corners, and for whole pixels.
const line_reach = 2.5

// The side of its area that a caption's words keep to.
pub type Alignment = left | center | right

pub data Caption { text: Text, area: Area, alignment: Alignment, is_on_arrow: Bool }

pub data Layout { grid: Grid, routes: List<Route>, captions: List<Caption> }

// A point that a caption may touch, and the way that the caption spreads from it.
data Anchor { point: Point, dx: F64, dy: F64 }

pub fn Layout.new(chart: Chart, routes: [Route]) -> Layout {
  grid = Grid(chart)
  var taken = obstacles(chart, grid, routes), captions = List<Caption>()
  for at, arrow in chart.arrows {
    if arrow.label.is_blank() { continue }
    captions.push(
      place_caption(arrow.label, anchors_along(routes[at]), edit taken, is_on_arrow: true)
    )
  }

  // A task has its name inside it.
  for step in chart.steps {
    if step.kind == :task or step.name.is_blank() { continue }
    captions.push(place_caption(step.name, anchors_round(grid.area_of(step)), edit taken))
  }

  Layout { grid, routes, captions }
}

// The arrow whose line, head or cross is at this point. Of several, it's the one whose line is
// nearest.
pub fn Layout.arrow_at(self, chart: Chart, point: Point) -> Size? {
  spot = Area { center: point, width: 0.0, height: 0.0 }
  arrows = List.filled_by(@routes.size, arrow => Size(arrow)).filter(arrow => {
    route = @routes[arrow]
    route.gap_to(spot) <= line_reach
      or route.head_area().overlaps(spot)
      or (chart.arrows[arrow].call_off is not none and route.mark_area().overlaps(spot))
  })

  arrows.min_by(arrow => @routes[arrow].gap_to(spot))
}

fn obstacles(chart: Chart, grid: Grid, routes: [Route]) -> List<Area> {
  var areas = chart.steps.map(step => grid.area_of(step))
  for at, route in routes {
    areas.append(route.legs().map(((from, to)) => Area.between(from, to, 2.0)))
    areas.push(Area { center: route.resting_point(), width: 18.0, height: 18.0 })
    if chart.arrows[at].call_off is not none { areas.push(route.mark_area()) }
  }

  // Lines just outside the map keep captions from being cut off.
  top_left = Point { x: -2.0, y: -2.0 }
  top_right = Point { x: grid.width() + 2.0, y: -2.0 }
  areas.push(Area.between(top_left, top_right, 1.0))
  for corner in [top_left, top_right] {
    areas.push(Area.between(corner, corner.shifted(0.0, grid.height()), 1.0))
  }

  areas
}

// Takes the first of the places that cover the fewest things.
fn place_caption(
  text: Str,
  anchors: [Anchor],
  edit taken: List<Area>,
  is_on_arrow: Bool = false,
) -> Caption {
  choices = anchors.flat_map(anchor => sizes_for(text).map(((width, height)) => Caption {
    text,
    area: Area {
      center: anchor.point.shifted(anchor.dx * width / 2.0, anchor.dy * height / 2.0),
      width,
      height,
    },
    alignment: if anchor.dx > 0.0 { :left } else if anchor.dx < 0.0 { :right } else { :center },
    is_on_arrow,
  }))

  best = choices.min_by(choice => taken.count(area => area.overlaps(choice.area)))
    else panic("there are always anchors")
  taken.push(best.area)
  best
}

// A caption of several words is on two lines if that fits, so as to stay inside its lane.
fn sizes_for(text: Str) -> List<(F64, F64)> {
  letters = text.char_count()
  var longer_half = Int(letters), before = 0
  for letter in text.chars {
    if letter == ' ' {
      longer_half = min(longer_half, max(before, letters - before - 1))
    }

    before += 1
  }

  two_lines = (min(width_of(longer_half), widest_caption), line_height * 2.0)
  one_line = (width_of(letters), line_height)
  if width_of(letters) > widest_caption { return [two_lines] }
  if longer_half == letters { [one_line] } else { [two_lines, one_line] }
}

fn width_of(letters: Int) -> F64 { F64(letters) * letter_width + 4.0 }

fn anchors_round(area: Area) -> List<Anchor> {
  gap = area.width / 2.0 + name_gap
  sides = [(1.0, 0.0), (-1.0, 0.0), (0.0, 1.0), (0.0, -1.0)]
  corners = [(1.0, -1.0), (-1.0, -1.0), (1.0, 1.0), (-1.0, 1.0)]
  sides.map(((dx, dy)) => Anchor { point: area.center.shifted(dx * gap, dy * gap), dx, dy })
    + corners.map(((dx, dy)) => Anchor { point: area.center.shifted(dx * gap, dy * 10.0), dx, dy })
}

// An arrow's label goes near its tail, where the choice is made.
fn anchors_along(route: Route) -> List<Anchor> {
  sides = [(1.0, 0.0), (0.0, -1.0), (-1.0, 0.0), (0.0, 1.0)]
  [(12.0, 5.0), (22.0, 3.0), (12.0, 11.0), (40.0, 3.0), (64.0, 3.0)].flat_map(
    ((distance, gap)) => sides.map(((dx, dy)) => Anchor {
      point: route.point_at(distance).shifted(dx * gap, dy * gap),
      dx,
      dy,
    })
  )
}
