// All that's needed to draw a map, including where its words go.
import ../chart/chart { Chart }
import ./geometry { Area, Point, Route }
import ./grid { Grid }

// Words aren't measured, so these are estimates for the caption's font.
const letter_width = 7.0
const line_height = 15.0
const widest_caption = 120.0

// A name keeps this far from its step, clear of the outline round one that's selected or picked.
const name_gap = 7.0

// It may go further off if it would otherwise cover other words.
const wider_name_gaps = [name_gap, 22.0, 37.0]

// A label should be this much nearer to its own arrow than to any other.
const label_margin = 2.0

// A label that has no place by its arrow's tail is tried at this many more, evenly spread.
const further_spots = 23

const sides = [(1.0, 0.0), (0.0, -1.0), (-1.0, 0.0), (0.0, 1.0)]

// A click this near a line is on it. That allows for its rounded corners, and for whole pixels.
const line_reach = 2.5

// The side of its area that a caption's words keep to.
pub type Alignment = left | center | right

pub data Caption { text: Text, area: Area, alignment: Alignment, is_on_arrow: Bool }

pub data Layout { grid: Grid, routes: List<Route>, captions: List<Caption> }

// A point that a caption may touch, and the way that the caption spreads from it.
data Anchor { point: Point, dx: F64, dy: F64 }

// `solid` is a step or the map's edge, and `mark` is a cross or the place where a counter waits.
type Sort = words | solid | line(arrow: Size) | mark

data Obstacle { area: Area, sort: Sort }

pub fn Layout.new(chart: Chart, routes: [Route]) -> Layout {
  grid = Grid(chart)
  var taken = obstacles(chart, grid, routes), captions = List<Caption>()
  for at, arrow in chart.arrows {
    if arrow.label.is_blank() { continue }
    label = best_caption(arrow.label, anchors_along(routes[at]), taken, arrow: at)
    taken.push(Obstacle { area: label.area, sort: :words })
    captions.push(label)
  }

  // A task has its name inside it.
  for step in chart.steps {
    if step.kind == :task or step.name.is_blank() { continue }
    var name = best_caption(step.name, anchors_round(grid.area_of(step), name_gap), taken)
    if captions.any(other => other.area.overlaps(name.area)) {
      anchors = wider_name_gaps.flat_map(gap => anchors_round(grid.area_of(step), gap))
      name = best_caption(step.name, anchors, taken)
    }

    taken.push(Obstacle { area: name.area, sort: :words })
    captions.push(name)
  }

  Layout { grid, routes, captions }
}

// The arrow whose line, head or cross is at this point. Of several, it's the one whose line is
// nearest.
pub fn Layout.arrow_at(self, chart: Chart, point: Point) -> Size? {
  spot = Area { center: point, width: 0.0, height: 0.0 }
  arrows = List.filled_by(@routes.size, arrow => Size(arrow)).filter(arrow => {
    route = @routes[arrow]
    route.gap_to(spot) <= line_reach
      or route.head_area().overlaps(spot)
      or (chart.arrows[arrow].call_off is not none and route.mark_area().overlaps(spot))
  })

  arrows.min_by(arrow => @routes[arrow].gap_to(spot))
}

fn obstacles(chart: Chart, grid: Grid, routes: [Route]) -> List<Obstacle> {
  var found = chart.steps.map(step => Obstacle { area: grid.area_of(step), sort: :solid })
  for at, route in routes {
    for (from, to) in route.legs() {
      found.push(Obstacle { area: Area.between(from, to, 2.0), sort: :line(at) })
    }

    resting_place = Area { center: route.resting_point(), width: 18.0, height: 18.0 }
    found.push(Obstacle { area: resting_place, sort: :mark })
    if chart.arrows[at].call_off is not none {
      found.push(Obstacle { area: route.mark_area(), sort: :mark })
    }
  }

  // Lines just outside the map keep captions from being cut off.
  top_left = Point { x: -2.0, y: -2.0 }
  top_right = Point { x: grid.width() + 2.0, y: -2.0 }
  found.push(Obstacle { area: Area.between(top_left, top_right, 1.0), sort: :solid })
  for corner in [top_left, top_right] {
    edge = Area.between(corner, corner.shifted(0.0, grid.height()), 1.0)
    found.push(Obstacle { area: edge, sort: :solid })
  }

  found
}

// Takes the first of the places that have the least wrong with them. A label has its `arrow`.
fn best_caption(text: Str, anchors: [Anchor], taken: [Obstacle], arrow: Size? = none) -> Caption {
  sizes = sizes_for(text)
  var choices = List<(Flaws, Caption)>()

  // A few anchors at a time share a list of what's near, since a full map has a lot that isn't.
  for group in anchors.chunks(sides.size) {
    center = group[0].point
    spread = group.sum(anchor => anchor.point.distance_to(center)) + line_height
    reach = Area {
      center,
      width: (spread + widest_caption) * 2.0,
      height: (spread + line_height * 2.0) * 2.0,
    }

    near = taken.filter(obstacle => obstacle.area.overlaps(reach))
    for anchor in group {
      for size in sizes {
        caption = anchor.caption(text, size, is_on_arrow: arrow is not none)
        flaws = flaws_of(caption.area, near, arrow)
        if flaws == Flaws {} { return caption }
        choices.push((flaws, caption))
      }
    }
  }

  (choices.min_by(choice => choice.0) else panic("there are always anchors")).1
}

fn Anchor.caption(self, text: Str, size: (F64, F64), is_on_arrow: Bool) -> Caption {
  (width, height) = size
  Caption {
    text,
    area: Area { center: @point.shifted(@dx * width / 2.0, @dy * height / 2.0), width, height },
    alignment: if @dx > 0.0 { :left } else if @dx < 0.0 { :right } else { :center },
    is_on_arrow,
  }
}

// What's wrong with a place, worst first. The middle two are only for labels.
data Flaws is Ordered {
  words_covered: Int = 0,
  solids_covered: Int = 0,
  is_by_another_arrow: Bool = false,
  all_covered: Int = 0,
}

fn flaws_of(area: Area, obstacles_near: [Obstacle], arrow: Size?) -> Flaws {
  var flaws = Flaws {}, own_gap = widest_caption, other_gap = widest_caption
  for obstacle in obstacles_near {
    covered = Int(obstacle.area.overlaps(area))
    flaws.all_covered += covered
    match obstacle.sort {
      :words => flaws.words_covered += covered
      _ if arrow is none => {}
      :solid => flaws.solids_covered += covered
      :line(owner) if owner == arrow => own_gap = min(own_gap, obstacle.area.gap_to(area))
      :line(_) => other_gap = min(other_gap, obstacle.area.gap_to(area))
      :mark => {}
    }
  }

  flaws.is_by_another_arrow = arrow is not none and other_gap < own_gap + label_margin
  flaws
}

// A caption of several words is on two lines if that fits, so as to stay inside its lane.
fn sizes_for(text: Str) -> List<(F64, F64)> {
  letters = text.char_count()
  var longer_half = Int(letters), before = 0
  for letter in text.chars {
    if letter == ' ' {
      longer_half = min(longer_half, max(before, letters - before - 1))
    }

    before += 1
  }

  two_lines = (min(width_of(longer_half), widest_caption), line_height * 2.0)
  one_line = (width_of(letters), line_height)
  if width_of(letters) > widest_caption { return [two_lines] }
  if longer_half == letters { [one_line] } else { [two_lines, one_line] }
}

fn width_of(letters: Int) -> F64 { F64(letters) * letter_width + 4.0 }

fn anchors_round(area: Area, margin: F64) -> List<Anchor> {
  gap = area.width / 2.0 + margin
  middles = [(1.0, 0.0), (-1.0, 0.0), (0.0, 1.0), (0.0, -1.0)]
  corners = [(1.0, -1.0), (-1.0, -1.0), (1.0, 1.0), (-1.0, 1.0)]
  middles.map(((dx, dy)) => Anchor { point: area.center.shifted(dx * gap, dy * gap), dx, dy })
    + corners.map(((dx, dy)) => Anchor { point: area.center.shifted(dx * gap, dy * 10.0), dx, dy })
}

// An arrow's label goes near its tail, where the choice is made, or failing that, further along.
fn anchors_along(route: Route) -> List<Anchor> {
  var spots: List<(F64, F64)> = [(12.0, 5.0), (22.0, 3.0), (12.0, 11.0), (40.0, 3.0), (64.0, 3.0)]
  for share in 1..=further_spots {
    spots.push((route.length() * F64(share) / F64(further_spots + 1), 3.0))
  }

  spots.flat_map(((distance, gap)) => sides.map(((dx, dy)) => Anchor {
    point: route.point_at(distance).shifted(dx * gap, dy * gap),
    dx,
    dy,
  }))
}
