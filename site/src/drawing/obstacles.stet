// What a caption should keep off.
import ../chart/chart { Chart }
import ./geometry { Area, Point, Route }
import ./grid { Grid }

// `solid` is a step or the map's edge, and `mark` is a cross or the place where a counter waits.
pub type Sort = words | solid | line(arrow: Size) | mark

pub data Obstacle { area: Area, sort: Sort }

// All that's drawn before any caption is placed.
pub fn obstacles_on(chart: Chart, grid: Grid, routes: [Route]) -> List<Obstacle> {
  var found = chart.steps.map(step => Obstacle { area: grid.area_of(step), sort: :solid })
  for at, route in routes {
    for (from, to) in route.legs() {
      found.push(Obstacle { area: Area.between(from, to, 2.0), sort: :line(at) })
    }

    resting_place = Area { center: route.resting_point(), width: 18.0, height: 18.0 }
    found.push(Obstacle { area: resting_place, sort: :mark })
    if chart.arrows[at].call_off is not none {
      found.push(Obstacle { area: route.mark_area(), sort: :mark })
    }
  }

  // Lines just outside the map keep captions from being cut off.
  top_left = Point { x: -2.0, y: -2.0 }
  top_right = Point { x: grid.width() + 2.0, y: -2.0 }
  found.push(Obstacle { area: Area.between(top_left, top_right, 1.0), sort: :solid })
  for corner in [top_left, top_right] {
    edge = Area.between(corner, corner.shifted(0.0, grid.height()), 1.0)
    found.push(Obstacle { area: edge, sort: :solid })
  }

  found
}
