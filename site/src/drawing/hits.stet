// Which arrow a click hits.
import ../chart/chart { Chart }
import ./geometry { Area, Point, Route }

// A click this near a line is on it. That allows for its rounded corners, and for whole pixels.
const line_reach = 2.5

// The arrow whose line, head or cross is at this point. Of several, it's the one whose line is
// nearest.
pub fn arrow_at(chart: Chart, routes: [Route], point: Point) -> Size? {
  spot = Area { center: point, width: 0.0, height: 0.0 }
  arrows = List.filled_by(routes.size, arrow => Size(arrow)).filter(arrow => {
    route = routes[arrow]
    route.gap_to(spot) <= line_reach
      or route.head_area().overlaps(spot)
      or (chart.arrows[arrow].call_off is not none and route.mark_area().overlaps(spot))
  })

  arrows.min_by(arrow => routes[arrow].gap_to(spot))
}
