// All that's needed to draw a map, including where its words go.
import ../chart/chart { Chart }
import ./captions { Caption }
import ./geometry { Route }
import ./grid { Grid }
import ./labels { place_label }
import ./obstacles { Obstacle, obstacles_on }
import ./step_names { place_name }

pub data Layout { grid: Grid, routes: List<Route>, captions: List<Caption> }

// The labels are placed first, and each caption keeps off those before it.
pub fn Layout.new(chart: Chart, routes: [Route]) -> Layout {
  grid = Grid(chart)
  var taken = obstacles_on(chart, grid, routes), captions = List<Caption>()
  for at, arrow in chart.arrows {
    if arrow.label.is_blank() { continue }
    label = place_label(arrow.label, at, routes[at], taken)
    taken.push(Obstacle { area: label.area, sort: :words })
    captions.push(label)
  }

  // A task has its name inside it.
  for step in chart.steps {
    if step.kind == :task or step.name.is_blank() { continue }
    name = place_name(step.name, grid.area_of(step), taken)
    taken.push(Obstacle { area: name.area, sort: :words })
    captions.push(name)
  }

  Layout { grid, routes, captions }
}
