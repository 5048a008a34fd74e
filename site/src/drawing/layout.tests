import ../chart/charts { letter }
import ../chart/examples
import ./routes { route_arrows }

fn layout_of(chart: Chart) -> Layout { Layout(chart, route_arrows(chart, Grid(chart))) }

test "labels and the names of all but tasks become captions" {
  expect layout_of(letter()).captions.map(caption => caption.text) == ["urgent", "Begin", "Sent"]
}

test "in the examples, no caption covers a step, an arrow or another caption" {
  for chart in examples.all() {
    layout = layout_of(chart)
    areas = obstacles(chart, layout.grid, layout.routes) + layout.captions.map(it => it.area)
    crowded = layout.captions.filter(it => areas.count(area => area.overlaps(it.area)) > 1)
    expect crowded.map(caption => caption.text) == []
  }
}
