import ../chart/charts { letter }
import ../chart/examples

test "labels and the names of all but tasks become captions" {
  expect Layout(letter()).captions.map(caption => caption.text) == ["urgent", "Begin", "Sent"]
}

test "in the examples, no caption covers a step, an arrow or another caption" {
  for chart in examples.all() {
    layout = Layout(chart)
    areas = obstacles(chart, layout.grid, layout.routes) + layout.captions.map(it => it.area)
    crowded = layout.captions.filter(it => areas.count(area => area.overlaps(it.area)) > 1)
    expect crowded.map(caption => caption.text) == []
  }
}
