// What's selected on the map, and the edits that act on it.
import ../chart/adding { Spot, add_step, spot_after }
import ../chart/chart { Place }
import ../chart/editing { delete_step }
import ../rules/net { Kind }
import ./desk
import ./replay

pub type Selection = nothing | step(Size) | arrow(Size) | place(Place)

pub var selection = Selection.nothing

// Where a new step would go.
pub live spot: Spot = match @selection {
  :nothing => :anywhere
  :step(step) => spot_after(desk.chart, step)
  :arrow(arrow) => :on(arrow)
  :place(place) => :at(place)
}

// Nothing is selected while a run is on the map.
pub fn select(chosen: Selection) {
  if replay.playback is none { @selection = chosen }
}

pub fn add(kind: Kind) {
  if desk.change(chart => add_step(edit chart, @spot, kind)) {
    added = desk.chart.steps.size - 1
    @selection = :step(added)
    Window.scroll_into_view("step-{added}")
    Window.focus("name")
  }
}

pub fn delete_selected() {
  match @selection {
    :step(step) => desk.change(chart => delete_step(edit chart, step))
    :arrow(arrow) => desk.change(chart => chart.disconnect(arrow))
    else => return
  }

  @selection = :nothing
}

// The new arrow is selected, ready for a label.
pub fn connect(from: Size, to: Size) {
  if desk.change(chart => chart.connect(from, to)) {
    @selection = :arrow(desk.chart.arrows.size - 1)
  }
}
