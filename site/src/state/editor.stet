// What's selected on the map, and the edits that act on it.
import ../chart/editing { delete_step }
import ./desk
import ./replay

pub type Selection = nothing | step(Size) | arrow(Size)

pub var selection = Selection.nothing

// Nothing is selected while a run is on the map.
pub fn select(chosen: Selection) {
  if replay.playback is none { @selection = chosen }
}

pub fn delete_selected() {
  match @selection {
    :step(step) => desk.change(chart => delete_step(edit chart, step))
    :arrow(arrow) => desk.change(chart => chart.disconnect(arrow))
    :nothing => return
  }

  @selection = :nothing
}

// The new arrow is selected, ready for a label.
pub fn connect(from: Size, to: Size) {
  if desk.change(chart => chart.connect(from, to)) {
    @selection = :arrow(desk.chart.arrows.size - 1)
  }
}
