// What's selected on the map, and the edits that act on it.
import ../chart/adding { Spot, add_step, spot_after }
import ../chart/chart { Chart, Place }
import ../chart/editing { delete_step, drop_step, move_right_in_lane }
import ../drawing/tracks { Heading }
import ../rules/net { CallOff, Kind }
import ./desk
import ./replay

pub type Selection = nothing | step(Size) | arrow(Size) | place(Place)

pub var selection = Selection.nothing

// Where a new step would go.
pub live spot: Spot = match @selection {
  :nothing => :anywhere
  :step(step) => spot_after(desk.chart, step)
  :arrow(arrow) => :on(arrow)
  :place(place) => :at(place)
}

// What the selected arrow is set to call off.
pub live call_off: CallOff? = if @selection is :arrow(arrow) {
  desk.chart.arrows.get(arrow)?.call_off
} else {
  none
}

// Nothing is selected while a run is on the map.
pub fn select(chosen: Selection) {
  if replay.playback is none { @selection = chosen }
}

pub fn add(kind: Kind) {
  if desk.change(chart => add_step(edit chart, @spot, kind)) { name_new_step() }
}

fn name_new_step() {
  show_step(desk.chart.steps.size - 1)
  Window.focus("name")
}

fn show_step(step: Size) {
  @selection = :step(step)
  Window.scroll_into_view("step-{step}")
}

pub fn move_step(step: Size, place: Place) {
  if desk.change(chart => drop_step(edit chart, step, place)) { show_step(step) }
}

// Moves the selected step to the next empty place.
pub fn nudge(heading: Heading) {
  :step(step) = @selection else return
  from = desk.chart.steps[step].place
  if desk.layout.grid.next_free_place(desk.chart, from, heading) is some(place) {
    move_step(step, place)
  }
}

pub fn nudge_in_lane() {
  :step(step) = @selection else return
  if desk.change(chart => move_right_in_lane(edit chart, step)) { show_step(step) }
}

pub fn delete_selected() {
  match @selection {
    :step(step) => desk.change(chart => delete_step(edit chart, step))
    :arrow(arrow) => desk.change(chart => chart.disconnect(arrow))
    else => return
  }

  @selection = :nothing
}

// The new arrow is selected, ready for a label.
pub fn connect(from: Size, to: Size) {
  if desk.change(chart => chart.connect(from, to)) {
    @selection = :arrow(desk.chart.arrows.size - 1)
  }
}

// An arrow to an empty place gets a new task there.
pub fn connect_to_place(from: Size, place: Place) {
  if desk.chart.step_at(place) is some(to) {
    if to != from { connect(from, to) }
  } else if desk.change(chart => {
    added = add_step(edit chart, :at(place), :task)
    chart.connect(from, added)
  }) {
    name_new_step()
  }
}

pub fn replace_chart(replacement: Chart) {
  @selection = :nothing
  desk.change(chart => chart = replacement)
}

pub fn add_lane() {
  if desk.change(chart => chart.add_lane("")) { Window.focus("lane-{desk.chart.lanes.size - 1}") }
}

// These two renumber the lanes, so a selected place would be somewhere else, or nowhere.
pub fn move_lane(from: Size, to: Size) {
  @selection = :nothing
  desk.change(chart => chart.move_lane(from, to))
}

pub fn remove_lane(lane: Size) {
  @selection = :nothing
  desk.change(chart => chart.remove_lane(lane))
}
