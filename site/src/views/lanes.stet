// The list of lanes, in which they're named, added, put in order and removed.
import icons { Icon }
import extra/sortable { Sortable }
import ../chart/chart { Chart, Lane }
import ../state/desk
import ../state/editor
import ../words/names { lane_name }
import ./icon_button { IconButton }

pub view Lanes(chart: Chart) {
  <Sortable
    items={chart.lanes}
    id={lane => lane.id}
    name={lane => chart.lanes.find(lane).map(at => lane_name(chart, at)) else lane.name}
    label="Lanes"
    by_handle_only={true}
    on.move={editor.move_lane(value.from.index, value.to.index)}
  >
    view row(lane) { <LaneRow chart={chart} lane={lane}/> }
  </Sortable>
  <button class="add" on.click={editor.add_lane()}><Icon name={icons.plus}/>"Add a lane"</button>
}

view LaneRow(chart: Chart, lane: Lane) {
  at = chart.lanes.find_where(other => other.id == lane.id) else return

  <div class="lane" data-lane={lane.id}>
    <input
      id="lane-{at}"
      aria-label="Name of lane {at + 1}"
      placeholder="Department"
      maxlength="40"
      autocomplete="off"
      value={lane.name}
      on.input={desk.change(it => it.rename_lane(at, value), field: "lane {lane.id}")}
    />
    <IconButton
      label="Remove {lane_name(chart, at)}"
      icon={icons.trash}
      on.click={editor.remove_lane(at)}
    />
  </div>
}
