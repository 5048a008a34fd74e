import ../chart/chart { Chart }
import ../words/names { lane_name }

// A department's name, in its lane's color.
pub view LaneTag(chart: Chart, lane: Size) {
  found = chart.lanes.get(lane) else return

  <span class="lane-tag" data-lane={found.id}>{lane_name(chart, lane)}</span>
}
