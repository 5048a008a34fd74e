// The summary of handoffs between departments.
import fields
import extra/data_table
import ../chart/chart { Chart }
import ../chart/handoffs { Handoff }
import ../state/checker
import ../state/sidebar
import ../words/names { arrow_name, lane_name }
import ./lane_tag { LaneTag }

pub view Handoffs(chart: Chart, handoffs: [Handoff]) {
  if handoffs.is_empty() {
    <p class="muted">"Work never changes hands. An arrow from one lane to another is a handoff."</p>
  } else {
    <ul aria-label="Handoffs">
      for handoff in handoffs { <HandoffRow chart={chart} handoff={handoff}/> }
    </ul>
    <Totals chart={chart} handoffs={handoffs}/>
  }
}

view HandoffRow(chart: Chart, handoff: Handoff) {
  from = chart.arrows[handoff.arrow].from

  <li
    class="handoff"
    tabindex="0"
    on.pointerenter={sidebar.point_at(handoff.arrow)}
    on.pointerleave={sidebar.point_at(none)}
    on.focus={
      sidebar.point_at(handoff.arrow)
      Window.scroll_into_view("step-{from}")
    }
    on.blur={sidebar.point_at(none)}
  >
    <div>
      <LaneTag chart={chart} lane={handoff.giver}/>
      " to "
      <LaneTag chart={chart} lane={handoff.taker}/>
      if checker.report.idle_steps.has(from) { <em>" never happens"</em> }
    </div>
    <div>{arrow_name(chart, handoff.arrow)}</div>
  </li>
}

data Total is fields.Fields { lane: Size, department: Text, gives: Int, takes: Int }

view Totals(chart: Chart, handoffs: [Handoff]) {
  live rows = List.filled_by(chart.lanes.size, lane => Total {
    lane,
    department: lane_name(chart, lane),
    gives: handoffs.count(handoff => handoff.giver == lane),
    takes: handoffs.count(handoff => handoff.taker == lane),
  })

  live columns = [
    data_table.column("department", "Department"),
    data_table.column("gives", "Gives", numeric: true),
    data_table.column("takes", "Takes", numeric: true),
  ]
  live totals = data_table.table(@rows, row => "{row.lane}", @columns)

  <data_table.Table table={@totals} label="Handoffs by department" cards={false}/>
}
