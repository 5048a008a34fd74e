// Edits that take several of a chart's own, and choose places for steps.
import ./chart { Chart, Column, Place, Refusal, Row, max_columns }

// A step in a plain chain leaves its neighbors joined, with the label and call-off of its arrow in.
pub fn delete_step(edit chart: Chart, step: Size) {
  ways_in = chart.arrows.filter(arrow => arrow.to == step)
  ways_out = chart.arrows.filter(arrow => arrow.from == step)

  // This makes room for the new arrow, if the map is full.
  if chart.arrows.find_where(arrow => arrow.to == step) is some(number) { chart.disconnect(number) }
  if ways_in is [way_in]
      and ways_out is [way_out]
      and chart.why_not_connect(way_in.from, way_out.to) is none {
    chart.connect(way_in.from, way_out.to, way_in.label, way_in.call_off)
  }

  chart.remove_step(step)
}

pub fn drop_step(edit chart: Chart, step: Size, place: Place) {
  require step < chart.steps.size and place.lane < chart.lanes.size
  spec before = old chart
  spec goes_beside = before.steps[step].place.lane != place.lane and is_taken(before, place)

  // On a step in another lane, it gets the leftmost empty place in that row, and no other moves.
  claim fails == (goes_beside and is_full_up_to(before, place, max_columns))
  claim if fails {
    chart == before
  } else if goes_beside {
    landed = chart.steps[step].place
    landed == Place { ..place, column: landed.column }
      and is_full_up_to(before, place, landed.column)
      and every at, other in before.steps { at == step or chart.steps[at] == other }
  } else {
    chart.steps[step].place == place
  }

  chart.move_step(step, landing_place(chart, step, place))
}

spec fn is_taken(chart: Chart, place: Place) -> Bool {
  any step in chart.steps { step.place == place }
}

spec fn is_full_up_to(chart: Chart, place: Place, end: Int) -> Bool {
  every column: Column { column >= end or is_taken(chart, Place { ..place, column }) }
}

// Where a step goes if it's dropped at this place.
pub fn landing_place(chart: Chart, step: Size, place: Place) -> Place {
  if chart.step_at(place) is none or chart.steps[step].place.lane == place.lane { return place }
  free_place(chart, place.lane, place.row)
}

pub fn move_to_lane(edit chart: Chart, step: Size, lane: Size) {
  place = chart.steps[step].place
  if lane != place.lane { chart.move_step(step, free_place(chart, lane, place.row)) }
}

pub fn move_right_in_lane(edit chart: Chart, step: Size) {
  place = chart.steps[step].place
  chart.move_step(step, free_place(chart, place.lane, place.row, first_column: place.column))
}

// This widens the lane if it has to.
pub fn free_place(chart: Chart, lane: Size, row: Row, first_column: Column = 0) -> Place {
  for column in first_column..max_columns {
    place = Place { lane, column: Column(column), row }
    if chart.step_at(place) is none { return place }
  }

  fail Refusal.no_room
}
