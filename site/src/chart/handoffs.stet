// Where work changes hands.
import ./chart { Chart }

// `giver` and `taker` are lanes.
pub data Handoff { key arrow: Size, giver: Size, taker: Size }

// The arrows that cross from one lane to another, from the top of the map down.
pub fn handoffs_in(chart: Chart) -> List<Handoff> {
  claim every handoff: Handoff { result.has(handoff) == changes_hands(chart, handoff) }

  var handoffs = List<Handoff>()
  for at, arrow in chart.arrows {
    (giver, taker) = (chart.steps[arrow.from].place.lane, chart.steps[arrow.to].place.lane)
    if giver != taker { handoffs.push(Handoff { arrow: at, giver, taker }) }
  }

  handoffs.sorted_by(handoff => chart.steps[chart.arrows[handoff.arrow].from].place.row)
}

spec fn changes_hands(chart: Chart, handoff: Handoff) -> Bool {
  arrow = chart.arrows.get(handoff.arrow) else return false
  handoff.giver != handoff.taker
    and chart.steps[arrow.from].place.lane == handoff.giver
    and chart.steps[arrow.to].place.lane == handoff.taker
}
