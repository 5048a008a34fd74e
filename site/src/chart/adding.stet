// Adds a step, with a place and arrows to suit where it was asked for.
import ../rules/net { Kind }
import ./chart { Chart, Place, Refusal, Row, Step }
import ./editing { free_place }

pub type Spot = anywhere | at(Place) | after(step: Size) | on(arrow: Size)

// A diamond gets another branch. Any other step keeps to one way out, so a new step goes on that.
pub fn spot_after(chart: Chart, step: Size) -> Spot {
  match chart.steps[step].kind {
    :end | :branch_end => :anywhere
    :start | :task if chart.arrows.find_where(arrow => arrow.from == step) is some(arrow) =>
      :on(arrow)
    else => :after(step)
  }
}

pub fn Spot.suits(self, kind: Kind) -> Bool {
  match self {
    :anywhere | :at(_) => true
    :after(_) => kind != :start
    :on(_) => kind != :start and not kind.is_ending()
  }
}

// Returns the new step.
pub fn add_step(edit chart: Chart, spot: Spot, kind: Kind) -> ignorable Size {
  place = make_room(edit chart, spot)
  added = chart.add_step(Step { kind, name: "", place })
  match spot {
    :after(step) => chart.connect(step, added)
    :on(number) => {
      arrow = chart.disconnect(number)
      chart.connect(arrow.from, added, arrow.label, arrow.call_off)
      chart.connect(added, arrow.to)
    }
    else => {}
  }

  added
}

fn make_room(edit chart: Chart, spot: Spot) -> Place {
  match spot {
    :anywhere => first_gap(chart)
    :at(place) => place
    :after(step) if chart.arrows.any(arrow => arrow.from == step) => {
      under = below(chart.steps[step].place)
      free_place(chart, under.lane, under.row)
    }
    :after(step) => clear_below(edit chart, step)
    :on(arrow) => clear_below(edit chart, chart.arrows[arrow].from)
  }
}

fn first_gap(chart: Chart) -> Place {
  var place = Place { lane: 0, row: 0 }
  while chart.step_at(place) is not none { place = below(place) }
  place
}

fn clear_below(edit chart: Chart, step: Size) -> Place {
  place = below(chart.steps[step].place)
  if chart.step_at(place) is not none { chart.open_row(place.row) }
  place
}

fn below(place: Place) -> Place {
  Place { ..place, row: Row.of(place.row + 1) else fail Refusal.no_room }
}
