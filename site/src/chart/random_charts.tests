// Maps that are made from a seed, or from one of the rules' random nets.
import random
import ../rules/net { Kind, Net }
import ./chart { Chart, Column, Place, Row, Step, max_arrows, max_steps }
import ./sketch { sketch, step }

// Each step is named by its number. The arrows and call-offs that a map may not have are left out.
pub fn chart_of(net: Net) -> Chart {
  steps = List.filled_by(net.kinds.size, at => step(net.kinds[at], "{at}", at % 3, Row(at)))
  var chart = sketch("", ["A", "B", "C"], steps, [])
  for link in net.links {
    chart.connect(link.from, link.to) catch _ { continue }
    chart.set_call_off(chart.arrows.size - 1, link.call_off) catch _ { continue }
  }

  chart
}

pub fn add_numbered(edit chart: Chart, kind: Kind) -> Size {
  at = chart.steps.size
  chart.add_step(step(kind, "{at}", at % chart.lanes.size, Row(at / chart.lanes.size)))
}

// A sound map of loops and of splits with two to four branches, each put on an arrow of another.
pub fn branching(seed: u64) -> Chart {
  var dice = random.new(seed), chart = sketch("", ["A", "B", "C"], [], [])
  (start, end) = (add_numbered(edit chart, :start), add_numbered(edit chart, :end))
  chart.connect(start, end)

  ends: List<(Kind, Kind)> = [
    (:task, :choice), (:choice, :choice), (:parallel, :parallel), (:task, :parallel),
  ]
  for _ in 0..3 {
    kinds = ends[dice.below(ends.size)]
    (first, last) = (add_numbered(edit chart, kinds.0), add_numbered(edit chart, kinds.1))
    arrow = chart.disconnect(dice.below(chart.arrows.size))
    chart.connect(arrow.from, first)
    chart.connect(last, arrow.to)
    if kinds == (:task, :choice) {
      chart.connect(first, last)
      chart.connect(last, first, "again")
      continue
    }

    for branch in 0..2 + dice.below(3) {
      has_task = branch > 0 or dice.below(2) == 0
      source = if has_task { add_numbered(edit chart, :task) } else { first }
      if has_task { chart.connect(first, source) }
      chart.connect(source, last, "way {branch}")
    }
  }

  chart
}

// Step 0 has these many arrows in and out, from and to steps that are thrown round it.
pub fn hub(kind: Kind, ins: Int, outs: Int, seed: u64) -> Chart {
  var dice = random.new(seed), chart = Chart("", "")
  chart.add_step(Step { kind, name: "", place: Place { lane: 0, column: 2, row: 3 } })
  rows = if seed % 2 == 0 { 3 } else { 7 }
  while chart.steps.size <= ins + outs {
    place = Place { lane: 0, column: Column(dice.below(6)), row: Row(dice.below(rows)) }
    other = chart.add_step(Step { kind: :task, name: "", place }) catch _ { continue }
    if other <= ins { chart.connect(other, 0) } else { chart.connect(0, other) }
  }

  chart
}

// As many steps and arrows as a map takes, thrown anywhere in a space of this size.
pub fn scattered(seed: u64, lanes: Int, columns: Int, rows: Int) -> Chart {
  require lanes * columns * rows >= max_steps

  var dice = random.new(seed), chart = Chart("Scattered", "")
  for _ in 1..lanes { chart.add_lane("") }
  while chart.steps.size < max_steps {
    (row, column) = (Row(dice.below(rows)), Column(dice.below(columns)))
    next =
      step(if dice.below(3) == 0 { :choice } else { :task }, "", dice.below(lanes), row, column)
    _ = chart.add_step(next) catch _ { continue }
  }

  while chart.arrows.size < max_arrows {
    chart.connect(dice.below(max_steps), dice.below(max_steps)) catch _ { continue }
  }

  chart
}
