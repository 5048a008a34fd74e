import random
import ../chart/chart { Place, Row, Step }
import ../chart/charts { four_way_claim, letter }
import ../chart/examples
import ../rules/net { Kind }
import ./routes { route_arrows }

fn layout_of(chart: Chart) -> Layout { Layout(chart, route_arrows(chart, Grid(chart))) }

test "labels and the names of all but tasks become captions" {
  expect layout_of(letter()).captions.map(caption => caption.text) == ["urgent", "Begin", "Sent"]
}

test "in the examples, no caption covers a step, an arrow or another caption" {
  for chart in examples.all() {
    layout = layout_of(chart)
    areas = obstacles_on(chart, layout.grid, layout.routes).map(it => it.area)
      + layout.captions.map(it => it.area)
    crowded = layout.captions.filter(it => areas.count(area => area.overlaps(it.area)) > 1)
    expect crowded.map(caption => caption.text) == []
  }
}

// Each label is beside its own arrow, and covers no step or other words. Returns whether each is
// also nearer to that arrow than to any other.
fn expect_readable(chart: Chart) -> Bool {
  layout = layout_of(chart)
  solids = chart.steps.map(step => layout.grid.area_of(step)) + layout.captions.map(it => it.area)
  var labels = layout.captions.filter(it => it.is_on_arrow), is_plain = true
  for at, arrow in chart.arrows {
    if arrow.label.is_blank() { continue }
    label = labels.remove(0)
    gaps = layout.routes.map(route => route.gap_to(label.area))
    expect label.text == arrow.label and gaps[at] <= 11.0
    expect solids.count(solid => solid.overlaps(label.area)) == 1
    if gaps.count(gap => gap <= gaps[at]) > 1 { is_plain = false }
  }

  is_plain
}

fn add_anywhere(edit chart: Chart, kind: Kind, name: Str, edit dice: random.Rng) -> Size {
  loop {
    place = Place { lane: dice.below(3), row: Row(dice.below(7)) }
    return chart.add_step(Step { kind, name, place }) catch _ { continue }
  }
}

// A choice whose outcomes lead to tasks, and from there to one ending, all thrown on three lanes.
fn thrown_choice(ways: Size, seed: u64) -> Chart {
  var dice = random.new(seed), chart = Chart("", "")
  for _ in 0..2 { chart.add_lane("") }
  start = add_anywhere(edit chart, :start, "Claim in", edit dice)
  choice = add_anywhere(edit chart, :choice, "Decision?", edit dice)
  end = add_anywhere(edit chart, :end, "Done", edit dice)
  chart.connect(start, choice)
  for label in ["Approve", "Reject", "Defer", "Escalate", "Ask again", "No"][..ways] {
    task = add_anywhere(edit chart, :task, "", edit dice)
    chart.connect(choice, task, label)
    chart.connect(task, end)
  }

  chart
}

test "in the examples and a four-way choice, each label can be read, and is plainly its arrow's" {
  expect expect_readable(each(examples.all() + [four_way_claim()]))
}

// Some arrows are hemmed in by others for their whole length. README.md gives these counts.
test "however a choice is laid out, its labels can be read, and few are as near to another arrow" {
  set_time_limit(120s)
  (ways, most_hemmed_in) = each<(Size, Int)>((2, 0), (3, 3), (4, 7), (5, 25), (6, 47))
  var hemmed_in = 0
  for seed in 0..300 {
    if not expect_readable(thrown_choice(ways, u64(seed))) { hemmed_in += 1 }
  }

  expect hemmed_in <= most_hemmed_in
}
