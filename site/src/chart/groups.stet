// The groups of arrows into a step that a repair might change together.
import ../rules/net { Kind }
import ./chart { Chart }

// All the arrows, and then those whose branches split at the same step, with the largest first.
pub fn groups_into(chart: Chart, target: Size, diamond: Kind) -> List<List<Size>> {
  ways_in = arrows_into(chart, target)
  sources = Map.of(ways_in, arrow => (arrow, steps_before(chart, arrow)))

  var groups: List<List<Size>> = [ways_in]
  for split, step in chart.steps {
    // A choice merges a choice's branches, and a parallel diamond joins those that start together.
    suits = (step.kind == :choice) == (diamond == :choice)
    if not suits or not splits(chart, split) { continue }
    group = ways_in.filter(arrow => sources[arrow].has(split))
    if not groups.has(group) { groups.push(group) }
  }

  groups.filter(group => is_worth_trying(chart, target, group)).sorted_by(group => -group.size)
}

// On a tangled map, two arrows may belong together though no split sets them apart from the rest.
pub fn pairs_into(chart: Chart, target: Size) -> List<List<Size>> {
  ways_in = arrows_into(chart, target)
  var pairs = List<List<Size>>()
  for at, second in ways_in {
    for first in ways_in[..at] { pairs.push([first, second]) }
  }

  pairs.filter(pair => is_worth_trying(chart, target, pair))
}

// The arrows into a step from choices that have several arrows out.
pub fn decisions_into(chart: Chart, target: Size) -> List<Size> {
  arrows_into(chart, target).filter(number => {
    from = chart.arrows[number].from
    chart.steps[from].kind == :choice and splits(chart, from)
  })
}

// Gathering all the arrows of a diamond that doesn't split would be the same as changing its kind,
// unless that would drop a call-off.
fn is_worth_trying(chart: Chart, target: Size, group: [Size]) -> Bool {
  only_gathers = chart.steps[target].kind is :choice | :parallel
    and not splits(chart, target)
    and not chart.arrows.any(arrow => arrow.from == target and arrow.call_off is not none)
  group.size >= 2 and not (only_gathers and group == arrows_into(chart, target))
}

// The steps from which work can come to this arrow, without passing the step that it leads to.
fn steps_before(chart: Chart, number: Size) -> Set<Size> {
  arrow = chart.arrows[number]
  var found = Set<Size>(), pending: List<Size> = [arrow.from]
  while pending.pop() is some(step) {
    if step == arrow.to or found.has(step) { continue }
    found.add(step)
    for earlier in arrows_into(chart, step) { pending.push(chart.arrows[earlier].from) }
  }

  found
}

fn arrows_into(chart: Chart, step: Size) -> List<Size> {
  List.filled_by(chart.arrows.size, at => Size(at)).filter(at => chart.arrows[at].to == step)
}

fn splits(chart: Chart, step: Size) -> Bool { chart.arrows.count(arrow => arrow.from == step) > 1 }
