// Looks for a small change that makes a faulty map sound, by trying likely ones on the checker.
import ../rules/net { Kind }
import ../rules/report { Report, check, is_finished, never_goes_wrong }
import ./adding { add_step }
import ./chart { Chart, Place, Step }

// Each try is a whole search.
const most_tries = 40
const most_repairs = 3

// `gather` leads two arrows that go to the same step through a new diamond.
pub type Change =
  | set_kind(step: Size, kind: Kind)
  | gather(first: Size, second: Size, kind: Kind)
  | add_ending(step: Size)

pub data Repair { change: Change, mended: Chart }

// `is_undecided` means that a change was left out only because its check hit the limit.
pub data Suggestions { repairs: List<Repair>, is_undecided: Bool }

pub fn find_repairs(chart: Chart, report: Report) -> Suggestions {
  claim every repair in result.repairs {
    never_goes_wrong(repair.mended.net()) and is_finished(repair.mended.net())
  }

  // It isn't made sound by dropping work, or by giving it to another department.
  claim every repair in result.repairs { keeps_the_work(chart, repair.mended) }

  var repairs = List<Repair>(), is_undecided = false
  for tries, change in suspects(report).flat_map(step => changes_at(chart, step)) {
    if tries == most_tries or repairs.size == most_repairs { break }
    mended = changed(chart, change) catch _ { continue }
    match check(mended.net(), report.limit).verdict {
      :sound => repairs.push(Repair { change, mended })
      :undecided => is_undecided = true
      :faulty | :unfinished => {}
    }
  }

  Suggestions { repairs, is_undecided }
}

spec fn keeps_the_work(chart: Chart, mended: Chart) -> Bool {
  mended.lanes == chart.lanes
    and chart.steps.size <= mended.steps.size
    and every at, step in chart.steps {
      kept = mended.steps[at]
      kept.name == step.name and kept.place.lane == step.place.lane
    }
}

// Any repair has to mend the first fault, so these are the steps of its run, nearest first.
fn suspects(report: Report) -> List<Size> {
  finding = report.findings.first() else return []
  var steps: List<Size> = [finding.fault.step]
  for step in reverse finding.run.steps() {
    if not steps.has(step) { steps.push(step) }
  }

  steps
}

fn changes_at(chart: Chart, step: Size) -> List<Change> {
  kind = chart.steps[step].kind
  opposite = if kind == :parallel { Kind.choice } else { Kind.parallel }
  is_diamond = kind is :choice | :parallel

  var changes = List<Change>()
  if kind != :end and not chart.net().has_way_out(step) { changes.push(:add_ending(step)) }
  if is_diamond { changes.push(:set_kind(step, opposite)) }

  // Gathering all of a diamond's arrows would be the same as changing its kind.
  ways_in =
    List.filled_by(chart.arrows.size, at => Size(at)).filter(at => chart.arrows[at].to == step)
  if is_diamond and ways_in.size == 2 { return changes }
  for at, second in ways_in {
    for first in ways_in[..at] { changes.push(:gather(first, second, opposite)) }
  }

  changes
}

fn changed(take chart: Chart, change: Change) -> Chart {
  claim if succeeds { keeps_the_work(old chart, result) }

  match change {
    :set_kind(step, kind) => chart.set_kind(step, kind)
    :gather(first, second, kind) => gather(edit chart, first, second, kind)
    :add_ending(step) => add_step(edit chart, :after(step), :end)
  }

  chart
}

// The diamond takes the place of the step that the arrows lead to, which moves down.
fn gather(edit chart: Chart, first: Size, second: Size, kind: Kind) {
  require first < second
  claim if succeeds { keeps_the_work(old chart, chart) }

  target = chart.arrows[first].to
  place = chart.steps[target].place
  chart.open_row(place.row)
  diamond = chart.add_step(Step { kind, name: "", place })
  for number in [second, first] {
    arrow = chart.disconnect(number)
    chart.connect(arrow.from, diamond, arrow.label)

    // A step that fed it from the same row stays level with the diamond.
    source = chart.steps[arrow.from].place
    if source.row == place.row + 1 {
      chart.move_step(arrow.from, Place { ..source, row: place.row })
    }
  }

  chart.connect(diamond, target)
}
