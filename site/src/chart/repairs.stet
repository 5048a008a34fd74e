// Looks for a small change that makes a faulty map sound, by trying likely ones on the checker.
import ../rules/net { CallOff, Kind, covers }
import ../rules/report { Report, check, is_finished, never_goes_wrong }
import ./adding { add_step }
import ./chart { Chart, Place, Refusal, Step }
import ./groups { groups_into, pairs_into }
import ./picks { picks_of, with_pick }

// Each try is a whole search.
const most_tries = 40
const most_repairs = 3

// `gather` leads arrows that go to the same step through a new diamond.
pub type Change =
  | set_kind(step: Size, kind: Kind)
  | gather(arrows: List<Size>, kind: Kind)
  | add_ending(step: Size)

pub data Repair { change: Change, mended: Chart }

// `is_undecided` means that a change was left out only because its check hit the limit.
pub data Suggestions { repairs: List<Repair>, is_undecided: Bool }

pub fn find_repairs(chart: Chart, report: Report) -> Suggestions {
  claim every repair in result.repairs {
    never_goes_wrong(repair.mended.net()) and is_finished(repair.mended.net())
  }

  // It isn't made sound by dropping work, or by giving it to another department.
  claim every repair in result.repairs { keeps_the_work(chart, repair.mended) }

  // A repair never drops a call-off.
  claim every repair in result.repairs { keeps_call_offs(chart, repair.mended) }

  // A new diamond keeps the branches as they were meant, so it comes before any change of kind.
  claim every i, earlier in result.repairs {
    every j, later in result.repairs {
      if earlier.change is :gather(..) and later.change is :set_kind(..) { i < j }
    }
  }

  var repairs = List<Repair>(), is_undecided = false
  for tries, change in changes_to_try(chart, report) {
    if tries == most_tries or repairs.size == most_repairs { break }
    mended = changed(chart, change) catch _ { continue }
    match check(mended.net(), report.limit).verdict {
      :sound => repairs.push(Repair { change, mended })
      :undecided => is_undecided = true
      :faulty | :unfinished => {}
    }
  }

  repairs.sort_by(repair => repair.change is :set_kind(..))
  Suggestions { repairs, is_undecided }
}

spec fn keeps_the_work(chart: Chart, mended: Chart) -> Bool {
  mended.lanes == chart.lanes
    and chart.steps.size <= mended.steps.size
    and every at, step in chart.steps {
      kept = mended.steps[at]
      kept.name == step.name and kept.place.lane == step.place.lane
    }
}

// Each arrow that calls something off is still there, or leads to a new step, and calls off at
// least what it did.
spec fn keeps_call_offs(chart: Chart, mended: Chart) -> Bool {
  every arrow in chart.arrows {
    arrow.call_off is none or any kept in mended.arrows {
      kept.from == arrow.from
        and (kept.to == arrow.to or kept.to >= chart.steps.size)
        and kept.label == arrow.label
        and calls_off_as_much(kept.call_off, arrow.call_off)
    }
  }
}

spec fn calls_off_as_much(now: CallOff?, before: CallOff?) -> Bool {
  every step: Size { covers(now, step) or not covers(before, step) }
}

// Ten arrows make 45 pairs, so pairs get only the tries that are left.
fn changes_to_try(chart: Chart, report: Report) -> List<Change> {
  steps = suspects(report)
  likely = steps.flat_map(step => changes_at(chart, step))
  likely + steps.flat_map(step => pairs_at(chart, step)).filter(pair => not likely.has(pair))
}

// Any repair has to mend the first fault, so these are the steps of its run, nearest first. A jam
// may be the fault of any step where work is stuck, since the others may only be waiting for that.
fn suspects(report: Report) -> List<Size> {
  finding = report.findings.first() else return []
  var steps: List<Size> = [finding.fault.step]
  for arrow, link in report.net.links {
    is_stuck = finding.fault.trouble == :jam and finding.run.last().holds(arrow)
    if is_stuck and not steps.has(link.to) { steps.push(link.to) }
  }

  for step in reverse finding.run.steps() {
    if not steps.has(step) { steps.push(step) }
  }

  steps
}

fn changes_at(chart: Chart, step: Size) -> List<Change> {
  kind = chart.steps[step].kind
  diamond = opposite(kind)

  var changes = List<Change>()
  if not kind.is_ending() and not chart.net().has_way_out(step) { changes.push(:add_ending(step)) }
  if kind is :choice | :parallel { changes.push(:set_kind(step, diamond)) }
  for group in groups_into(chart, step, diamond) { changes.push(:gather(group, diamond)) }
  changes
}

fn pairs_at(chart: Chart, step: Size) -> List<Change> {
  pairs_into(chart, step).map(pair => Change.gather(pair, opposite(chart.steps[step].kind)))
}

// The diamond that waits just if a step of this kind doesn't.
fn opposite(kind: Kind) -> Kind {
  if kind == :parallel { :choice } else { :parallel }
}

fn changed(take chart: Chart, change: Change) -> Chart {
  claim if succeeds { keeps_the_work(old chart, result) }
  claim if succeeds { keeps_call_offs(old chart, result) }

  match change {
    :set_kind(step, kind) => change_kind(edit chart, step, kind)
    :gather(arrows, kind) => gather(edit chart, arrows, kind)
    :add_ending(step) => add_step(edit chart, :after(step), :end)
  }

  chart
}

// This is refused if it would cost an arrow its call-off.
fn change_kind(edit chart: Chart, step: Size, kind: Kind) {
  arrows = copy chart.arrows
  chart.set_kind(step, kind)
  if chart.arrows != arrows { fail Refusal.not_a_choice }
}

// The diamond takes the place of the step that the arrows lead to, which moves down.
fn gather(edit chart: Chart, arrows: [Size], kind: Kind) {
  require every at in 1..arrows.size { arrows[at - 1] < arrows[at] }
  claim if succeeds { keeps_the_work(old chart, chart) }
  claim if succeeds { keeps_call_offs(old chart, chart) }

  target = chart.arrows[arrows[0]].to
  place = chart.steps[target].place
  chart.open_row(place.row)
  diamond = chart.add_step(Step { kind, name: "", place })
  for number in reverse arrows {
    arrow = chart.disconnect(number)
    chart.connect(arrow.from, diamond, arrow.label, arrow.call_off)

    // A step that fed it from the same row stays level with the diamond.
    source = chart.steps[arrow.from].place
    if source.row == place.row + 1 {
      chart.move_step(arrow.from, Place { ..source, row: place.row })
    }
  }

  chart.connect(diamond, target)
  pick_along_with(edit chart, diamond, target)
}

// Work that used to wait at a picked step may now wait at the diamond before it.
fn pick_along_with(edit chart: Chart, diamond: Size, target: Size) {
  for number in 0..chart.arrows.size {
    call_off = copy chart.arrows[number].call_off
    if picks_of(call_off).has(target) { chart.set_call_off(number, with_pick(call_off, diamond)) }
  }
}
