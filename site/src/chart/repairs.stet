// Looks for a small change that makes a faulty map sound, by trying likely ones on the checker.
import ../rules/net { CallOff, Kind, covers }
import ../rules/report { Report, check, is_finished, never_goes_wrong }
import ./adding { add_step }
import ./chart { Arrow, Chart, Place, Refusal, Step }
import ./groups { decisions_into, groups_into, pairs_into }
import ./picks { picks_of, with_pick }

// Each try is a whole search. Call-offs and branch endings don't count toward these.
const most_tries = 40
const most_repairs = 3

// `gather` leads arrows that go to the same step through a new diamond.
pub type Change =
  | set_kind(step: Size, kind: Kind)
  | gather(arrows: List<Size>, kind: Kind)
  | add_ending(step: Size)
  | call_off(arrows: List<Size>)
  | end_branches(endings: List<Size>)

pub data Repair { change: Change, mended: Chart }

// `is_undecided` means that a change was left out only because its check hit the limit.
pub data Suggestions { repairs: List<Repair>, is_undecided: Bool }

pub fn find_repairs(chart: Chart, report: Report) -> Suggestions {
  claim every repair in result.repairs {
    never_goes_wrong(repair.mended.net()) and is_finished(repair.mended.net())
  }

  // It isn't made sound by dropping work, or by giving it to another department. An acceptance
  // stays, unless its step changes kind.
  claim every repair in result.repairs { keeps_the_work(chart, repair.mended) }

  // A repair never drops a call-off.
  claim every repair in result.repairs { keeps_call_offs(chart, repair.mended) }

  // A new diamond keeps the branches as they were meant, so it comes before any change of kind.
  claim every i, earlier in result.repairs {
    every j, later in result.repairs {
      if earlier.change is :gather(..) and later.change is :set_kind(..) { i < j }
    }
  }

  // Call-offs and branch endings come after the rest.
  claim every i, earlier in result.repairs {
    every j, later in result.repairs {
      if earlier.change is :call_off(_) | :end_branches(_) and i < j {
        later.change is :call_off(_) | :end_branches(_)
      }
    }
  }

  var repairs = List<Repair>(), is_undecided = false
  for change in changes_to_try(chart, report) {
    if repairs.size == most_repairs { break }
    mended = changed(chart, change) catch _ { continue }
    outcome = check(mended.net(), report.limit)
    match outcome.verdict {
      :sound => repairs.push(Repair { change, mended })
      :undecided => is_undecided = true
      // The first search was cut off before it had found all the endings to change.
      :faulty if change is :end_branches(_) and only_ends_early(outcome) => is_undecided = true
      :faulty | :unfinished => {}
    }
  }

  repairs.sort_by(repair => rank(repair.change))
  Suggestions { repairs, is_undecided }
}

fn rank(change: Change) -> Int {
  match change {
    :gather(..) | :add_ending(_) => 0
    :set_kind(..) => 1
    :call_off(_) | :end_branches(_) => 2
  }
}

spec fn keeps_the_work(chart: Chart, mended: Chart) -> Bool {
  mended.lanes == chart.lanes
    and chart.steps.size <= mended.steps.size
    and every at, step in chart.steps {
      kept = mended.steps[at]
      kept.name == step.name
        and kept.place.lane == step.place.lane
        and kept.accepted == if kept.kind == step.kind { step.accepted } else { none }
    }
}

// Each arrow that calls something off is still there, or leads to a new step, and calls off at
// least what it did.
spec fn keeps_call_offs(chart: Chart, mended: Chart) -> Bool {
  every arrow in chart.arrows {
    arrow.call_off is none or any kept in mended.arrows {
      kept.from == arrow.from
        and (kept.to == arrow.to or kept.to >= chart.steps.size)
        and kept.label == arrow.label
        and calls_off_as_much(kept.call_off, arrow.call_off)
    }
  }
}

spec fn calls_off_as_much(now: CallOff?, before: CallOff?) -> Bool {
  every step: Size { covers(now, step) or not covers(before, step) }
}

// Ten arrows make 45 pairs, so pairs get only the tries that are left.
fn changes_to_try(chart: Chart, report: Report) -> List<Change> {
  steps = suspects(report)
  likely = steps.flat_map(step => changes_at(chart, step))
  pairs = steps.flat_map(step => pairs_at(chart, step)).filter(pair => not likely.has(pair))

  var changes = likely + pairs
  changes.truncate(most_tries)
  changes.append(call_offs_to_try(chart, report))
  if only_ends_early(report) {
    changes.push(:end_branches(report.findings.map(finding => finding.fault.step)))
  }

  changes
}

// To mend the first fault, a call-off has to be on an arrow that its run takes while there's other
// work to call off. The latest comes first.
fn call_offs_to_try(chart: Chart, report: Report) -> List<Change> {
  finding = report.findings.first() else return []
  var changes = List<Change>()
  for at, move in reverse finding.run.moves {
    :choose(_, onward) = move else continue
    if finding.run.states[at].counters.sum() == 1 { continue }
    arrows = decisions_into(chart, chart.arrows[onward].to)
      .filter(arrow => chart.arrows[arrow].call_off is not some(:everything))
    if arrows.has(onward) and not changes.has(:call_off(arrows)) { changes.push(:call_off(arrows)) }
  }

  changes
}

// Any other kind of fault comes before the case ends, so branch endings would leave it as it is.
fn only_ends_early(report: Report) -> Bool {
  report.verdict == :faulty and report.findings.all(it => it.fault.symptom == :left_behind)
}

// Any repair has to mend the first fault, so these are the steps of its run, nearest first. A jam
// may be the fault of any step where work is stuck, since the others may only be waiting for that.
fn suspects(report: Report) -> List<Size> {
  finding = report.findings.first() else return []
  var steps: List<Size> = [finding.fault.step]
  for arrow, link in report.net.links {
    is_stuck = finding.fault.symptom == :jam and finding.run.last().holds(arrow)
    if is_stuck and not steps.has(link.to) { steps.push(link.to) }
  }

  for step in reverse finding.run.steps() {
    if not steps.has(step) { steps.push(step) }
  }

  steps
}

fn changes_at(chart: Chart, step: Size) -> List<Change> {
  kind = chart.steps[step].kind
  diamond = opposite(kind)

  var changes = List<Change>()
  if not kind.is_ending() and not chart.net().has_way_out(step) { changes.push(:add_ending(step)) }
  if kind is :choice | :parallel { changes.push(:set_kind(step, diamond)) }
  for group in groups_into(chart, step, diamond) { changes.push(:gather(group, diamond)) }
  changes
}

fn pairs_at(chart: Chart, step: Size) -> List<Change> {
  pairs_into(chart, step).map(pair => Change.gather(pair, opposite(chart.steps[step].kind)))
}

// The diamond that waits just if a step of this kind doesn't.
fn opposite(kind: Kind) -> Kind {
  if kind == :parallel { :choice } else { :parallel }
}

fn changed(take chart: Chart, change: Change) -> Chart {
  claim if succeeds { keeps_the_work(old chart, result) }
  claim if succeeds { keeps_call_offs(old chart, result) }

  match change {
    :set_kind(step, kind) => change_kind(edit chart, step, kind)
    :gather(arrows, kind) => gather(edit chart, arrows, kind)
    :add_ending(step) => add_step(edit chart, :after(step), :end)
    :call_off(arrows) => for arrow in arrows { chart.set_call_off(arrow, CallOff.everything) }
    :end_branches(endings) => for ending in endings { change_kind(edit chart, ending, :branch_end) }
  }

  chart
}

// This is refused if it would cost an arrow its call-off.
fn change_kind(edit chart: Chart, step: Size, kind: Kind) {
  arrows = copy chart.arrows
  chart.set_kind(step, kind)
  if chart.arrows != arrows { fail Refusal.not_a_choice }
}

// The diamond takes the place of the step that the arrows lead to, which moves down.
fn gather(edit chart: Chart, arrows: [Size], kind: Kind) {
  require every at in 1..arrows.size { arrows[at - 1] < arrows[at] }
  claim if succeeds { keeps_the_work(old chart, chart) }
  claim if succeeds { keeps_call_offs(old chart, chart) }

  target = chart.arrows[arrows[0]].to
  place = chart.steps[target].place
  chart.open_row(place.row)
  diamond = chart.add_step(Step { kind, name: "", place })
  for number in reverse arrows {
    invariant every arrow in old chart.arrows { is_kept_or_led(chart.arrows, arrow, diamond) }

    arrow = lead_to(edit chart, number, diamond)

    // A step that fed it from the same row stays level with the diamond.
    source = chart.steps[arrow.from].place
    if source.row == place.row + 1 {
      chart.move_step(arrow.from, Place { ..source, row: place.row })
    }
  }

  chart.connect(diamond, target)
  prove keeps_call_offs(old chart, chart)
  pick_along_with(edit chart, diamond, target)
}

// Returns the arrow as it was.
fn lead_to(edit chart: Chart, number: Size, diamond: Size) -> Arrow {
  claim chart.steps == old chart.steps and chart.lanes == old chart.lanes
  claim if succeeds {
    every arrow in old chart.arrows { is_kept_or_led(chart.arrows, arrow, diamond) }
  }

  arrow = chart.disconnect(number)
  chart.connect(arrow.from, diamond, arrow.label, arrow.call_off)
  arrow
}

spec fn is_kept_or_led(arrows: [Arrow], arrow: Arrow, diamond: Size) -> Bool {
  arrows.has(arrow) or arrows.has(Arrow { ..arrow, to: diamond })
}

// Work that used to wait at a picked step may now wait at the diamond before it.
fn pick_along_with(edit chart: Chart, diamond: Size, target: Size) {
  claim chart.steps == old chart.steps and chart.lanes == old chart.lanes
  claim chart.arrows.size == old chart.arrows.size
  claim every at, arrow in old chart.arrows {
    kept = chart.arrows[at]
    kept == Arrow { ..arrow, call_off: kept.call_off }
      and calls_off_as_much(kept.call_off, arrow.call_off)
  }

  for number in 0..chart.arrows.size {
    call_off = copy chart.arrows[number].call_off
    if picks_of(call_off).has(target) { chart.set_call_off(number, with_pick(call_off, diamond)) }
  }
}
