import ../rules/nets { enriched, mixed_net, nested_net, net_of, random_net }
import ../rules/space { Limit }
import ./examples { new_hire, purchase }
import ./random_charts { add_numbered, branching, chart_of }
import ./readers { arrows_of, call_offs_of, places_of }
import ./sketch { call_off, sketch, step }

fn repairs_for(chart: Chart) -> List<Repair> {
  find_repairs(chart, check(chart.net(), 500)).repairs
}

fn changes_for(chart: Chart) -> List<Change> { repairs_for(chart).map(repair => repair.change) }

test "branches that meet at an ending get a join, which takes the ending's place" {
  steps = [step(:start, "Begin", 0, 0), step(:task, "Sign", 1, 1), step(:end, "Done", 0, 1)]
  chart = sketch("", ["Sales", "Legal"], steps, ["Begin > Sign > signed: Done", "Begin > Done"])
  mended = find_repairs(chart, check(chart.net(), 100)).repairs[0].mended
  expect mended.steps[3].kind == :parallel
  expect arrows_of(mended) == ["Begin > Sign", "Begin > ", "Sign signed> ", " > Done"]
  expect places_of(mended) == ["Sales 0 0", "Legal 0 1", "Sales 0 2", "Sales 0 1"]
}

// Leads a diamond's arrows straight to the step after it. This is none if they can't all be drawn.
fn without_join(take chart: Chart, join: Size) -> Chart? {
  if chart.steps[join].kind is not (:choice | :parallel) { return none }
  [way_out] = chart.arrows.filter(arrow => arrow.from == join) else return none
  for arrow in chart.arrows.filter(it => it.to == join) {
    chart.connect(arrow.from, way_out.to, arrow.label) catch _ { return none }
  }

  chart.remove_step(join)
  chart
}

fn arrows_into(chart: Chart, target: Size) -> List<Text> {
  ways_in = chart.arrows.filter(arrow => arrow.to == target)
  ways_in.map(arrow => "{chart.steps[arrow.from].name} {arrow.label}").sorted()
}

test "whichever join is left out of a sound map, the first repair puts it back" {
  var chart = branching(u64(each(0..200)))
  for join in reverse 0..chart.steps.size {
    broken = without_join(chart, join) else continue
    report = check(broken.net(), 5_000)

    // A join that isn't needed stays out, so the next has branches that split at several steps.
    if report.verdict == :sound {
      chart = broken
      continue
    }

    repairs = find_repairs(broken, report).repairs
    expect not repairs.is_empty()

    // A diamond that had only the join's arrows may become the join.
    mended = repairs[0].mended
    put_back = if repairs[0].change is :set_kind(diamond, _) { diamond } else { broken.steps.size }
    expect arrows_into(mended, put_back) == arrows_into(chart, join)
    expect mended.steps[put_back].kind == chart.steps[join].kind
  }
}

test "however many branches there are, their join is tried" {
  var chart = sketch("", ["A", "B", "C"], [], [])
  for kind in [Kind.start, :parallel, :end, :choice] { _ = add_numbered(edit chart, kind) }
  for (from, to) in [(0, 1), (1, 2), (0, 3), (3, 1)] { chart.connect(from, to) }

  // They all split at one choice, or else each splits from the one before.
  is_chain = each([false, true])
  for _ in 1..each([2, 10, 41, 73]) {
    added = add_numbered(edit chart, :choice)
    chart.connect(if is_chain { added - 1 } else { 3 }, added)
    chart.connect(added, 1)
  }

  repairs = repairs_for(chart)
  expect not repairs.is_empty()
  expect arrows_into(repairs[0].mended, chart.steps.size) == arrows_into(chart, 1)[1..]
}

test "a jam is mended even if the first fault is at a later join, which only waits for it" {
  // Both sides of the choice 1 lead to the join 3, and the join 4 waits for that and the start.
  net = net_of(
    [:start, :choice, :task, :parallel, :parallel, :end],
    [(0, 4), (0, 1), (1, 2), (1, 3), (2, 3), (0, 3), (3, 4), (4, 5)],
  )
  expect check(net, 500).findings[0].fault.step == 4
  expect changes_for(chart_of(net)) == [:gather([3, 4], :choice), :set_kind(1, :parallel)]
}

test "two arrows are brought together when no step splits them from the rest" {
  // Either start leads both to the join and to a task before it.
  net = net_of(
    [:start, :start, :task, :parallel, :end],
    [(0, 3), (1, 3), (0, 2), (1, 2), (2, 3), (3, 4)],
  )
  expect changes_for(chart_of(net)) == [:gather([0, 1], :choice)]
}

test "a lower limit never hides a repair without saying so" {
  seed = u64(each(0..100))
  chart =
    chart_of(each([nested_net(seed, 10), enriched(nested_net(seed, 10), seed), random_net(seed)]))
  whole = check(chart.net(), 100)
  fault = whole.findings.first()?.fault else return
  known = find_repairs(chart, whole).repairs
  for limit in 1..30 {
    report = check(chart.net(), Limit(limit))

    // The changes that are tried depend on the first fault.
    if report.findings.first()?.fault != fault { continue }
    found = find_repairs(chart, report)
    expect found.is_undecided or found.repairs == known
  }
}

test "branch endings may still work if the limit hid one of the endings that need it" {
  chart = chart_of(net_of([:start, :end, :task, :start, :end], [(0, 1), (2, 4), (3, 2), (0, 2)]))
  expect changes_for(chart) == [:end_branches([1, 4])]
  for limit in 1..12 {
    report = check(chart.net(), Limit(limit))
    if report.findings.size == 1 { expect find_repairs(chart, report).is_undecided }
  }
}

test "a new diamond's arrows in keep their call-offs, and their choice stays a choice" {
  var chart = purchase()
  call_off(edit chart, "Price right?", "Ready to pay", ["Write the request"])
  repairs = repairs_for(chart)
  expect repairs.map(repair => repair.change) == [:gather([10, 12], :choice)]
  expect call_offs_of(repairs[0].mended) == ["Price right? Yes> : Write the request"]
}

test "a new diamond is picked just if the step after it is" {
  var chart = purchase()
  call_off(edit chart, "Approved?", "Write the request", ["Ready to pay", "Paid"])
  call_off(edit chart, "Approved?", "Place the order", ["Query the supplier"])
  var mended = copy repairs_for(chart)[0].mended
  mended.rename_step(13, "New")
  expect call_offs_of(mended) == [
    "Approved? No> Write the request: Ready to pay, Paid, New",
    "Approved? Yes> Place the order: Query the supplier",
  ]
}

test "a choice that has to wait gets a join before it, if changing its kind would drop a call-off" {
  var chart = new_hire()
  call_off(edit chart, "All set", "Pay the signing bonus", ["Sign the contract"])
  expect changes_for(chart) == [:gather([3, 6], :parallel), :set_kind(2, :choice)]
}

fn calls_off_or_ends_branches(change: Change) -> Bool { change is :call_off(_) | :end_branches(_) }

// For each step, the map in which the decisions that lead to it call off everything else. Last
// comes the map whose endings that leave work behind are branch endings.
fn maps_that_call_off_or_end_branches(chart: Chart, report: Report) -> List<Chart> {
  var maps = List<Chart>(), ended = copy chart
  for target in 0..chart.steps.size {
    var next = copy chart
    for at, arrow in chart.arrows {
      is_decision = chart.steps[arrow.from].kind == :choice
        and chart.arrows.count(other => other.from == arrow.from) > 1
      if arrow.to == target and is_decision { next.set_call_off(at, CallOff.everything) }
    }

    maps.push(next)
  }

  for finding in report.findings {
    if finding.fault.trouble() == :left_behind { ended.set_kind(finding.fault.step, :branch_end) }
  }

  maps + [ended]
}

test "every call-off or change to branch endings that mends a map is offered, while there's room" {
  set_time_limit(120s)
  var offered = List<Change>()
  for seed in 0..3000 {
    chart = chart_of(mixed_net(seed, nested_from: 2000, size: 10, is_enriched: seed % 2 == 1))
    report = check(chart.net(), 100)
    if report.verdict != :faulty or report.hit_limit() { continue }

    repairs = find_repairs(chart, report).repairs
    listed = repairs.filter(repair => calls_off_or_ends_branches(repair.change))
    sound = maps_that_call_off_or_end_branches(chart, report)
      .filter(it => check(it.net(), 100).verdict == :sound)
    expect listed.all(repair => sound.has(repair.mended))
    expect listed.size == min(sound.size, 3 - (repairs.size - listed.size))
    offered.extend(listed.map(repair => repair.change))
  }

  expect offered.count(change => change is :call_off(_)) >= 5
  expect offered.count(change => change is :end_branches(_)) >= 5
}

test "call-offs and branch endings are still tried when the other repairs have used up their tries" {
  // Twelve arrows into one ending make 66 pairs, and it would take two diamonds to mend them.
  var chart = sketch("", ["A", "B", "C"], [], [])
  for kind in [Kind.start, :end, :choice] { _ = add_numbered(edit chart, kind) }
  for (from, to) in [(0, 1), (0, 2)] { chart.connect(from, to) }
  for _ in 0..11 {
    added = add_numbered(edit chart, :task)
    chart.connect(2, added)
    chart.connect(added, 1)
  }

  expect changes_for(chart) == [:end_branches([1])]
}
