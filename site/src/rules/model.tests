// Compares the checker with a slow, plain one that shares none of its code. Here a state is the
// sorted list of the arrows that have counters.
import ./faults { Fault, Trouble }
import ./losses { Loss }
import ./net { Kind, Link, Net, State }
import ./nets { enriched, mixed_net, nested_net, racing_net, random_net, with_deadline }
import ./report { Finding, Report, Verdict, check }
import ./run { Run }
import ./space { Limit }

data Plain { is_begun: Bool = true, ending: Size? = none, counters: List<Size> = [] }

fn arrows_where(net: Net, is_wanted: fn(Link) -> Bool) -> List<Size> {
  List.filled_by(net.links.size, arrow => Size(arrow)).filter(arrow => is_wanted(net.links[arrow]))
}

fn moved(state: Plain, taken: [Size], put: [Size]) -> Plain {
  var counters = copy state.counters
  for arrow in taken {
    _ = counters.remove(counters.find(arrow) else panic("no counter to take"))
  }

  counters.extend(put)
  Plain { counters: counters.sorted() }
}

fn is_called_off(net: Net, out: Size, arrow: Size) -> Bool {
  match net.links[out].call_off else return false {
    :everything => true
    :steps(picks) => picks.has(net.links[arrow].to)
  }
}

fn chosen(net: Net, state: Plain, taken: Size, out: Size) -> Plain {
  rest = moved(state, [taken], [])
  moved(rest, rest.counters.filter(arrow => is_called_off(net, out, arrow)), [out])
}

fn results_of(net: Net, state: Plain, step: Size) -> List<Plain> {
  kind = net.kinds[step]
  ins = arrows_where(net, link => link.to == step)
  outs = arrows_where(net, link => link.from == step)
  held = ins.filter(arrow => state.counters.has(arrow))
  if state.ending is not none or (outs.is_empty() and kind is not (:end | :branch_end)) {
    return []
  }

  match kind {
    :start if not state.is_begun => [moved(state, [], outs)]
    :task => held.map(arrow => moved(state, [arrow], outs))
    :choice => held.flat_map(arrow => outs.map(out => chosen(net, state, arrow, out)))
    :parallel if not held.is_empty() and held == ins => [moved(state, ins, outs)]
    :end => held.map(arrow => Plain { ..moved(state, [arrow], []), ending: step })
    :branch_end => held.map(arrow => Plain {
      ..moved(state, [arrow], []),
      ending: if state.counters.size == 1 { step } else { none },
    })
    else => []
  }
}

fn next_states(net: Net, state: Plain) -> List<Plain> {
  var states = List<Plain>()
  for step in 0..net.kinds.size { states.append(results_of(net, state, step)) }
  states
}

// The states that can follow `from`, each with the fewest moves to it. If there are more than
// `limit`, these are the nearest.
fn reachable(net: Net, from: Plain, limit: Size) -> Map<Plain, Int> {
  var distances = Map.of_pairs([(from, 0)]), latest: List<Plain> = [from]
  while not latest.is_empty() and distances.size < limit {
    for state in replace(edit latest, []) {
      for next in next_states(net, state) {
        if distances.has(next) { continue }
        distances[next] = distances[state] + 1
        latest.push(next)
      }
    }
  }

  distances
}

fn is_stopped(net: Net, state: Plain) -> Bool { next_states(net, state).is_empty() }

// A start never takes a counter, so this map shows what the work does if no ending closes the case.
fn never_closing(net: Net) -> Net {
  Net {
    kinds: net.kinds.map(kind => if kind == :end { Kind.start } else { kind }),
    links: net.links,
  }
}

// Crosses out the states that can come to a stop, and sees whether any are left.
fn has_endless_loop(net: Net, states: [Plain]) -> Bool {
  var left = Map.of(states, state => (state, next_states(net, state)))
  loop {
    kept = left.filter((_, nexts) => not nexts.is_empty() and nexts.all(next => left.has(next)))
    if kept.size == left.size { return not left.is_empty() }
    left = kept
  }
}

// The arrows from whose head other arrows lead back to their tail.
fn loop_arrows(net: Net) -> List<Size> {
  arrows_where(net, arrow => {
    var steps = Set.of([arrow.to]), known = 0
    while known < steps.size {
      known = steps.size
      for link in net.links {
        if steps.has(link.from) { steps.add(link.to) }
      }
    }

    steps.has(arrow.from)
  })
}

// One move, and whether it sends a counter along an arrow that's part of a loop.
data Turn { step: Size, next: Plain, goes_round: Bool }

fn turns_from(net: Net, state: Plain, loops: [Size]) -> List<Turn> {
  var turns = List<Turn>()
  for step, kind in net.kinds {
    outs = arrows_where(net, link => link.from == step)
    for at, next in results_of(net, state, step) {
      sent: List<Size> = if kind == :choice { [outs[at % outs.size]] } else { outs }
      goes_round = not kind.is_ending() and sent.any(arrow => loops.has(arrow))
      turns.push(Turn { step, next, goes_round })
    }
  }

  turns
}

// Follows every run, and remembers whether it has done the task since it last went round a loop.
fn fewest_moves_to_repeat(turns: Map<Plain, List<Turn>>, task: Size) -> Int? {
  var latest: List<(Plain, Bool)> = [(Plain { is_begun: false }, false)]
  var seen = Set.of(latest), moves = 0
  while not latest.is_empty() {
    moves += 1
    for (state, is_done) in replace(edit latest, []) {
      for turn in turns[state] {
        if is_done and turn.step == task { return moves }
        next = (turn.next, turn.step == task or (is_done and not turn.goes_round))
        if not seen.has(next) { latest.push(next) }
        seen.add(next)
      }
    }
  }

  none
}

// The tasks that can be done twice with no loop in between, each with the fewest moves to that.
fn plain_repeats(net: Net, states: [Plain]) -> Map<Fault, Int> {
  loops = loop_arrows(net)
  turns = Map.of(states, state => (state, turns_from(net, state, loops)))
  var repeats = Map<Fault, Int>()
  for step, kind in net.kinds {
    if kind != :task { continue }
    fault = Fault { symptom: :twice_in_turn, step }
    repeats[fault] = fewest_moves_to_repeat(turns, step) else continue
  }

  repeats
}

fn together(task: Size) -> Fault { Fault { symptom: :twice_together, step: task } }

fn expect_repeat(net: Net, run: Run, task: Size) {
  (steps, loops) = (run.steps(), loop_arrows(net))
  last = steps.size - 1
  first = steps[..last].find_last_where(step => step == task) else panic("it's done only once")
  expect steps[last] == task and net.kinds[task] == :task
  expect not plain_faults(net, as_plain(run.last())).has(together(task))
  for at in first + 1..last {
    (before, after) = (as_plain(run.states[at]), as_plain(run.states[at + 1]))
    expect turns_from(net, before, loops)
      .has(Turn { step: steps[at], next: after, goes_round: false })
  }
}

fn plain_faults(net: Net, state: Plain) -> List<Fault> {
  var faults = List<Fault>()
  waiting_at = state.counters.map(arrow => net.links[arrow].to)
  for step in waiting_at {
    if state.ending is some(ending) { return [Fault { symptom: :left_behind, step: ending }] }
    if is_stopped(net, state) { faults.push(Fault { symptom: :jam, step }) }
    if net.kinds[step] == :task and waiting_at.count(other => other == step) > 1 {
      faults.push(together(step))
    }
  }

  faults
}

fn as_plain(state: State) -> Plain {
  var plain = Plain { is_begun: state.phase != :unstarted }
  if state.phase is :ended(step) { plain.ending = step }
  for arrow, count in state.counters { plain.counters.grow_by(count, arrow) }
  plain
}

fn expect_legal(net: Net, run: Run) {
  (states, steps) = (run.states.map(as_plain), run.steps())
  expect states[0] == Plain { is_begun: false } and states.size == steps.size + 1
  for at, step in steps { expect results_of(net, states[at], step).has(states[at + 1]) }
}

fn expect_real(net: Net, finding: Finding, distances: Map<Plain, Int>, limit: Limit) {
  expect_legal(net, finding.run)
  (states, steps) = (finding.run.states.map(as_plain), finding.run.steps())
  last = states[steps.size]
  symptom = finding.fault.symptom
  if symptom == :twice_in_turn { return expect_repeat(net, finding.run, finding.fault.step) }
  if symptom is not :endless(_) {
    expect plain_faults(net, last).has(finding.fault)
    expect steps.size
      == distances
        .filter_map((state, distance) => {
          if plain_faults(net, state).has(finding.fault) { distance } else { none }
        })
        .min()
    return
  }

  // The run ends with just one lap, which begins at the step that's named.
  expect states.count(state => state == last) == 2
  expect steps[states.find(last) else panic("it was just counted")] == finding.fault.step

  // Whatever happens next, the counters can come back to where they are.
  open = if symptom == :endless(:while_open) { never_closing(net) } else { net }
  later = reachable(open, last, limit)
  expect later.size < limit
  for state, _ in later { expect reachable(open, state, limit).has(last) }

  // It's said that an ending can stop it just if one can.
  can_close = later.any((state, _) => next_states(net, state).any(next => next.ending is not none))
  expect can_close == (symptom == :endless(:while_open))
}

// The steps that lose a counter if this arrow is taken now.
fn plain_losses(net: Net, state: Plain, out: Size) -> List<Size> {
  choice = net.links[out].from
  if state.ending is not none or net.kinds[choice] != :choice { return [] }
  state.counters.filter(arrow => net.links[arrow].to == choice).flat_map(taken => {
    others = moved(state, [taken], []).counters
    others.filter(arrow => is_called_off(net, out, arrow)).map(arrow => net.links[arrow].to)
  })
}

fn expect_real_loss(report: Report, loss: Loss, distances: Map<Plain, Int>) {
  net = report.net
  losing = distances.filter((state, _) => not plain_losses(net, state, loss.arrow).is_empty())
  lost = Set.of(losing.keys().flat_map(state => plain_losses(net, state, loss.arrow)))
  expect Set.of(loss.steps).size == loss.steps.size and lost.has_all(Set.of(loss.steps))
  expect report.hit_limit() or loss.steps.size == lost.size
  expect (loss.run is none) == loss.steps.is_empty()

  run = loss.run else return
  last = run.moves.size - 1
  expect_legal(net, run)
  expect run.moves[last] is :choose(_, onward) and onward == loss.arrow
  expect losing.has(as_plain(run.states[last])) and losing.values().min() == last
}

fn compare(net: Net, limit: Limit) -> ignorable Report {
  report = check(net, limit)
  distances = reachable(net, Plain { is_begun: false }, limit)
  found = report.findings.map(finding => finding.fault)
  expect report.state_count == min(distances.size, limit)
  expect report.hit_limit() == (distances.size >= limit)
  expect Set.of(found.map(fault => (fault.trouble(), fault.step))).size == found.size
  for finding in report.findings { expect_real(net, finding, distances, limit) }
  expect report.losses.map(loss => loss.arrow)
    == arrows_where(net, link => link.call_off is not none)
  for loss in report.losses { expect_real_loss(report, loss, distances) }
  if report.hit_limit() {
    expect report.verdict == if found.is_empty() { Verdict.undecided } else { Verdict.faulty }
    expect report.idle_steps.is_empty()
    return report
  }

  states = distances.keys()
  faults = Set.of(states.flat_map(state => plain_faults(net, state)))
  repeats = plain_repeats(net, states).filter((fault, _) => not faults.has(together(fault.step)))
  idle_steps = List
    .filled_by(net.kinds.size, step => Size(step))
    .filter(step => states.all(state => results_of(net, state, step).is_empty()))

  expect Set.of(found.filter(fault => fault.trouble() != :endless and not repeats.has(fault)))
    == faults
  expect Map.of(
    report.findings.filter(it => it.fault.symptom == :twice_in_turn),
    it => (it.fault, Int(it.run.moves.size)),
  ) == repeats
  expect found.count(fault => fault.trouble() == :endless)
    == Int(has_endless_loop(net, states) or has_endless_loop(never_closing(net), states))
  expect report.idle_steps == idle_steps
  expect report.verdict == match (found.is_empty(), idle_steps.is_empty()) {
    (false, _) => Verdict.faulty
    (true, false) => Verdict.unfinished
    (true, true) => Verdict.sound
  }

  report
}

// Maps that are all alike would agree too, and show little.
fn expect_variety(reports: [Report]) {
  for verdict in Verdict.all { expect reports.count(it => it.verdict == verdict) >= 5 }
  for trouble in Trouble.all {
    troubled = reports.filter(it => it.findings.any(finding => finding.fault.trouble() == trouble))
    expect troubled.count(it => it.hit_limit()) >= 5
    expect troubled.count(it => not it.hit_limit()) >= 5
  }
}

test "the checker agrees with a plain model on small random maps, wherever it's cut off" {
  set_time_limit(120s)
  var reports = List<Report>()
  for seed in 0..1000 {
    net = mixed_net(seed, nested_from: 600, size: 6 + seed % 8)
    whole = compare(net, 60)
    for limit in 1..=whole.state_count + 1 { reports.push(compare(net, Limit(limit))) }
  }

  expect_variety(reports)
}

test "the checker agrees with a plain model on maps of up to 100 steps" {
  set_time_limit(240s)
  var reports = List<Report>()
  for seed in 0..300 {
    net = nested_net(u64(seed), if seed % 20 == 0 { 100 } else { 9 + seed % 24 })
    whole = compare(net, 300)

    // A search that's cut off has seen only part of some loops.
    count = whole.state_count
    reports.extend([whole, compare(net, Limit(count)), compare(net, Limit(count.ceil_div(2)))])
  }

  expect_variety(reports)
  expect reports.any(it => it.net.kinds.size == 100 and not it.hit_limit())
}

test "the checker agrees with a plain model on maps with call-offs and branch endings" {
  set_time_limit(120s)
  var reports = List<Report>()
  for seed in 0..1000 {
    net = mixed_net(seed, nested_from: 400, size: 6 + seed % 12, is_enriched: true)
    whole = compare(net, 60)
    for limit in 1..=whole.state_count + 1 { reports.push(compare(net, Limit(limit))) }
  }

  expect_variety(reports)
  finished = reports.filter(it => not it.hit_limit()).flat_map(it => it.losses)
  for count in 0..3 { expect finished.count(loss => loss.steps.size == count) >= 5 }
}

test "the checker agrees with a plain model on maps where two branches race" {
  set_time_limit(120s)
  var repeating = 0, clear = 0
  for seed in 0..1000 {
    net = racing_net(u64(seed))
    report = compare(net, 100)
    compare(net, Limit(report.state_count.ceil_div(2)))
    if report.hit_limit() { continue }
    if report.findings.any(it => it.fault.symptom == :twice_in_turn) { repeating += 1 }
    if report.findings.all(it => it.fault.trouble() != :twice) { clear += 1 }
  }

  expect repeating >= 50 and clear >= 50
}

test "the checker agrees with a plain model on maps where another branch closes the case" {
  set_time_limit(120s)
  var cut_short = 0, clear = 0
  for seed in 0..1000 {
    net = with_deadline(
      if seed < 700 { racing_net(u64(seed)) } else { nested_net(u64(seed), 8) },
      u64(seed),
    )
    report = compare(net, 100)
    compare(net, Limit(report.state_count.ceil_div(2)))
    if report.hit_limit() { continue }
    if report.findings.any(it => it.fault.symptom == :endless(:while_open)) { cut_short += 1 }
    if report.findings.all(it => it.fault.trouble() != :endless) { clear += 1 }
  }

  expect cut_short >= 30 and clear >= 30
}

// `stet test --for` goes on to new maps here.
test "the checker agrees with a plain model on generated maps" (seed: u64, spare: u8) {
  compare(random_net(seed), Limit(1 + Int(spare) % 30))
  compare(nested_net(seed, 16), Limit(1 + Int(spare)))
  compare(enriched(nested_net(seed, 16), seed), Limit(1 + Int(spare)))
  compare(racing_net(seed), Limit(1 + Int(spare)))
  compare(with_deadline(racing_net(seed), seed), Limit(1 + Int(spare)))
}
