// Compares the checker with a slow, plain one that shares none of its code. Here a state is the
// sorted list of the arrows that have counters.
import random
import ./faults { Trouble }
import ./net { Kind, Link, Net }
import ./nets { net_of }
import ./report { Verdict, check }
import ./space { Limit }

data Plain { is_begun: Bool = true, ending: Size? = none, counters: List<Size> = [] }

fn arrows_where(net: Net, is_wanted: fn(Link) -> Bool) -> List<Size> {
  List.filled_by(net.links.size, arrow => Size(arrow)).filter(arrow => is_wanted(net.links[arrow]))
}

fn moved(state: Plain, taken: [Size], put: [Size]) -> Plain {
  var counters = copy state.counters
  for arrow in taken {
    _ = counters.remove(counters.find(arrow) else panic("no counter to take"))
  }

  counters.extend(put)
  Plain { counters: counters.sorted() }
}

fn results_of(net: Net, state: Plain, step: Size) -> List<Plain> {
  kind = net.kinds[step]
  ins = arrows_where(net, link => link.to == step)
  outs = arrows_where(net, link => link.from == step)
  held = ins.filter(arrow => state.counters.has(arrow))
  if state.ending is not none or (outs.is_empty() and kind != :end) { return [] }

  match kind {
    :start if not state.is_begun => [moved(state, [], outs)]
    :task => held.map(arrow => moved(state, [arrow], outs))
    :choice => held.flat_map(arrow => outs.map(out => moved(state, [arrow], [out])))
    :parallel if not held.is_empty() and held == ins => [moved(state, ins, outs)]
    :end => held.map(arrow => Plain { ..moved(state, [arrow], []), ending: step })
    else => []
  }
}

fn next_states(net: Net, state: Plain) -> List<Plain> {
  var states = List<Plain>()
  for step in 0..net.kinds.size { states.append(results_of(net, state, step)) }
  states
}

fn reachable(net: Net, from: Plain, limit: Size) -> List<Plain> {
  var states: List<Plain> = [from], done = 0
  while done < states.size and states.size < limit {
    for next in next_states(net, states[done]) {
      if not states.has(next) { states.push(next) }
    }

    done += 1
  }

  states
}

fn plain_faults(net: Net, states: [Plain]) -> Set<(Trouble, Size)> {
  var faults = Set<(Trouble, Size)>()
  for state in states {
    waiting_at = state.counters.map(arrow => net.links[arrow].to)
    for step in waiting_at {
      if state.ending is some(ending) {
        faults.add((:left_behind, ending))
        continue
      }

      if next_states(net, state).is_empty() { faults.add((:jam, step)) }
      if net.kinds[step] == :task and waiting_at.count(other => other == step) > 1 {
        faults.add((:twice, step))
      }
    }
  }

  faults
}

// Returns the verdict, so that a test can see that every kind has been tried.
fn compare(net: Net, limit: Limit) -> Verdict {
  report = check(net, limit)
  states = reachable(net, Plain { is_begun: false }, limit)
  expect report.hit_limit() == (states.size >= limit)
  if report.hit_limit() {
    expect report.verdict is :faulty | :undecided
    return report.verdict
  }

  faults = plain_faults(net, states)
  is_endless =
    states.any(from => reachable(net, from, limit).all(to => next_states(net, to).size > 0))
  is_all_used = every step in 0..net.kinds.size {
    states.any(state => results_of(net, state, step).size > 0)
  }

  found = report.findings.map(finding => (finding.fault.trouble, finding.fault.step))
  expect report.state_count == states.size
  expect Set.of(found.filter(fault => fault.0 != :endless)) == faults
  expect found.any(fault => fault.0 == :endless) == is_endless
  expect (report.verdict == :sound) == (faults.size == 0 and not is_endless and is_all_used)
  report.verdict
}

// Most steps have an arrow from one just before them, and a few more arrows go anywhere.
fn random_net(seed: u64) -> Net {
  var dice = random.new(seed), kinds: List<Kind> = [:start], links = List<(Size, Size)>()
  likely: List<Kind> = [:task, :task, :task, :choice, :choice, :parallel, :parallel, :end, :start]
  for _ in 0..dice.below(6) { kinds.push(likely[dice.below(likely.size)]) }
  kinds.push(:end)
  for step in 1..kinds.size {
    links.push((Size(max(0, step - 1 - dice.below(5) / 4)), step))
  }

  for _ in 0..dice.below(4) {
    links.push((Size(dice.below(kinds.size)), Size(dice.below(kinds.size))))
  }

  net_of(kinds, links)
}

test "the checker agrees with a plain model on random maps" {
  set_time_limit(120s)
  var verdicts = Set<Verdict>()
  for seed in 0..600 {
    net = random_net(u64(seed))
    verdicts.add(compare(net, 60))
    verdicts.add(compare(net, 6))
  }

  expect verdicts == Set.of(Verdict.all)
}
