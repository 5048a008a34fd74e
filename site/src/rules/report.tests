import ./faults { Trouble }
import ./net { Kind }
import ./nets { net_of, two_branches }

// Each fault, with its step and the steps of its run.
fn found(report: Report) -> List<(Trouble, Size, List<Size>)> {
  report.findings.map(finding => (finding.fault.trouble(), finding.fault.step, finding.run.steps()))
}

test "branches that meet as they split are sound" {
  expect check(two_branches(:parallel, :parallel), 100).verdict == :sound
  expect check(two_branches(:choice, :choice), 100).verdict == :sound
}

test "a join after a choice waits forever" {
  report = check(two_branches(:choice, :parallel), 100)
  expect found(report) == [(:jam, 4, [0, 1, 2])]
  expect report.idle_steps == [4, 5, 6]
}

test "a merge after parallel branches does a task twice, and ends too soon" {
  expect found(check(two_branches(:parallel, :choice), 100))
    == [(:twice, 5, [0, 1, 2, 3, 4, 4]), (:left_behind, 6, [0, 1, 2, 4, 5, 6])]
}

test "counters that reach a task by different arrows do it twice too" {
  net = net_of([:start, :task, :task, :end], [(0, 1), (0, 2), (1, 2), (2, 3)])
  expect found(check(net, 100)) == [(:twice, 2, [0, 1]), (:left_behind, 3, [0, 2, 3])]
}

test "a step with no way out is a jam" {
  expect found(check(net_of([:start, :task], [(0, 1)]), 100)) == [(:jam, 1, [0])]
}

test "a loop for rework is sound, and one with no way out is endless" {
  rework = net_of([:start, :task, :choice, :end], [(0, 1), (1, 2), (2, 1), (2, 3)])
  expect check(rework, 100).verdict == :sound

  trap = net_of([:start, :choice, :end, :task, :task], [(0, 1), (1, 2), (1, 3), (3, 4), (4, 3)])
  expect found(check(trap, 100)) == [(:endless, 4, [0, 1, 3, 4, 3])]
}

// Steps 1 and 2 are rework, and so are 3 and 4. The trap is 5 and 6.
test "the run to an endless loop passes through the loops that can be left" {
  net = net_of(
    [:start, :task, :choice, :task, :choice, :task, :task],
    [(0, 1), (1, 2), (2, 1), (2, 3), (3, 4), (4, 3), (4, 5), (5, 6), (6, 5)],
  )

  expect found(check(net, 100)) == [(:endless, 6, [0, 1, 2, 3, 4, 5, 6, 5])]
}

// One branch has rework at 1 and 2, and then waits at the dead end 3. The other is trapped.
test "rework beside an endless loop isn't blamed for it" {
  net = net_of(
    [:start, :task, :choice, :task, :task, :task],
    [(0, 1), (1, 2), (2, 1), (2, 3), (0, 4), (4, 5), (5, 4)],
  )

  expect check(net, 100).findings.map(it => it.fault)
    == [Fault { symptom: :endless(:whole_case), step: 5 }]
}

test "a loop is endless if every side of its choice comes back" {
  net = net_of([:start, :task, :choice, :task], [(0, 1), (1, 2), (2, 3), (3, 1), (2, 1)])
  expect found(check(net, 100)) == [(:endless, 2, [0, 1, 2, 3, 1])]
}

test "the lap of an endless loop isn't caught by rework inside it" {
  net = net_of([:start, :task, :task, :choice], [(0, 1), (1, 2), (2, 3), (3, 2), (3, 1)])
  expect found(check(net, 100)) == [(:endless, 2, [0, 1, 2, 3, 1])]
}

// Four branches run at once. Each has four rounds of rework, and then a loop with no way out.
fn many_doomed_states() -> Net {
  var kinds: List<Kind> = [:start], links = List<(Size, Size)>()
  for _ in 0..4 {
    var last: Size = 0
    for round in 0..5 {
      (task, next) = (Size(kinds.size), Size(kinds.size + 1))
      kinds.extend([:task, if round < 4 { Kind.choice } else { Kind.task }])
      links.extend([(last, task), (task, next), (next, task)])
      last = next
    }
  }

  net_of(kinds, links)
}

// Each of the four counters can be on 15 arrows, and there's one state before the start.
test "a trap is found behind 50,000 states of rework" {
  report = check(many_doomed_states(), 60_000)
  expect report.state_count == 15 * 15 * 15 * 15 + 1
  expect report.findings.map(it => it.fault) == [Fault { symptom: :endless(:whole_case), step: 10 }]
}

test "several starts are alternatives" {
  net = net_of([:start, :start, :parallel, :end], [(0, 2), (1, 2), (2, 3)])
  expect found(check(net, 100)) == [(:jam, 2, [0])]
}

test "a search that's cut off is undecided, and its last states aren't called jams or loops" {
  net = two_branches(:parallel, :parallel)
  report = check(net, Limit(each(1..10)))
  expect report.verdict == :undecided and report.hit_limit() and report.idle_steps.is_empty()
  expect check(net, 10).verdict == :sound
}

test "an empty map, or one with a step that's never reached, is unfinished" {
  expect check(net_of([], []), 100).verdict == :unfinished
  report = check(net_of([:start, :end, :task], [(0, 1), (2, 1)]), 100)
  expect report.verdict == :unfinished and report.idle_steps == [2]
}
