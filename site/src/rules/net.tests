import ./nets { calling_off, net_of, two_branches }

fn running(counters: List<Size>) -> State { State { phase: :running, counters } }

test "a run begins at a start, and only once" {
  net = two_branches(:parallel, :parallel)
  expect net.moves_from(net.first_state()) == [:begin(0)]
  begun = net.state_after(net.first_state(), :begin(0))
  expect begun == running([1, 0, 0, 0, 0, 0, 0])
  expect net.moves_from(begun) == [:join(1)]
}

test "a parallel diamond starts every branch, and a choice starts one" {
  at_split = running([1, 0, 0, 0, 0, 0, 0])
  parallel = two_branches(:parallel, :parallel)
  expect parallel.state_after(at_split, :join(1)) == running([0, 1, 1, 0, 0, 0, 0])

  choice = two_branches(:choice, :choice)
  expect choice.moves_from(at_split) == [:choose(0, 1), :choose(0, 2)]
  expect choice.state_after(at_split, :choose(0, 2)) == running([0, 0, 1, 0, 0, 0, 0])
}

test "two counters on one arrow don't make up for none on the other" {
  net = two_branches(:parallel, :parallel)
  expect net.moves_from(running([0, 0, 0, 2, 0, 0, 0])).is_empty()
  expect net.state_after(running([0, 0, 0, 2, 1, 0, 0]), :join(4)) == running([0, 0, 0, 1, 0, 1, 0])
}

test "nothing moves after an ending" {
  net = two_branches(:parallel, :choice)
  ended = net.state_after(running([0, 1, 0, 0, 0, 0, 1]), :finish(6))
  expect ended == State { phase: :ended(6), counters: [0, 1, 0, 0, 0, 0, 0] }
  expect net.moves_from(ended).is_empty()
}

test "a task with no way out keeps its counter, and a join with no way in never fires" {
  net = net_of([:start, :task, :parallel], [(0, 1), (2, 1)])
  expect net.moves_from(running([1, 0])).is_empty()
}

test "a branch ending takes one counter, and ends the case only with the last" {
  net = net_of([:start, :branch_end], [(0, 1)])
  expect net.state_after(running([2]), :finish(0)) == running([1])
  expect net.state_after(running([1]), :finish(0)) == State { phase: :ended(1), counters: [0] }
}

test "an arrow calls off every counter at its steps, but not the one that it's given" {
  (call_off, after) = each<(CallOff, List<Size>)>(
    (:everything, [0, 0, 1, 0]),
    (:steps([1]), [0, 1, 3, 1]),
    (:steps([2]), [2, 0, 1, 1]),
    (:steps([1, 3]), [0, 1, 3, 0]),
  )
  expect calling_off(call_off).state_after(running([3, 1, 2, 1]), :choose(0, 2)) == running(after)
}
