import ./nets { net_of, two_branches }

// Two parallel branches have nine states: two before the split, two by two in the branches, and
// three after the join.
test "orders that come to the same state are counted once" {
  space = explore(two_branches(:parallel, :parallel), 100)
  expect space.is_complete() and space.states.size == 9
  expect space.run_to(8).steps() == [0, 1, 2, 3, 4, 5, 6]
}

test "a search that reaches its limit isn't complete, even on the last state" {
  net = two_branches(:parallel, :parallel)
  expect not explore(net, each(1, 2, 8, 9)).is_complete()
  expect explore(net, 10).is_complete()
}

test "a loop that makes counters without end stops at the limit" {
  net = net_of([:start, :choice, :parallel, :end], [(0, 1), (1, 2), (2, 1), (2, 3)])
  space = explore(net, 50)
  expect space.states.size == 50 and not space.is_complete()
}
