import ./nets { two_branches }

test "a run refuses a move that isn't allowed, and can go back to choose again" {
  var run = Run(two_branches(:choice, :parallel))
  expect run.play(:begin(0)) and run.play(:choose(0, 1)) and run.play(:work(1))
  expect not run.play(:join(4))
  expect run.steps() == [0, 1, 2]

  run.rewind(1)
  expect run.play(:choose(0, 2))
  expect run.last().counters == [0, 0, 1, 0, 0, 0, 0]
}
