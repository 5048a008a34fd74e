import ./net { Kind }
import ./nets { net_of, two_branches }
import ./report { check }

test "a jam shows only at the end of its run, with the arrow that stays empty" {
  var playback = Playback(check(two_branches(:choice, :parallel), 100).findings[0].run)
  playback.seek(2)
  expect playback.faults().is_empty() and playback.awaited_arrows().is_empty()
  expect playback.has_used(1) and not playback.has_used(2) and not playback.has_used(3)

  playback.seek(99)
  expect playback.position == 3 and playback.last_step() == 2
  expect playback.faults() == [Fault { symptom: :jam, step: 4 }]
  expect playback.awaited_arrows() == [4]

  playback.seek(-1)
  expect playback.position == 0 and playback.last_step() is none
}

test "a branch replaces the rest of the run, and an illegal one changes nothing" {
  var playback = Playback(check(two_branches(:choice, :parallel), 100).findings[0].run)
  playback.seek(1)
  expect not playback.branch(:join(4)) and playback.run.moves.size == 3
  expect playback.offers()[1] == [:choose(0, 1), :choose(0, 2)]

  playback.branch(:choose(0, 2))
  expect playback.is_at_end() and playback.run.moves == [:begin(0), :choose(0, 2)]
}

test "a step with counters on two arrows offers the moves of just the first" {
  kind = each(Kind.task, Kind.choice)
  net = net_of([:start, :task, kind, :end, :end], [(0, 1), (0, 2), (1, 2), (2, 3), (2, 4)])
  var playback = Playback(Run(net))
  expect playback.branch(:begin(0)) and playback.branch(:work(0))
  expected: List<Move> = if kind == :task { [:work(1)] } else { [:choose(1, 3), :choose(1, 4)] }
  expect playback.offers()[2] == expected
}
