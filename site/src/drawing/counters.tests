import ../rules/nets { two_branches }
import ../rules/run { Run }

// Each arrow is an upright line 100 long, whose x is its number.
fn drawn_at(playback: Playback, progress: F64) -> List<(F64, F64)> {
  routes = List.filled_by(7, x => Route {
    points: [Point { x: F64(x), y: 0.0 }, Point { x: F64(x), y: 100.0 }],
  })

  counters_of(playback, routes, progress).map(counter => (counter.point.x, counter.point.y))
}

test "one counter goes into a split, and two come out" {
  var run = Run(two_branches(:parallel, :parallel))
  run.play(:begin(0))
  run.play(:join(1))
  var playback = Playback(run)
  expect drawn_at(playback, 0.5).is_empty()

  playback.seek(2)
  expect drawn_at(playback, 0.0) == [(0.0, 80.0)]
  expect drawn_at(playback, 0.125) == [(0.0, 90.0)]
  expect drawn_at(playback, 0.625) == [(1.0, 40.0), (2.0, 40.0)]
  expect drawn_at(playback, 1.0) == [(1.0, 80.0), (2.0, 80.0)]
}
