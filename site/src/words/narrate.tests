import ../chart/random_charts { chart_of }
import ../rules/nets { nested_net }
import ../rules/repeats { repeated_task }
import ../rules/report { check }

// Once nothing can move, that's wherever work waits. Until then, it's the tasks that are doubled.
fn is_in_trouble(chart: Chart, playback: Playback, step: Size) -> Bool {
  var waiting = 0
  for at, arrow in chart.arrows {
    if arrow.to == step { waiting += playback.state().counters[at] }
  }

  if playback.next_moves().is_empty() { return waiting > 0 }
  waiting > 1 and chart.steps[step].kind == :task
}

test "at each moment of a replay, the story names just the steps that are in trouble" {
  chart = chart_of(nested_net(u64(each(0..200)), 14))
  for finding in check(chart.net(), 200).findings {
    var playback = Playback(finding.run)
    for position in 0..=finding.run.moves.size {
      playback.seek(position)
      story = narrate_faults(chart, playback) else ""
      steps = List.filled_by(chart.steps.size, step => Size(step))
      var troubled = steps.filter(step => is_in_trouble(chart, playback, step))
      if troubled.is_empty() and repeated_task(finding.run, position) is some(task) {
        troubled.push(task)
      }

      expect steps.filter(step => story.contains("“{step}”")) == troubled
    }
  }
}
