// Looks for a task that's done twice, one time after the other, and not as rework.
import ./rework { goes_round }
import ./run { Run }

// Whether the last of the run's first `count` moves does the task a second time, with no counter
// sent round a loop in between.
pub spec fn repeats(run: Run, count: Int, task: Size) -> Bool {
  1 <= count <= run.moves.size
    and run.net.is_kind(task, :task)
    and run.net.step_of(run.moves[count - 1]) == task
    and is_done(run, count - 1, task)
}

// Whether one of the first `count` moves does the task, and none of them goes round a loop after
// it.
spec fn is_done(run: Run, count: Int, task: Size) -> Bool {
  any first, move in run.moves {
    first < count and run.net.step_of(move) == task and every at, later in run.moves {
      if first < at < count { not goes_round(run.net, later) }
    }
  }
}
