// The controls for a run.
import icons
import ../chart/chart { Chart }
import ../rules/playback { Playback }
import ../state/desk
import ../state/replay
import ../words/narrate {
  narrate_call_off, narrate_faults, narrate_lap, narrate_move, narrate_phase,
}
import ./icon_button { IconButton }
import ./lane_tag { LaneTag }

pub view Player(playback: Playback) {
  length = playback.run.moves.size
  alarm = narrate_faults(desk.chart, playback)

  <div class="controls">
    <IconButton
      label="Step back"
      icon={icons.step_back}
      disabled={playback.position == 0}
      on.click={replay.step_back()}
    />
    <IconButton
      label={if replay.is_playing { "Pause" } else { "Play" }}
      icon={if replay.is_playing { icons.pause } else { icons.play }}
      disabled={length == 0}
      on.click={if replay.is_playing { replay.pause() } else { replay.play() }}
    />
    <IconButton
      label="Step forward"
      icon={icons.step_forward}
      disabled={playback.is_at_end()}
      on.click={replay.step_forward()}
    />
    <input
      type="range"
      aria-label="Place in the run"
      min="0"
      max={length}
      value={playback.position}
      on.input={replay.seek(value)}
    />
    <span class="place muted">"{playback.position} of {length}"</span>
    <button on.click={replay.stop()}>"Done"</button>
  </div>
  <p class="story" class.danger={replay.lap is not none or alarm is not none} role="status">
    if replay.lap is some(scope) and replay.is_about_open_fault {
      {narrate_lap(scope)}
    } else if alarm is some(story) {
      {story}
    } else if narrate_phase(playback) is some(story) {
      {story}
    } else if playback.last_move() is some(move) {
      {narrate_move(desk.chart, move)}
    }
    if narrate_call_off(desk.chart, playback.arrows_called_off()) is some(loss) {
      " " <span class="loss">{loss}</span>
    }
  </p>
}

// Every move of the run, and who makes it.
pub view MoveList(chart: Chart, playback: Playback) {
  <ol class="moves">
    for at, step in playback.run.steps() key at {
      <li class.ahead={at >= playback.position}>
        <button
          class="plain"
          aria-current={at + 1 == playback.position}
          on.click={replay.seek(at + 1)}
        >
          <span>
            {narrate_move(chart, playback.run.moves[at])}
            if narrate_call_off(chart, playback.run.arrows_called_off(at)) is some(loss) {
              " " <span class="loss">{loss}</span>
            }
          </span>
          <LaneTag chart={chart} lane={chart.steps[step].place.lane}/>
        </button>
      </li>
    }
  </ol>
}
