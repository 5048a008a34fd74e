// The strip under the map. It keeps its height, so that the map doesn't jump when it changes.
import icons { Icon }
import ../state/desk
import ../state/editor
import ../state/replay
import ./inspector { ArrowFields, StepFields }
import ./player { Player }

pub view Dock() {
  <section class="dock" aria-label="Controls">
    if replay.playback is some(playback) {
      <Player playback={playback}/>
    } else {
      match editor.selection {
        :step(step) => <StepFields key={step} chart={desk.chart} number={step}/>
        :arrow(arrow) => <ArrowFields key={arrow} chart={desk.chart} number={arrow}/>
        else => <Invitation/>
      }
    }
  </section>
}

view Invitation() {
  <div class="invitation">
    <p class="muted">"Click a step or an arrow to change it."</p>
    <button on.click={replay.start_walk(desk.chart.net())}>
      <Icon name={icons.footprints}/>"Walk through it"
    </button>
  </div>
}
