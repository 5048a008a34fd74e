// The strip under the map. It keeps its height, so that the map doesn't jump when it changes.
import icons { Icon }
import ../state/desk
import ../state/replay
import ./player { Player }

pub view Dock() {
  <section class="dock" aria-label="Controls">
    if replay.playback is some(playback) { <Player playback={playback}/> } else { <Invitation/> }
  </section>
}

view Invitation() {
  <div class="invitation">
    <p class="muted">"Replay a fault, or move the counters yourself."</p>
    <button on.click={replay.start_walk(desk.chart.net())}>
      <Icon name={icons.footprints}/>"Walk through it"
    </button>
  </div>
}
