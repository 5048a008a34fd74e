// The strip under the map. It keeps its height, so that the map doesn't jump when it changes.
import ../state/replay
import ./player { Player }

pub view Dock() {
  <section class="dock" aria-label="Controls">
    if replay.playback is some(playback) { <Player playback={playback}/> }
  </section>
}
