// The strip under the map. It keeps its height, so that the map doesn't jump when it changes.
import icons { Icon }
import ../state/desk
import ../state/editor
import ../state/replay
import ./inspector { ArrowFields, StepFields }
import ./palette { Palette }
import ./player { Player }

pub view Dock() {
  <section class="dock" aria-label="Controls">
    if replay.playback is some(playback) { <Player playback={playback}/> } else { <Tools/> }
  </section>
}

view Tools() {
  match editor.selection {
    :step(step) => <StepFields key={step} chart={desk.chart} number={step}/>
    :arrow(arrow) => <ArrowFields key={arrow} chart={desk.chart} number={arrow}/>
    :place(_) => <p>"Choose what goes in this place."</p>
    :nothing if desk.chart.steps.is_empty() => <p>
      "Add a start, and then each step that follows it."
    </p>
    :nothing => <p>"Click a step or an arrow to change it, or an empty place to fill it."</p>
  }
  <div class="tools">
    <Palette/>
    <button aria-label="Walk through it" on.click={replay.start_walk(desk.chart.net())}>
      <Icon name={icons.footprints}/>
      <span class="word">"Walk through it"</span>
    </button>
  </div>
}
