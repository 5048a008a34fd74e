// The map. Its arrows are in an SVG, and its steps and words lie over that as ordinary elements.
import ../chart/chart { Chart }
import ../drawing/grid { Grid }
import ../state/desk
import ../state/editor
import ../state/gesture
import ../state/replay
import ../state/sidebar
import ../words/names { lane_name }
import ./clicks
import ./counters { Counters }
import ./dragged { DropMark, LooseArrow }
import ./pieces { ArrowLine, CaptionText, Outline, StepBox }
import ./walk { Signposts }

pub view Board() {
  (chart, layout) = (desk.chart, desk.layout)
  grid = layout.grid

  <section key={desk.shelf.position} id="board" aria-label="Map">
    <div class="sheet" style.--width={grid.width()} style.--height={grid.height()}>
      <LaneHeads chart={chart} grid={grid}/>
      <div
        id="map"
        role="presentation"
        on.click={clicks.respond(event)}
        on.touchmove={if gesture.grip is not none { event.prevent_default() }}
      >
        <div class="lanes">
          for at, lane in chart.lanes {
            <div data-lane={lane.id} style.flex-grow={grid.widths[at]}></div>
          }
        </div>
        <svg
          id="arrows"
          viewBox="0 0 {grid.width()} {grid.height()}"
          role="presentation"
          on.click={if event.target_is_self { clicks.note(:ground) }}
          on.dblclick={if editor.selection is :place(_) { editor.add(:task) }}
        >
          for arrow, route in layout.routes key arrow {
            <ArrowLine chart={chart} arrow={arrow} route={route}/>
          }
          if replay.playback is some(playback) {
            <Counters playback={playback} routes={layout.routes}/>
          }
          <LooseArrow chart={chart} grid={grid}/>
        </svg>
        <DropMark chart={chart} grid={grid}/>
        // During a drag, this would look like the place where the step will land.
        if editor.selection is :place(place) and gesture.grip is not some(:step(_)) {
          <Outline center={grid.center(place)}/>
        }
        for at, caption in layout.captions key at { <CaptionText caption={caption}/> }
        for number, step in chart.steps key number {
          <StepBox chart={chart} number={number} area={grid.area_of(step)}/>
        }
        <Signposts chart={chart} routes={layout.routes}/>
      </div>
    </div>
  </section>
}

view LaneHeads(chart: Chart, grid: Grid) {
  <div class="lane-heads">
    for at, lane in chart.lanes {
      <button
        class="plain"
        data-lane={lane.id}
        style.flex-grow={grid.widths[at]}
        on.click={
          sidebar.show(:lanes)
          Window.focus("lane-{at}")
        }
      >
        {lane_name(chart, at)}
      </button>
    }
  </div>
}
