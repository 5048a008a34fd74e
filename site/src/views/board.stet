// The map. Its arrows are in an SVG, and its steps and words lie over that as ordinary elements.
import ../chart/chart { Chart }
import ../drawing/grid { Grid }
import ../state/desk
import ../state/replay
import ../words/names { lane_name }
import ./counters { Counters }
import ./pieces { ArrowLine, CaptionText, StepBox }
import ./walk { Signposts }

pub view Board() {
  (chart, layout) = (desk.chart, desk.layout)
  grid = layout.grid

  <section id="board" aria-label="Map">
    <div class="sheet" style.--width={grid.width()} style.--height={grid.height()}>
      <LaneHeads chart={chart} grid={grid}/>
      <div id="map">
        <div class="lanes">
          for at, lane in chart.lanes {
            <div data-lane={lane.id} style.flex-grow={grid.widths[at]}></div>
          }
        </div>
        <svg
          id="arrows"
          viewBox="0 0 {grid.width()} {grid.height()}"
          role="group"
          aria-label="Arrows"
        >
          for arrow, route in layout.routes key arrow {
            <ArrowLine chart={chart} arrow={arrow} route={route}/>
          }
          if replay.playback is some(playback) {
            <Counters playback={playback} routes={layout.routes}/>
          }
        </svg>
        for at, caption in layout.captions key at { <CaptionText caption={caption}/> }
        for number, step in chart.steps key number {
          <StepBox chart={chart} number={number} area={grid.area_of(step)}/>
        }
        <Signposts chart={chart} routes={layout.routes}/>
      </div>
    </div>
  </section>
}

view LaneHeads(chart: Chart, grid: Grid) {
  <div class="lane-heads">
    for at, lane in chart.lanes {
      <div data-lane={lane.id} style.flex-grow={grid.widths[at]}>{lane_name(chart, at)}</div>
    }
  </div>
}
