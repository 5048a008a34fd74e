// The map. Its arrows are in an SVG, and its steps and words lie over that as ordinary elements.
import ../chart/chart { Chart }
import ../drawing/geometry { Point }
import ../drawing/grid { Grid }
import ../drawing/hits { arrow_at }
import ../state/desk
import ../state/editor
import ../state/gesture
import ../state/replay
import ../state/sidebar
import ../words/names { lane_name }
import ./counters { Counters }
import ./dragged { DropMark, LooseArrow }
import ./pieces { ArrowLine, CaptionText, Outline, StepBox }
import ./walk { Signposts }

pub view Board() {
  (chart, layout) = (desk.chart, desk.layout)
  grid = layout.grid

  <section key={desk.shelf.position} id="board" aria-label="Map">
    <div class="sheet" style.--width={grid.width()} style.--height={grid.height()}>
      <LaneHeads chart={chart} grid={grid}/>
      <div
        id="map"
        role="presentation"
        on.click={select_arrow(event)}
        on.touchmove={if gesture.grip is not none { event.prevent_default() }}
      >
        <div class="lanes">
          for at, lane in chart.lanes {
            <div data-lane={lane.id} style.flex-grow={grid.widths[at]}></div>
          }
        </div>
        <svg
          id="arrows"
          viewBox="0 0 {grid.width()} {grid.height()}"
          role="presentation"
          on.click={select_place(event)}
          on.dblclick={if editor.selection is :place(_) { editor.add(:task) }}
        >
          for arrow, route in layout.routes key arrow {
            <ArrowLine chart={chart} arrow={arrow} route={route}/>
          }
          if replay.playback is some(playback) {
            <Counters playback={playback} routes={layout.routes}/>
          }
          <LooseArrow chart={chart} grid={grid}/>
        </svg>
        <DropMark chart={chart} grid={grid}/>
        // During a drag, this would look like the place where the step will land.
        if editor.selection is :place(place) and gesture.grip is not some(:step(_)) {
          <Outline center={grid.center(place)}/>
        }
        for at, caption in layout.captions key at { <CaptionText caption={caption}/> }
        for number, step in chart.steps key number {
          <StepBox chart={chart} number={number} area={grid.area_of(step)}/>
        }
        <Signposts chart={chart} routes={layout.routes}/>
      </div>
    </div>
  </section>
}

// A click that misses every step and arrow selects the place there, if it's empty.
fn select_place(event: PointerEvent) {
  if not event.target_is_self { return }
  match desk.layout.grid.place_at(point_of(event)) {
    some(place) if desk.chart.step_at(place) is none => editor.select(:place(place))
    else => editor.select(:nothing)
  }
}

// An arrow's ends may lie under a step's box or its knob, or under the margin of another arrow. So
// this has the last word on any click, unless that was made by a key.
fn select_arrow(event: PointerEvent) {
  if event.click_count == 0 { return }
  editor.select(:arrow(arrow_at(desk.chart, desk.layout.routes, point_of(event)) else return))
}

// The event's element has to be the size of the map.
fn point_of(event: PointerEvent) -> Point {
  scale = desk.layout.grid.width() / event.width
  Point { x: event.x * scale, y: event.y * scale }
}

view LaneHeads(chart: Chart, grid: Grid) {
  <div class="lane-heads">
    for at, lane in chart.lanes {
      <button
        class="plain"
        data-lane={lane.id}
        style.flex-grow={grid.widths[at]}
        on.click={
          sidebar.show(:lanes)
          Window.focus("lane-{at}")
        }
      >
        {lane_name(chart, at)}
      </button>
    }
  </div>
}
