// What's drawn for a drag.
import icons { Icon }
import ../chart/chart { Chart }
import ../chart/editing { landing_place }
import ../drawing/geometry { Area, Point }
import ../drawing/grid { Grid, cell_height, cell_width }
import ../state/gesture
import ./pieces { Outline, Placed }

// The knob that a new arrow is pulled from. The keyboard has the menu “Arrow to…” for that.
pub view ArrowKnob(step: Size) {
  <span
    class="knob"
    aria-hidden="true"
    data-tip="Drag to draw an arrow"
    on.pointerdown={gesture.begin(:arrow_from(step), event)}
  >
    <Icon name={icons.arrow_right}/>
  </span>
}

// There's no mark if there's no room for the step.
pub view DropMark(chart: Chart, grid: Grid) {
  target = gesture.target else return
  place = match gesture.grip {
    some(:step(step)) => landing_place(chart, step, target) catch _ { return }
    else => target
  }

  center = grid.center(place)

  if grid.has(place) {
    <Outline center={center}/>
  } else {
    <Placed
      class="new-column"
      area={Area {
        center: center.shifted(-cell_width / 2.0 - 3.0, 0.0),
        width: 6.0,
        height: cell_height,
      }}
    ></Placed>
  }
}

pub view LooseArrow(chart: Chart, grid: Grid) {
  if gesture.grip is some(:arrow_from(step)) and gesture.point is some(tip) {
    tail = grid.center(chart.steps[step].place)
    <line class="loose" x1={tail.x} y1={tail.y} x2={tip.x} y2={tip.y}/>
  }
}
