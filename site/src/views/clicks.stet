// What a click on the map does. The piece that gets the click only notes that here. The click then
// bubbles up to the map, which has `respond` decide.
import ../drawing/geometry { Point }
import ../drawing/hits { arrow_at }
import ../state/desk
import ../state/editor { Selection }
import ../state/replay
import ./walk { try_step }

// An arrow is clicked by the clear margin round its line, and `ground` is the bare lanes.
pub type Piece = step(Size) | arrow(Size) | ground

var noted: Piece? = none

pub fn note(piece: Piece) { @noted = piece }

pub fn respond(event: PointerEvent) {
  piece = @noted.take()
  if replay.playback is not none {
    if piece is some(:step(step)) { try_step(step) }
  } else if selection_for(piece, event) is some(chosen) {
    editor.select(chosen)
  }
}

// This is none if the selection should stay, as it does after a click on a step's knob.
fn selection_for(piece: Piece?, event: PointerEvent) -> Selection? {
  // An arrow's ends may lie under a step's box or its knob, or under the margin of another arrow.
  // So an arrow that's drawn at the very point comes first. A click that a key made has no point.
  is_by_key = event.click_count == 0
  if not is_by_key and arrow_at(desk.chart, desk.layout.routes, point_of(event)) is some(arrow) {
    return :arrow(arrow)
  }

  match try piece {
    :step(step) => :step(step)
    :arrow(arrow) => :arrow(arrow)
    :ground => match desk.layout.grid.place_at(point_of(event)) {
      some(place) if desk.chart.step_at(place) is none => :place(place)
      else => :nothing
    }
  }
}

// The event's element has to be the size of the map.
fn point_of(event: PointerEvent) -> Point {
  scale = desk.layout.grid.width() / event.width
  Point { x: event.x * scale, y: event.y * scale }
}
