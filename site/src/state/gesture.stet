// Dragging a step to a new place, or a new arrow out of a step. Nothing changes until the drop.
import browser
import page
import extra/sortable/dragging
import ../chart/chart { Place }
import ../drawing/geometry { Point }
import ./desk
import ./editor
import ./replay

pub type Grip = step(Size) | arrow_from(Size)

live drag = dragging.drag<Grip>(
  on.lift: lift(value),
  on.follow: follow(),
  on.drop: drop(),
  on.cancel: cancel(),
)

pub var grip: Grip? = none

// Where the pointer is on the map, or none if it has left the board.
pub var point: Point? = none

pub live target: Place? = match (@grip, @point) {
  (some(:step(_)), some(at)) => desk.layout.grid.drop_place(at)
  (some(:arrow_from(_)), some(at)) => desk.layout.grid.place_at(at)
  else => none
}

pub fn begin(wanted: Grip, event: PointerEvent) {
  if replay.playback is none {
    @drag.begin(wanted, event.handle, on_handle: wanted is :arrow_from(_))
  }
}

pub fn cancel() {
  @drag.stop()
  @grip = none
}

fn lift(held: Grip) {
  @grip = held
  @drag.capture_in(document.element("div#map"))
  follow()
}

fn follow() { @point = point_on_map(@drag.pointer.x, @drag.pointer.y) }

fn point_on_map(x: F64, y: F64) -> Point? {
  (board, map) = (try page.rect("#board"), try page.rect("#map"))
  if not board.overlaps(page.Rect { x, y, width: 1.0, height: 1.0 }) { return none }
  scale = desk.layout.grid.width() / map.width
  Point { x: (x - map.x) * scale, y: (y - map.y) * scale }
}

fn drop() {
  match (@grip, @target) {
    (some(:step(step)), some(place)) => editor.move_step(step, place)
    (some(:arrow_from(step)), some(place)) => editor.connect_to_place(step, place)
    else => {}
  }

  @grip = none
}

task scroll_near_edges {
  run while @grip is not none

  var last_frame = await Window.next_frame()
  loop {
    now = await Window.next_frame()
    @drag.scroll_near_edges(document.element("div#map"), now - last_frame)
    last_frame = now
    follow()
  }
}

task give_up_at_escape {
  run while @grip is not none

  await Window.wait_for_key("Escape")
  cancel()
}
