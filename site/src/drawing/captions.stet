// The words beside an arrow or a step, and the room that they take.
import ./geometry { Area, Point }
import ./obstacles { Obstacle }

// Words aren't measured, so these are estimates for the caption's font.
const letter_width = 7.0
const line_height = 15.0
const widest_caption = 120.0

// Nothing that's further than this from a caption has a say in where it goes.
pub const elbow_room = 15.0

// The side of its area that a caption's words keep to.
pub type Alignment = left | center | right

pub data Caption { text: Text, area: Area, alignment: Alignment, is_on_arrow: Bool }

// A point that a caption may touch, and the way that the caption spreads from it.
pub data Anchor { point: Point, dx: F64, dy: F64 }

// A place where a caption could go.
pub data Slot { area: Area, alignment: Alignment }

pub fn Slot.caption(self, text: Str, is_on_arrow: Bool) -> Caption {
  Caption { text, area: @area, alignment: @alignment, is_on_arrow }
}

// Each size at the first anchor, then each at the second, and so on.
pub fn slots_at(anchors: [Anchor], sizes: [(F64, F64)]) -> List<Slot> {
  var slots = List<Slot>()
  for anchor in anchors {
    for (width, height) in sizes { slots.push(anchor.slot(width, height)) }
  }

  slots
}

fn Anchor.slot(self, width: F64, height: F64) -> Slot {
  Slot {
    area: Area { center: @point.shifted(@dx * width / 2.0, @dy * height / 2.0), width, height },
    alignment: if @dx > 0.0 { :left } else if @dx < 0.0 { :right } else { :center },
  }
}

// A full map has many obstacles, so slots that lie together share a list of those that are near.
pub fn obstacles_near(slots: [Slot], obstacles: [Obstacle]) -> List<Obstacle> {
  var bounds = slots[0].area
  for slot in slots { bounds = bounds.joined(slot.area) }
  reach = bounds.grown(elbow_room)
  obstacles.filter(obstacle => obstacle.area.overlaps(reach))
}

// A caption of several words is on two lines if that fits, so as to stay inside its lane.
pub fn sizes_for(text: Str) -> List<(F64, F64)> {
  letters = text.char_count()
  var longer_half = Int(letters), before = 0
  for letter in text.chars {
    if letter == ' ' {
      longer_half = min(longer_half, max(before, letters - before - 1))
    }

    before += 1
  }

  two_lines = (min(width_of(longer_half), widest_caption), line_height * 2.0)
  one_line = (width_of(letters), line_height)
  if width_of(letters) > widest_caption { return [two_lines] }
  if longer_half == letters { [one_line] } else { [two_lines, one_line] }
}

fn width_of(letters: Int) -> F64 { F64(letters) * letter_width + 4.0 }
