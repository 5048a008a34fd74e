// What the side panel is showing, which also decides what's picked out on the map.
import ../chart/handoffs { handoffs_in }
import ./desk

pub table Topic | label: Str {
  faults        | "Faults"
  handoffs      | "Handoffs"
  lanes         | "Lanes"
}

pub var topic = Topic.faults

// The arrow whose handoff is under the pointer, or has the focus.
var pointed_arrow: Size? = none

pub live handoffs = handoffs_in(desk.chart)

pub live lit_arrows: List<Size> = if @topic != :handoffs {
  []
} else if @pointed_arrow is some(arrow) and @handoffs.any(handoff => handoff.arrow == arrow) {
  [arrow]
} else {
  @handoffs.map(handoff => handoff.arrow)
}

pub fn show(chosen: Topic) {
  @topic = chosen
  @pointed_arrow = none
}

pub fn point_at(arrow: Size?) { @pointed_arrow = arrow }
