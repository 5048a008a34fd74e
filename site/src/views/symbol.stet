import ../drawing/geometry { Point }
import ../rules/net { Kind }

// The shape for a kind of step. It fills the element that it's in.
pub view Symbol(kind: Kind) {
  <svg viewBox="-22 -22 44 44" aria-hidden="true">
    match kind {
      :start => <g><circle class="outline" r="20.5"/><path class="solid" d="M-5 -8L9 0L-5 8Z"/></g>
      :end => <g>
        <circle class="outline heavy" r="19.5"/>
        <rect class="solid" x="-6" y="-6" width="12" height="12" rx="2"/>
      </g>
      :branch_end => <g>
        <circle class="outline" r="20.5"/><path class="mark" d="M0 -10V5M-10 6H10"/>
      </g>
      :task => <rect class="outline" x="-20" y="-14" width="40" height="28" rx="7"/>
      :choice => <g><Diamond/><path class="mark" d="M-5.5 -5.5L5.5 5.5M5.5 -5.5L-5.5 5.5"/></g>
      :parallel => <g><Diamond/><path class="mark" d="M0 -9V9M-9 0H9"/></g>
    }
  </svg>
}

view Diamond() { <path class="outline" d="M0 -21L21 0L0 21L-21 0Z"/> }

// Goes in an SVG, on an arrow that calls work off.
pub view CallOffMark(center: Point) {
  <g class="call-off-mark" transform="translate({center.x} {center.y})">
    <circle class="solid" r="6.5"/>
    <path d="M-2.5 -2.5L2.5 2.5M2.5 -2.5L-2.5 2.5"/>
  </g>
}

pub view CallOffSymbol() {
  <svg viewBox="-8 -8 16 16" aria-hidden="true">
    <CallOffMark center={Point { x: 0.0, y: 0.0 }}/>
  </svg>
}
