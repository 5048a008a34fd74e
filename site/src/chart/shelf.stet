import json { Json }
import ./chart { Chart }
import ./examples

// All of someone's maps. One of them is always open.
pub type Shelf { pub readonly charts: List<Chart>, pub readonly position: Size }
  claim @position < @charts.size

pub Shelf is Json

pub fn Shelf.new() -> Shelf { Shelf { charts: examples.all(), position: 0 } }

pub fn Shelf.current(self) -> edit Chart { @charts[@position] }

pub fn Shelf.open(edit self, position: Size) {
  if position < @charts.size { @position = position }
}
