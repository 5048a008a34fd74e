import json { Json }
import ./chart { Chart }
import ./examples

// All of someone's maps. One of them is always open.
pub type Shelf { pub readonly charts: List<Chart>, pub readonly position: Size }
  claim @position < @charts.size

pub Shelf is Json { is_saved = true }

pub fn Shelf.new() -> Shelf { Shelf { charts: examples.all(), position: 0 } }

pub fn Shelf.current(self) -> edit Chart { @charts[@position] }

// A number may have been put after its title as it was added.
pub fn Shelf.has(self, take chart: Chart) -> Bool {
  for other in @charts.filter(it => it.title.starts_with(chart.title)) {
    chart.title = other.title
    if chart == other { return true }
  }

  false
}

pub fn Shelf.open(edit self, position: Size) {
  if position < @charts.size { @position = position }
}

// Opens the first map that isn't as it was, if there is one.
pub fn Shelf.open_changed(edit self, before: Shelf) {
  for at in 0..@charts.size {
    if before.charts.get(at) != @charts[at] { return @open(at) }
  }
}

// The new map is opened.
pub fn Shelf.add(edit self, take chart: Chart) {
  chart.title = @unused_title(chart.title)
  @charts.push(chart)
  @position = @charts.size - 1
}

// A blank map takes the place of the last one.
pub fn Shelf.remove_current(edit self) {
  _ = @charts.remove(@position)
  if @charts.is_empty() { @charts.push(examples.blank()) }
  @position = min(@position, @charts.size - 1)
}

// `known` has the maps that `next` was made from.
pub fn Shelf.replace_if_unchanged(edit self, known: [Chart], next: Shelf) -> Bool {
  if @charts != known { return false }
  self = next
  true
}

fn Shelf.unused_title(self, wanted: Str) -> Text {
  var title: Text = wanted, number = 1
  while @charts.any(chart => chart.title == title) {
    number += 1
    title = "{wanted} {number}"
  }

  title
}

// Reads each of a saved shelf's maps as if it were the only one, so that a damaged one spoils no
// other.
pub fn readable_charts(saved: Str) -> List<Chart> {
  document = json.parse(saved) catch _ { return [] }
  charts = document.at("charts").as_list() else return []
  charts.filter_map(
    chart => json.try_decode<Shelf>(`{"position":0,"charts":[` + chart.json() + `]}`)?.current()
  )
}
