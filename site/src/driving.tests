// Steps and questions that the page tests share.
import json
import test_tabs { BrowserTab, css, open_tab, role }
import ./chart/chart { Chart }
import ./drawing/geometry { Point }
import ./drawing/grid { cell_height, cell_width }
import ./words/names { arrow_name }

pub fn pick(tab: BrowserTab, item: Str) {
  tab.click("Maps")
  tab.click(item)
}

pub fn open_map(tab: BrowserTab, title: Str) { pick(tab, role(:menuitemradio, title)) }

pub fn open_file(tab: BrowserTab, chart: Chart) { open_bytes(tab, json.encode(chart)) }

// Opens a file that may hold anything.
pub fn open_bytes(tab: BrowserTab, body: [u8], name: Str = "map.json") {
  tab.add_file(name, "application/json", body)
  tab.type("Map file", name)
}

// Downloads the open map, and returns a tab of another browser that has opened that file.
pub fn open_in_another_browser(tab: BrowserTab) -> BrowserTab {
  pick(tab, "Download this map")
  file = tab.downloads()[0]
  other = open_tab("/", browser: "other")
  open_bytes(other, file.body, file.name)
  other
}

pub fn step(name: Str) -> Text { css(".step[aria-label=\"{name}\"]") }

pub fn lanes(tab: BrowserTab) -> List<Text> { tab.texts(css(".lane-heads > *")) }

pub fn verdict(tab: BrowserTab) -> Text { tab.texts(css(".verdict h2")).join("") }

// Whether the search finished with this verdict and this many states.
pub fn is_judged(tab: BrowserTab, headline: Str, states: Str) -> Bool {
  explored = "All {states} states were explored"
  verdict(tab) == headline
    and tab.has_text(css(".verdict"), explored)
    and (headline != "Sound" or tab.is_visible("{explored}, and no run goes wrong."))
}

pub fn faults(tab: BrowserTab) -> List<Text> { tab.texts(css(".finding h3")) }

pub fn story(tab: BrowserTab) -> Text { tab.texts(css(".story")).join("") }

// The arrows of this map that have a mark with this class, such as "counter".
pub fn arrows_with(tab: BrowserTab, chart: Chart, mark: Str) -> List<Text> {
  var names = List<Text>()
  for arrow in 0..chart.arrows.size {
    if tab.count(css(".{mark}[data-arrow=\"{arrow}\"]")) > 0 {
      names.push(arrow_name(chart, arrow))
    }
  }

  names
}

// Ticks or unticks steps in the menu of the selected arrow.
pub fn toggle_picks(tab: BrowserTab, names: [Str]) {
  tab.click(css(".call-off-menu"))
  for name in names { tab.click(css("[role=menuitemcheckbox]", showing: name)) }
  tab.press("escape")
}

pub fn open_topic(tab: BrowserTab, label: Str) { tab.click(css("[role=tab]", showing: label)) }

pub fn steps_with(tab: BrowserTab, chart: Chart, mark: Str) -> List<Text> {
  names = chart.steps.map(it => it.name)
  names.filter(name => tab.count(css(".step.{mark}[aria-label=\"{name}\"]")) > 0)
}

// The middle of a cell. `column` counts from the left of the whole map.
pub fn cell(column: Int, row: Int) -> Point {
  Point { x: (F64(column) + 0.5) * cell_width, y: (F64(row) + 0.5) * cell_height }
}

pub fn point_at(tab: BrowserTab, point: Point) {
  (x, y) = in_pixels(tab, point)
  tab.point_at(css("#map"), x, y)
}

// Clicks or taps whatever is at this point of the map.
pub fn press_at(tab: BrowserTab, point: Point, is_touch: Bool = false) {
  if is_touch {
    (x, y) = in_pixels(tab, point)
    tab.finger_down(css("#map"), x, y)
    tab.finger_up()
  } else {
    point_at(tab, point)
    tab.pointer_down()
    tab.pointer_up()
  }
}

// The map is scaled to fit its pane.
fn in_pixels(tab: BrowserTab, point: Point) -> (F64, F64) {
  view_box = (tab.attribute(css("#arrows"), "viewBox") else "").split(' ').list()
  width = view_box[2].to_float() else panic("a view box has numbers")
  scale = tab.bounding_box(css("#map")).width / width
  (point.x * scale, point.y * scale)
}
