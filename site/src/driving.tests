// Steps and questions that the page tests share.
import json
import test_tabs { BrowserTab, css, role }
import ./chart/chart { Chart }
import ./drawing/grid { cell_height, cell_width }
import ./words/names { arrow_name }

pub fn pick(tab: BrowserTab, item: Str) {
  tab.click("Maps")
  tab.click(item)
}

pub fn open_map(tab: BrowserTab, title: Str) { pick(tab, role(:menuitemradio, title)) }

pub fn open_file(tab: BrowserTab, chart: Chart) {
  tab.add_file("map.json", "application/json", json.encode(chart).bytes)
  tab.type("Map file", "map.json")
}

pub fn step(name: Str) -> Text { css(".step[aria-label=\"{name}\"]") }

pub fn lanes(tab: BrowserTab) -> List<Text> { tab.texts(css(".lane-heads > *")) }

pub fn verdict(tab: BrowserTab) -> Text { tab.texts(css(".verdict h2")).join("") }

// Whether the search finished with this verdict and this many states.
pub fn is_judged(tab: BrowserTab, headline: Str, states: Str) -> Bool {
  verdict(tab) == headline and tab.has_text(css(".verdict"), "All {states} states were explored")
}

pub fn faults(tab: BrowserTab) -> List<Text> { tab.texts(css(".finding h3")) }

pub fn story(tab: BrowserTab) -> Text { tab.texts(css(".story")).join("") }

// The arrows of this map that have a mark with this class, such as "counter".
pub fn arrows_with(tab: BrowserTab, chart: Chart, mark: Str) -> List<Text> {
  var names = List<Text>()
  for arrow in 0..chart.arrows.size {
    if tab.count(css(".{mark}[data-arrow=\"{arrow}\"]")) > 0 {
      names.push(arrow_name(chart, arrow))
    }
  }

  names
}

// Ticks or unticks steps in the menu of the selected arrow.
pub fn toggle_picks(tab: BrowserTab, names: [Str]) {
  tab.click(css(".call-off-menu"))
  for name in names { tab.click(css("[role=menuitemcheckbox]", showing: name)) }
  tab.press("escape")
}

pub fn open_topic(tab: BrowserTab, label: Str) { tab.click(css("[role=tab]", showing: label)) }

// `column` counts from the left of the whole map.
pub fn point_at_cell(tab: BrowserTab, column: Int, row: Int) {
  tab.point_at(css("#arrows"), (F64(column) + 0.5) * cell_width, (F64(row) + 0.5) * cell_height)
}

pub fn steps_with(tab: BrowserTab, chart: Chart, mark: Str) -> List<Text> {
  names = chart.steps.map(it => it.name)
  names.filter(name => tab.count(css(".step.{mark}[aria-label=\"{name}\"]")) > 0)
}
