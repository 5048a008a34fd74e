import test_tabs { BrowserTab, css, open_tab }
import ../chart/charts { four_way_claim }
import ../driving { is_judged, open_file, step }

with test_tabs

const long_name = "Check the invoice against the order, the delivery note and the agreed price list"

// How many times taller than its task the name is drawn.
fn spread_of(tab: BrowserTab, name: Str) -> F64 {
  words = tab.bounding_box(css(".step[aria-label=\"{name}\"] span"))
  words.height / tab.bounding_box(step(name)).height
}

test "a long task name is shown whole on hover or focus, even if that scrolls the map" {
  set_time_limit(120s)
  tab = open_tab("/")
  tab.resize(each(1280, 375), 740)
  tab.click(step("Check the invoice"))
  tab.type("Name", long_name)
  tab.click(step("Receive the goods"))
  expect spread_of(tab, long_name) < 1.0 and spread_of(tab, "Receive the goods") < 1.05

  if each(true, false) { tab.hover(step(long_name)) } else { tab.press("tab") }
  expect spread_of(tab, long_name) > 1.7
}

test "each label of a four-way choice can be read" {
  tab = open_tab("/")
  open_file(tab, four_way_claim())
  expect is_judged(tab, "Sound", "12")
  expect tab.texts(css(".on-arrow")) == ["Approve", "Reject", "Defer", "Escalate"]
  boxes = tab.bounding_boxes(css(".caption span, .step"))
  for label in tab.bounding_boxes(css(".on-arrow span")) {
    expect boxes.count(box => box.overlaps(label)) == 1
  }
}
