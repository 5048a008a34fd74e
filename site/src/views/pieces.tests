import test_tabs { BrowserTab, css, open_tab }
import ../driving { step }

with test_tabs

const long_name = "Check the invoice against the order, the delivery note and the agreed price list"

// How many times taller than its task the name is drawn.
fn spread_of(tab: BrowserTab, name: Str) -> F64 {
  words = tab.bounding_box(css(".step[aria-label=\"{name}\"] span"))
  words.height / tab.bounding_box(step(name)).height
}

test "a long task name is shown whole on hover or focus, even if that scrolls the map" {
  set_time_limit(120s)
  tab = open_tab("/")
  tab.resize(each(1280, 375), 740)
  tab.click(step("Check the invoice"))
  tab.type("Name", long_name)
  tab.click(step("Receive the goods"))
  expect spread_of(tab, long_name) < 1.0 and spread_of(tab, "Receive the goods") < 1.05

  if each(true, false) { tab.hover(step(long_name)) } else { tab.press("tab") }
  expect spread_of(tab, long_name) > 1.7
}
