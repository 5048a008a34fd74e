import test_tabs { BrowserTab, css, open_blank_tab }
import ../chart/chart { Chart }
import ../chart/examples { purchase }
import ../drawing/geometry { Point }
import ../drawing/grid { Grid }
import ../drawing/routes { route_arrows }
import ../driving { step }

with test_tabs

fn open_page(is_touch: Bool) -> BrowserTab {
  tab = open_blank_tab()
  if is_touch { tab.add_touch_screen() }
  tab.visit("/")
  tab
}

// Clicks or taps whatever is at this point of the map.
fn press_at(tab: BrowserTab, chart: Chart, point: Point, is_touch: Bool) {
  scale = tab.bounding_box(css("#map")).width / Grid(chart).width()
  if is_touch {
    tab.finger_down(css("#map"), point.x * scale, point.y * scale)
    tab.finger_up()
  } else {
    tab.point_at(css("#map"), point.x * scale, point.y * scale)
    tab.pointer_down()
    tab.pointer_up()
  }
}

test "a click or a tap right on an arrow selects it, so Delete takes only that" {
  set_time_limit(120s)
  (is_touch, is_on_head) = each((false, false), (false, true), (true, false))
  (tab, chart) = (open_page(is_touch), purchase())
  yes = route_arrows(chart, Grid(chart))[4]
  tab.click(step("Approved?"))
  press_at(tab, chart, yes.point_at(yes.length() - if is_on_head { 5.0 } else { 30.0 }), is_touch)
  tab.press("delete")
  expect tab.count(css(".step")) == 13 and tab.count(css(".arrow")) == 14
  expect not tab.is_visible("Approved? → Place the order")
}
