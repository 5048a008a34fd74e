import test_tabs { BrowserTab, css, open_blank_tab }
import ../chart/examples { purchase }
import ../chart/random_charts { hub }
import ../drawing/geometry { Area, Point, Route }
import ../drawing/grid { Grid }
import ../drawing/routes { route_arrows }
import ../driving { cell, open_file, point_at, press_at, step, story }
import ../rules/net { CallOff, Kind }

with test_tabs

fn open_page(is_touch: Bool) -> BrowserTab {
  tab = open_blank_tab()
  if is_touch { tab.add_touch_screen() }
  tab.visit("/")
  tab
}

test "a click or a tap right on an arrow selects it, so Delete takes only that" {
  set_time_limit(120s)
  (is_touch, is_on_head) = each((false, false), (false, true), (true, false))
  (tab, chart) = (open_page(is_touch), purchase())
  yes = route_arrows(chart, Grid(chart))[4]
  tab.click(step("Approved?"))
  press_at(tab, yes.point_at(yes.length() - if is_on_head { 5.0 } else { 30.0 }), is_touch)
  tab.press("delete")
  expect tab.count(css(".step")) == 13 and tab.count(css(".arrow")) == 14
  expect not tab.is_visible("Approved? → Place the order")
}

test "a click just beside an arrow selects it, and one in a step's cell that misses it deselects" {
  (tab, chart) = (open_page(false), purchase())
  press_at(tab, route_arrows(chart, Grid(chart))[6].point_at(200.0).shifted(0.0, 4.5))
  expect tab.attribute(css("#map .selected"), "data-arrow") == "6"

  press_at(tab, cell(0, 0).shifted(-60.0, 0.0))
  expect tab.count(css("#map .selected, .placed.outline")) == 0
}

test "a click on a knob selects nothing, not even what was clicked before" {
  tab = open_page(false)
  tab.click(step("Paid"))
  tab.press("escape")
  tab.hover(step("Need arises"))
  tab.click(css("#step-0 ~ .knob"))
  expect tab.count(css("#map .selected")) == 0
}

test "a click right on an arrow selects nothing during a walk" {
  (tab, chart) = (open_page(false), purchase())
  yes = route_arrows(chart, Grid(chart))[4]
  tab.click("Walk through it")
  press_at(tab, yes.point_at(yes.length() - 30.0))
  tab.press("delete")
  expect tab.count(css("#map .selected")) == 0
  expect tab.count(css(".step")) == 13 and tab.count(css(".arrow")) == 15
  expect story(tab) == "Click a glowing step to make it happen."
}

fn is_on(route: Route, point: Point) -> Bool {
  route.legs()
    .any(((from, to)) => Area.between(from, to, 6.0).overlaps(Area.between(point, point, 0.0)))
}

// An arrow's ends reach into the box round a diamond or a circle, and under a selected step's knob.
test "wherever just one arrow is drawn, a click or a tap selects that one" {
  set_time_limit(240s)
  (kind, ins, outs) = each((Kind.choice, 3, 6), (Kind.end, 5, 0))
  var chart = hub(kind, ins, outs, 1)
  for arrow in ins..ins + outs by 2 { chart.set_call_off(arrow, CallOff.everything) }
  is_touch = each(false, true)
  tab = open_page(is_touch)
  open_file(tab, chart)

  routes = route_arrows(chart, Grid(chart))
  for arrow, route in routes {
    for point in [route.mark_point(), route.point_at(32.0), route.point_at(route.length() - 5.0)] {
      if routes.count(other => is_on(other, point)) > 1 { continue }
      tab.press_in(css("#step-0"), "enter")
      press_at(tab, point, is_touch)
      expect tab.attribute(css("#map .selected"), "data-arrow") == "{arrow}"
    }
  }
}

test "a step that's dropped where an arrow runs stays selected" {
  (tab, chart) = (open_page(false), purchase())
  point = route_arrows(chart, Grid(chart))[6].point_at(200.0)
  tab.hover(step("Paid"))
  tab.pointer_down()
  point_at(tab, point)
  tab.pointer_up()
  expect tab.is_enabled("Undo") and tab.attribute(css("#map .selected"), "aria-label") == "Paid"
}

test "a step that's chosen by key after a click on an arrow is the one that's selected" {
  (tab, chart) = (open_page(false), purchase())
  press_at(tab, route_arrows(chart, Grid(chart))[4].point_at(30.0))
  tab.press_in(step("Paid"), "enter")
  expect tab.attribute(css("#map .selected"), "aria-label") == "Paid"
}
