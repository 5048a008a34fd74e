import test_tabs { BoundingBox, css, open_blank_tab, open_tab }
import ./chart/examples { purchase }
import ./chart/large_charts { largest }
import ./chart/random_charts { scattered }
import ./driving { lanes, open_file, open_map, step, verdict }

with test_tabs

test "the first visit shows the purchase, with each step in its lane" {
  tab = open_tab("/")
  expect lanes(tab) == ["Requester", "Manager", "Purchasing", "Finance"]
  expect tab.count(css(".step")) == 13 and tab.count(css(".arrow")) == 15

  purchasing = tab.bounding_boxes(css(".lanes > div"))[2]
  expect tab.bounding_box(step("Place the order")).overlaps(purchasing)
  expect not tab.bounding_box(step("Check the invoice")).overlaps(purchasing)
}

fn grown(box: BoundingBox, margin: F64) -> BoundingBox {
  BoundingBox {
    x: box.x - margin,
    y: box.y - margin,
    width: box.width + margin * 2.0,
    height: box.height + margin * 2.0,
  }
}

test "each arrow is drawn from its step to the next, and stuck counters lie beside their join" {
  (tab, chart) = (open_tab("/"), purchase())
  steps = tab.bounding_boxes(css(".step"))
  (arrows, heads) = (tab.bounding_boxes(css(".arrow")), tab.bounding_boxes(css(".arrow .head")))
  for at, arrow in chart.arrows {
    expect grown(arrows[at], 2.0).overlaps(steps[arrow.from])
    expect grown(heads[at], 2.0).overlaps(steps[arrow.to])
  }

  tab.click("Replay fault 1")
  tab.type("Place in the run", "9")
  join = grown(tab.bounding_box(step("Ready to pay")), 15.0)
  expect tab.bounding_boxes(css(".counter, .awaited")).count(box => box.overlaps(join)) == 3
}

// The outline is 2.5 pixels thick, and stands 2 from its step.
test "a picked step's outline doesn't run into its name" {
  set_time_limit(120s)
  tab = open_tab("/")
  open_map(tab, "Joint review")
  tab.press_in("Terms OK? → Write the case", "enter")
  for width in [375, 1280] {
    tab.resize(width, 740)
    for name in ["Both agree", "In budget?"] {
      outline = grown(tab.bounding_box(css(".picked[aria-label=\"{name}\"]")), 4.5)
      expect not outline.overlaps(tab.bounding_box(css(".caption span", text: name)))
    }
  }
}

test "the map that was open is still open after a reload" {
  tab = open_tab("/")
  open_map(tab, "Refund")
  tab.reload()
  expect lanes(tab) == ["Finance", "Support", "Warehouse"]
}

test "a map with the most steps can be checked and renamed, and takes no more" {
  set_time_limit(120s)
  tab = open_tab("/")
  open_file(tab, largest())
  tab.click(step("Split"))
  tab.type("Name", "Everything at once")
  tab.click("Add task")
  expect tab.is_visible("A map has room for 100 steps and 150 arrows.")
  tab.type("Explore up to", "50,000 states")
  expect verdict(tab) == "Undecided"
}

test "a map with long arrows all over it doesn't freeze the page" {
  set_time_limit(60s)
  tab = open_tab("/")
  open_file(tab, scattered(1, lanes: 12, columns: 6, rows: 100))
  expect tab.count(css(".arrow")) == 150
}

test "on a phone, the controls fit and a replay scrolls to its fault" {
  tab = open_blank_tab()
  tab.add_touch_screen()
  tab.resize(375, 740)
  tab.visit("/")
  tab.tap(step("Write the request"))
  expect not tab.overflows_horizontally(css("html, .dock, aside"))

  tab.click("Replay fault 1")
  tab.type("Place in the run", "9")
  expect not tab.overflows_horizontally(css("html, .dock, aside"))
  expect tab.bounding_box(step("Ready to pay")).overlaps(tab.bounding_box(css("#board")))
}

test "the palette and an arrow's fields fit at any width" {
  set_time_limit(120s)
  tab = open_tab("/")
  open_map(tab, "Joint review")
  tab.press_in("Terms OK? → Write the case", "enter")
  for width in [320, 375, 510, 545, 740, 800, 1120, 1220] {
    tab.resize(width, 740)
    expect not tab.overflows_horizontally(css("html, .dock, .tools, .fields, aside"))
  }
}

test "random use breaks nothing" {
  set_time_limit(120s)
  tab = open_tab("/")
  tab.click(each([step("Price right?"), "Replay fault 1", css("[role=tab]", showing: "Lanes")]))
  tab.run_random_steps(80)
}
