import test_tabs { BrowserTab, css, open_tab, wait }
import ../chart/charts { crowded }
import ../drawing/geometry { Point }
import ../driving { cell, open_file, point_at, press_at, step }

with test_tabs

fn pick_up(tab: BrowserTab, name: Str) {
  tab.hover(step(name))
  tab.pointer_down()
}

fn draw_arrow(tab: BrowserTab, name: Str, column: Int, row: Int) {
  tab.click(step(name))
  tab.hover(css(".selected ~ .knob"))
  tab.pointer_down()
  point_at(tab, cell(column, row))
  tab.pointer_up()
}

test "a step is dragged into another lane" {
  tab = open_tab("/")
  pick_up(tab, "Receive the goods")
  point_at(tab, cell(2, 4))
  expect tab.bounding_box(css(".placed.outline"))
    .overlaps(tab.bounding_box(step("Receive the goods")))
  tab.pointer_up()
  expect tab.value("Lane") == "2" and tab.is_visible("Handoffs 7")
}

test "a step that's dropped at a lane's edge widens the lane" {
  tab = open_tab("/")
  pick_up(tab, "Need arises")
  point_at(tab, Point { x: 160.0, y: 39.0 })
  tab.pointer_up()
  widths = tab.bounding_boxes(css(".lanes > div")).map(box => box.width)
  expect tab.value("Lane") == "0" and (widths[0] / widths[1]).round() == 2.0
}

test "a step that's dropped on one in another lane goes beside it" {
  tab = open_tab("/")
  before = tab.bounding_boxes(css(".step"))
  pick_up(tab, "Receive the goods")
  point_at(tab, cell(2, 2))
  tab.pointer_up()
  expect tab.value("Lane") == "2"
  tab.click(step("Place the order"))
  expect tab.value("Lane") == "2" and tab.is_visible("Handoffs 7")

  stayed = tab.bounding_box(step("Place the order"))
  dropped = tab.bounding_box(step("Receive the goods"))
  expect dropped.y == stayed.y and dropped.x > stayed.x + stayed.width

  tab.click("Undo")
  expect tab.bounding_boxes(css(".step")) == before and tab.is_visible("Handoffs 8")
}

test "a step that's dropped on one in its own lane swaps with it" {
  tab = open_tab("/")
  (from, to) =
    (tab.bounding_box(step("Receive the goods")), tab.bounding_box(step("Write the request")))
  pick_up(tab, "Receive the goods")
  point_at(tab, cell(0, 1))
  expect tab.bounding_box(css(".placed.outline")).overlaps(to)
  tab.pointer_up()
  expect tab.bounding_box(step("Receive the goods")) == to
  expect tab.bounding_box(step("Write the request")) == from and tab.is_visible("Handoffs 8")
}

test "over a step in another lane, the mark is where the dragged step will go" {
  tab = open_tab("/")
  pick_up(tab, "Receive the goods")

  // Purchasing would have to widen, but Finance has an empty place at the left.
  point_at(tab, cell(2, 2))
  expect tab.count(css(".placed.outline")) == 0
  expect tab.bounding_box(css(".new-column")).overlaps(tab.bounding_boxes(css(".lanes > div"))[2])
  point_at(tab, cell(4, 6))
  promised = tab.bounding_box(css(".placed.outline"))
  tab.pointer_up()
  expect tab.bounding_box(step("Receive the goods")).overlaps(promised)
  expect promised.x + promised.width < tab.bounding_box(step("Paid")).x
}

test "a step that's dropped on a full row of another lane stays where it was" {
  tab = open_tab("/")
  open_file(tab, crowded())
  tab.reload()
  before = tab.bounding_boxes(css(".step"))
  pick_up(tab, "Outsider")
  point_at(tab, cell(3, 1))
  expect tab.count(css(".held")) == 1 and tab.count(css(".placed.outline, .new-column")) == 0
  tab.pointer_up()
  expect tab.is_visible("There's no room for a step there.")
  expect tab.bounding_boxes(css(".step")) == before and tab.is_disabled("Undo")
}

test "an empty place that's selected has no outline while a step is dragged" {
  tab = open_tab("/")
  press_at(tab, cell(1, 6))
  expect tab.count(css(".placed.outline")) == 1
  pick_up(tab, "Receive the goods")
  point_at(tab, cell(2, 2))
  expect tab.count(css(".new-column")) == 1 and tab.count(css(".placed.outline")) == 0
}

test "a drag changes nothing if it's escaped, or let go off the board" {
  tab = open_tab("/")
  before = tab.bounding_box(step("Paid"))
  pick_up(tab, "Paid")
  point_at(tab, cell(1, 6))
  if each([true, false]) { tab.press("escape") } else { point_at(tab, cell(6, 6)) }
  tab.pointer_up()
  expect tab.bounding_box(step("Paid")) == before and tab.is_disabled("Undo")
}

test "a drag ends if another tab deletes the step" {
  (first, second) = (open_tab("/"), open_tab("/"))
  pick_up(first, "Paid")
  point_at(first, cell(1, each([6, 1])))
  second.click(step("Paid"))
  second.click("Delete step")
  first.pointer_up()
  expect first.count(css(".step")) == 12 and first.is_disabled("Undo")
}

test "an arrow is drawn to a step, or to an empty place for a new task" {
  tab = open_tab("/")
  draw_arrow(tab, "Query the supplier", 3, 3)
  expect tab.is_visible("Query the supplier → Check the invoice") and tab.is_visible("Label")
  draw_arrow(tab, "Approved?", 1, 5)
  expect tab.is_visible("Approved? → Task 8") and tab.is_focused("Name")
}

test "an arrow that's there already, or leads into a start, is refused" {
  tab = open_tab("/")
  draw_arrow(tab, "Write the request", 1, 1)
  expect tab.is_visible("That arrow is already there.")
  draw_arrow(tab, "Write the request", 0, 0)
  expect tab.is_visible("An arrow can't lead into a start.") and tab.is_disabled("Undo")
}

test "a finger rests on a step to lift it, and an interrupted touch puts it back" {
  tab = open_tab("/")
  is_interrupted = each([true, false])
  tab.finger_down(step("Paid"), 15.0, 15.0)
  wait(1s)
  tab.finger_move(css("#arrows"), 250.0, 500.0)
  if is_interrupted { tab.cancel_touch() } else { tab.finger_up() }
  expect tab.count(css(".held")) == 0 and tab.is_disabled("Undo") == is_interrupted
}
