import test_tabs { css, open_tab }
import ./driving { lanes, open_map, step }

with test_tabs

test "the first visit shows the purchase, with each step in its lane" {
  tab = open_tab("/")
  expect lanes(tab) == ["Requester", "Manager", "Purchasing", "Finance"]
  expect tab.count(css(".step")) == 13 and tab.count(css(".arrow")) == 15

  purchasing = tab.bounding_boxes(css(".lanes > div"))[2]
  expect tab.bounding_box(step("Place the order")).overlaps(purchasing)
  expect not tab.bounding_box(step("Check the invoice")).overlaps(purchasing)
}

test "the map that was open is still open after a reload" {
  tab = open_tab("/")
  open_map(tab, "Refund")
  tab.reload()
  expect lanes(tab) == ["Finance", "Support", "Warehouse"]
}
