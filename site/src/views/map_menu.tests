import test_tabs { css, open_tab, role }
import ../driving { faults, lanes, open_map, open_topic, pick, step, story, verdict }

with test_tabs

test "a new map is drawn from nothing until it's sound, and is kept" {
  tab = open_tab("/")
  pick(tab, "New map")
  tab.type("Title", "Leave request")
  expect tab.has_text(css(".verdict"), "Nothing happens until the map has a start.")
  tab.click("Walk through it")
  expect story(tab) == "A run needs a start with an arrow out of it."
  tab.click("Done")

  tab.click("Add start")
  tab.click("Add task")
  expect faults(tab) == ["“Task 1” is a dead end"]
  tab.click("Add end")
  open_topic(tab, "Handoffs")
  expect tab.has_text(role(:tabpanel), "Work never changes hands.")

  open_map(tab, "Refund")
  tab.reload()
  open_map(tab, "Leave request")
  expect verdict(tab) == "Sound" and tab.count(css(".step")) == 3
}

test "a copy is changed apart from its original" {
  tab = open_tab("/")
  pick(tab, "Copy this map")
  expect tab.value("Title") == "Purchase 2"
  tab.click(step("Paid"))
  tab.click("Delete step")
  open_map(tab, "Purchase")
  expect tab.is_visible(step("Paid"))
}

test "every map can be deleted, and brought back by Undo or from the examples" {
  tab = open_tab("/")
  for _ in 0..6 { pick(tab, "Delete this map") }
  expect tab.value("Title") == "New process"
  tab.click("Undo")
  expect tab.value("Title") == "Joint review"
  pick(tab, "New from an example")
  tab.click("Refund")
  expect lanes(tab) == ["Finance", "Support", "Warehouse"]
}
