import test_tabs { open_tab }
import ../driving { open_map, open_topic, step }

with test_tabs

test "Undo brings back a name that was typed earlier, and then typed over" {
  tab = open_tab("/")
  tab.click(step("Paid"))
  tab.type("Name", "Settled in full")
  tab.click(step("Approved?"))
  tab.click(step("Settled in full"))
  tab.type("Name", "t")
  tab.click("Undo")
  expect tab.is_visible(step("Settled in full"))
}

test "in every field, each visit is one step of Undo" {
  tab = open_tab("/")
  field = each(["Title", "Name", "Label", "Name of lane 1"])
  open_topic(tab, "Lanes")
  tab.press_in(if field == "Label" { "Pay the supplier → Paid" } else { step("Paid") }, "enter")
  for text in ["First try", "Second try"] {
    tab.type(field, text)
    tab.focus("Maps")
  }

  tab.click("Undo")
  expect tab.screen().contains("First try")
  tab.click("Undo")
  expect tab.is_disabled("Undo") and not tab.screen().contains("First try")
}

test "Redo shows the map that it changes" {
  tab = open_tab("/")
  tab.type("Title", "Buying")
  open_map(tab, "Refund")
  tab.click("Undo")
  tab.click("Redo")
  expect tab.value("Title") == "Buying"
}
