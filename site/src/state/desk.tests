import test_tabs { open_tab }
import ../driving { step }

with test_tabs

test "Undo brings back a name that was typed earlier, and then typed over" {
  tab = open_tab("/")
  tab.click(step("Paid"))
  tab.type("Name", "Settled in full")
  tab.click(step("Approved?"))
  tab.click(step("Settled in full"))
  tab.type("Name", "t")
  tab.click("Undo")
  expect tab.is_visible(step("Settled in full"))
}
