import test_tabs { css, open_tab, role }
import ../chart/charts { refund_calling_off, side_branch }
import ../chart/examples { refund }
import ../driving {
  arrows_with, faults, is_judged, open_file, open_map, open_topic, step, steps_with, toggle_picks,
  verdict,
}

with test_tabs

test "changing a diamond's kind mends the new hire, and can be undone and redone" {
  tab = open_tab("/")
  open_map(tab, "New hire")
  tab.click(step("All set"))
  tab.type("Kind", "Parallel")
  expect verdict(tab) == "Sound"
  tab.click("Undo")
  expect verdict(tab) == "3 faults" and tab.is_disabled("Undo")
  tab.click("Redo")
  tab.reload()
  expect verdict(tab) == "Sound"
}

test "a name is kept as it's typed, for its own step, and is undone all at once" {
  tab = open_tab("/")
  tab.click(step("Ready to pay"))
  tab.type("Name", "Matched")
  tab.click(step("Paid"))
  expect tab.value("Name") == "Paid"
  tab.type("Name", "")
  expect tab.is_visible(step("End 1"))
  tab.click("Undo")
  expect tab.is_visible(step("Paid")) and faults(tab) == ["“Matched” waits forever"]
}

test "arrows are deleted, added and labeled, and the report follows" {
  tab = open_tab("/")
  tab.press_in("Query the supplier → Ready to pay", "enter")
  tab.click("Delete arrow")
  expect faults(tab).has("“Query the supplier” is a dead end")

  tab.click(step("Query the supplier"))
  tab.click("Arrow to…")
  tab.click(role(:menuitem, "Check the invoice Finance"))
  tab.type("Label", "Reissued")
  expect verdict(tab) == "Sound" and tab.texts(css(".on-arrow")).last() == "Reissued"
}

test "a step that changes lanes changes the handoffs, even where no run goes" {
  tab = open_tab("/")
  open_topic(tab, "Handoffs")
  tab.click(step("Paid"))
  tab.type("Lane", "Manager")
  expect tab.texts(css(".handoff", showing: "never happens"))
    == ["Finance to Manager never happens Pay the supplier → Paid"]
}

test "a kind that its arrows rule out is refused" {
  tab = open_tab("/")
  tab.click(step("Place the order"))
  tab.type("Kind", "End")
  expect tab.is_visible("An arrow can't leave an ending.")
  expect tab.value("Kind") == "task" and tab.is_disabled("Undo")
}

test "two tabs see each other's edits, and neither can undo the other's" {
  (first, second) = (open_tab("/"), open_tab("/"))
  first.click(step("Paid"))
  first.type("Name", "Settled")
  second.click(step("Place the order"))
  second.click("Delete step")
  expect first.count(css(".step")) == 12 and second.is_visible(step("Settled"))
  expect first.is_disabled("Undo") and not first.is_visible("Delete step")

  first.click("Replay fault 1")
  second.click("Undo")
  expect first.count(css(".step")) == 13 and not first.is_visible("Done")
}

test "an ending leaves work behind until it's made a branch ending" {
  tab = open_tab("/")
  open_file(tab, side_branch())
  expect verdict(tab) == "2 faults"
  tab.click(step("Told"))
  tab.type("Kind", "Branch end")
  expect is_judged(tab, "1 fault", "10") and faults(tab) == ["“Paid” leaves work behind"]

  tab.click(step("Paid"))
  tab.type("Kind", "Branch end")
  tab.reload()
  expect is_judged(tab, "Sound", "11")
}

test "a branch ending leaves a join to wait for the branch that it ended" {
  tab = open_tab("/")
  open_map(tab, "Refund")
  tab.click(step("Refused"))
  tab.type("Kind", "Branch end")
  expect is_judged(tab, "1 fault", "20") and faults(tab) == ["“Both done” waits forever"]
  expect tab.texts(css(".finding small")) == ["8 steps"]
}

const refusal = "Undamaged? → Explain the refusal"

test "an arrow is set to call off everything else by keyboard, which marks it and can be undone" {
  tab = open_tab("/")
  open_map(tab, "Refund")
  tab.press_in(refusal, "enter")
  for key in ["f2", "tab", "enter", "down", "enter"] { tab.press(key) }
  expect is_judged(tab, "Sound", "17") and tab.is_focused("Calls off everything else")
  expect arrows_with(tab, refund(), "calls-off") == [refusal]
    and tab.count(css("#map .call-off-mark")) == 1
  expect tab.count(css(".picked")) == 11

  for key in ["enter", "home", "enter"] { tab.press(key) }
  expect verdict(tab) == "1 fault" and tab.count(css(".call-off-mark, .picked")) == 0
  tab.press("ctrl+z")
  expect verdict(tab) == "Sound"
  tab.click("Undo")
  expect verdict(tab) == "1 fault" and tab.is_disabled("Undo")
}

test "steps are picked one by one, and shown while their arrow is selected" {
  tab = open_tab("/")
  open_file(tab, refund_calling_off())
  tab.press_in(refusal, "enter")
  toggle_picks(tab, ["Prepare the refund"])
  expect faults(tab) == ["“Refused” leaves work behind"]
  expect tab.has_text(css(".finding"), "work still waits at “Both done”.")
  expect tab.texts(css(".finding small")) == ["8 steps"]

  toggle_picks(tab, ["Both done"])
  expect verdict(tab) == "Sound"
    and tab.is_visible("Calls off “Prepare the refund” and “Both done”")
  expect steps_with(tab, refund(), "picked") == ["Prepare the refund", "Both done"]

  toggle_picks(tab, ["Prepare the refund", "Both done"])
  expect tab.is_visible("Calls off nothing") and tab.count(css(".calls-off")) == 0
}

test "a pick outlasts deleting the step that its arrow led to" {
  tab = open_tab("/")
  open_file(tab, refund_calling_off(["Prepare the refund"]))
  tab.click(step("Explain the refusal"))
  tab.click("Delete step")
  expect tab.count(css(".picked")) == 0
  tab.press_in("Undamaged? → Refused", "enter")
  expect tab.value("Label") == "No" and tab.is_visible("Calls off “Prepare the refund”")
}

test "only an arrow out of a choice can call off, and it isn't offered a start" {
  tab = open_tab("/")
  open_map(tab, "Refund")
  tab.press_in("Case opened → Inspect the item", "enter")
  expect not tab.is_visible("Calls off nothing")
  tab.press_in(refusal, "enter")
  tab.click("Calls off nothing")
  items = tab.texts(role(:menuitemcheckbox))
  expect items.size == 11 and items[0] == "Open a case Support"
}
