import test_tabs { css, open_tab, role }
import ../driving { lanes, open_topic, step, verdict }

with test_tabs

test "a map is drawn from the keyboard, and letters in a name aren't shortcuts" {
  tab = open_tab("/")
  tab.click("Maps")
  tab.click("New map")
  for (key, name) in [("s", "sent"), ("t", "inspect"), ("e", "accept")] {
    tab.press(key)
    tab.type("Name", name)
    tab.press("enter")
  }

  expect tab.count(css(".step")) == 3 and verdict(tab) == "Sound"
  tab.press("backspace")
  expect verdict(tab) == "1 fault"
  tab.press("delete")
  expect tab.count(css(".step")) == 2
  tab.press("ctrl+z")
  expect tab.is_visible("inspect → accept")
}

test "the key for Undo takes back a step that was just added, and leaves earlier typing alone" {
  set_time_limit(120s)
  tab = open_tab("/")
  open_topic(tab, "Lanes")
  tab.click("Add a lane")
  (field, text) = each(("Name of lane 5", "Legal"), ("Title", "Purchase 2027"))
  tab.type(field, text)
  tab.click(step("Pay the supplier"))
  for key in ["t", "ctrl+z"] { tab.press(key) }
  expect tab.count(css(".step")) == 13 and tab.count(css(".arrow")) == 15
  expect tab.value(field) == text and lanes(tab).size == 5

  tab.press("ctrl+shift+z")
  expect tab.count(css(".step")) == 14 and tab.value(field) == text
}

test "the key for Undo does nothing while the help is open" {
  tab = open_tab("/")
  tab.click(step("Paid"))
  tab.click("Delete step")
  tab.click("How it works")
  tab.press("ctrl+z")
  tab.click("Close")
  expect tab.count(css(".step")) == 12 and tab.count(css(".arrow")) == 14

  tab.press("ctrl+z")
  expect tab.count(css(".step")) == 13 and tab.count(css(".arrow")) == 15
}

test "the arrow keys move the selected step, as far as the map's edge" {
  tab = open_tab("/")
  tab.click(step("Need arises"))
  for key in ["left", "up"] { tab.press(key) }
  expect tab.is_disabled("Undo")
  for _ in 0..6 { tab.press("right") }
  for _ in 0..2 { tab.press("left") }
  expect tab.value("Lane") == "2"
}

test "a step that's moved past another leaves that one in its department" {
  tab = open_tab("/")
  tab.click(step("Write the request"))
  for _ in 0..3 { tab.press("right") }
  expect tab.value("Lane") == "3"
  tab.click(step("Review the request"))
  expect tab.value("Lane") == "1"
}

test "the keyboard can widen a lane, as a drop at its edge does, up to six columns" {
  tab = open_tab("/")
  tab.click(step("Need arises"))
  for _ in 0..6 { tab.press("shift+right") }
  expect tab.value("Lane") == "0" and tab.is_visible("There's no room for a step there.")
  widths = tab.bounding_boxes(css(".lanes > div")).map(box => box.width)
  expect (widths[0] / widths[1]).round() == 6.0
}

test "the arrow keys step through a replay, and Escape ends it" {
  tab = open_tab("/")
  tab.click("Replay fault 1")
  for key in ["right", "right", "left", "t"] { tab.press(key) }
  expect tab.is_visible("2 of 9") and tab.count(css(".step")) == 13
  tab.press("escape")
  expect tab.is_visible("Walk through it")
}

test "a select and the tabs keep their own keys" {
  tab = open_tab("/")
  tab.click(step("Approved?"))
  tab.press_in("Lane", "t")
  expect tab.count(css(".step")) == 13

  tab.click("Replay fault 1")
  open_topic(tab, "Faults")
  tab.press("right")
  expect tab.is_visible("1 of 9")
}

test "Backspace, to correct the letters typed in “Arrow to…”, doesn't delete the step" {
  tab = open_tab("/")
  tab.click(step("Need arises"))
  tab.click("Arrow to…")
  for key in ["p", "s", "backspace"] { tab.press(key) }
  expect tab.count(css(".step")) == 13
}

test "no shortcut makes a new change from inside a menu" {
  set_time_limit(120s)
  tab = open_tab("/")
  tab.click(step("Receive the goods"))
  menu = each(["Maps", "Arrow to…"])
  for command in (listed + unlisted).filter(it => it.id != :finish) {
    tab.click(menu)
    tab.press(command.keys.replace("mod", "ctrl"))
    tab.press("escape")
    expect tab.is_disabled("Undo") and tab.value("Name") == "Receive the goods"
  }
}

test "the help says what each shape does" {
  tab = open_tab("/")
  tab.press("?")
  expect tab.has_text(role(:dialog), "Waits for a counter on every arrow in")
  expect tab.has_text(role(:dialog), "Takes one counter, and the rest carry on")
  expect tab.has_text(role(:dialog), "stops other work when it's taken")
  tab.click("Close")
  expect not tab.is_visible(role(:dialog))
}

test "the help says which faults can be accepted" {
  tab = open_tab("/")
  tab.press("?")
  expect tab.has_text(role(:dialog), "press “Accept” on that fault")
  expect tab.has_text(role(:dialog), "Jams, dead ends and endless loops can't be accepted.")
  expect tab.has_text(role(:dialog), "left waiting at a join, even if that join could never fire.")
}
