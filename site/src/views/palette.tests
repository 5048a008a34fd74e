import test_tabs { css, open_tab }
import ../driving { cell, faults, open_map, point_at, step, verdict }

with test_tabs

test "a task is inserted after another, and named straight away" {
  tab = open_tab("/")
  open_map(tab, "Expense claim")
  tab.click(step("Pay it back"))
  expect tab.is_disabled("Add start") and tab.is_disabled("Add end")
  tab.click("Add task")
  expect tab.is_focused("Name")
  tab.type("Name", "File it")
  expect tab.is_visible("Pay it back → File it") and tab.is_visible("File it → Settled")
  expect verdict(tab) == "Sound"
}

test "a new branch is a dead end until it gets an ending" {
  tab = open_tab("/")
  open_map(tab, "Expense claim")
  tab.click(step("In order?"))
  tab.click("Add task")
  expect faults(tab) == ["“Task 6” is a dead end"]
  tab.click("Add end")
  expect verdict(tab) == "Sound"
}

test "a double click puts a task in an empty place, where no run reaches it" {
  tab = open_tab("/")
  open_map(tab, "Expense claim")
  point_at(tab, cell(0, 5))
  tab.double_click(css("#map"))
  expect tab.value("Lane") == "0" and verdict(tab) == "Unfinished"
  expect tab.texts(css("article.idle")) == ["1 step never happens No run gets through “Task 6”."]
  expect tab.bounding_box(step("Task 6")).y == tab.bounding_box(step("Pay it back")).y
}

test "a side branch gets a branch ending, by its button or its key" {
  tab = open_tab("/")
  open_map(tab, "Expense claim")
  tab.click(step("Pay it back"))
  expect tab.is_disabled("Add branch end")
  tab.click(step("In order?"))
  if each(true, false) { tab.click("Add branch end") } else { tab.press("b") }
  expect tab.is_visible("In order? → Branch end 1") and verdict(tab) == "Sound"
  expect tab.is_disabled("Arrow to…")
}
