import test_tabs { css, open_tab }
import ../driving { cell, lanes, open_topic, press_at, step }

with test_tabs

test "a lane is added and named, and can be removed even while a place in it is selected" {
  tab = open_tab("/")
  open_topic(tab, "Lanes")
  tab.click("Add a lane")
  expect lanes(tab).last() == "Lane 5" and tab.is_focused("Name of lane 5")
  tab.type("Name of lane 5", "Legal")
  expect lanes(tab).last() == "Legal" and tab.is_visible("Lanes 5")

  press_at(tab, cell(5, 1))
  expect tab.is_visible("Add here")
  tab.click("Remove Legal")
  expect lanes(tab).size == 4 and not tab.is_visible("Add here")
}

test "a lane that has steps isn't removed" {
  tab = open_tab("/")
  tab.click(css(".lane-heads > *", text: "Manager"))
  expect tab.is_focused("Name of lane 2")
  tab.click("Remove Manager")
  expect tab.is_visible("Move or delete this lane's steps first.") and lanes(tab).size == 4
}

test "a lane that's moved takes its steps along" {
  tab = open_tab("/")
  open_topic(tab, "Lanes")
  tab.press_in("Move Requester", "space")
  for key in ["down", "down", "space"] { tab.press(key) }
  expect lanes(tab) == ["Manager", "Purchasing", "Requester", "Finance"]
  tab.click(step("Write the request"))
  expect tab.value("Lane") == "2"
}

test "lanes that have no names yet are told apart by their handles" {
  tab = open_tab("/")
  open_topic(tab, "Lanes")
  for _ in 0..2 { tab.click("Add a lane") }
  expect tab.is_visible("Move Lane 5") and tab.is_visible("Move Lane 6")
}
