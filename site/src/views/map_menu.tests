import json
import test_tabs { css, open_tab, role }
import ../chart/charts { letter }
import ../driving {
  faults, is_judged, lanes, open_bytes, open_in_another_browser, open_map, open_topic, pick, step,
  story, verdict,
}

with test_tabs

test "a new map is drawn from nothing until it's sound, and is kept" {
  tab = open_tab("/")
  pick(tab, "New map")
  tab.type("Title", "Leave request")
  expect tab.has_text(css(".verdict"), "Nothing happens until the map has a start.")
  tab.click("Walk through it")
  expect story(tab) == "A run needs a start with an arrow out of it."
  tab.click("Done")

  tab.click("Add start")
  tab.click("Add task")
  expect faults(tab) == ["“Task 1” is a dead end"]
  tab.click("Add end")
  open_topic(tab, "Handoffs")
  expect tab.has_text(role(:tabpanel), "Work never changes hands.")

  open_map(tab, "Refund")
  tab.reload()
  open_map(tab, "Leave request")
  expect verdict(tab) == "Sound" and tab.count(css(".step")) == 3
}

test "a copy is changed apart from its original" {
  tab = open_tab("/")
  pick(tab, "Copy this map")
  expect tab.value("Title") == "Purchase 2"
  tab.click(step("Paid"))
  tab.click("Delete step")
  open_map(tab, "Purchase")
  expect tab.is_visible(step("Paid"))
}

test "every map can be deleted, and brought back by Undo or from the examples" {
  tab = open_tab("/")
  for _ in 0..6 { pick(tab, "Delete this map") }
  expect tab.value("Title") == "New process"
  tab.click("Undo")
  expect tab.value("Title") == "Joint review"
  pick(tab, "New from an example")
  tab.click("Refund")
  expect lanes(tab) == ["Finance", "Support", "Warehouse"]
}

test "a downloaded map opens in another browser" {
  tab = open_tab("/")
  tab.click(step("Ready to pay"))
  tab.type("Name", "Matched")
  other = open_in_another_browser(tab)

  // The same file can be chosen again.
  other.type("Map file", "Purchase.json")
  expect other.value("Title") == "Purchase 3" and faults(other) == ["“Matched” waits forever"]
}

test "a file that's dropped anywhere on the page is opened" {
  tab = open_tab("/")
  tab.add_file("map.json", "application/json", json.encode(letter()).bytes)
  tab.drop_files(css(each(["#board", ".dock", "aside", "h1"])), ["map.json"])
  expect tab.value("Title") == "Letter"
}

test "a file that breaks a map's rules is refused" {
  (good, bad) = each([
    ("\{", "["),
    ("\"to\":3", "\"to\":4"),
    ("\"to\":3", "\"to\":0"),
    ("\"from\":0", "\"from\":3"),
    ("\"from\":0,\"to\":1", "\"from\":1,\"to\":2"),
    ("\"lane\":2", "\"lane\":3"),
    ("\"row\":1", "\"row\":0"),
    (`"name":"Begin"`, `"name":"Begin","accepted":"twice"`),
    (`"name":"Write"`, `"name":"Write","accepted":"jam"`),
  ])

  tab = open_tab("/")
  open_bytes(tab, json.encode(letter()).replace(good, bad))
  expect tab.is_visible("That file isn't a map that was downloaded from this page.")
  expect tab.value("Title") == "Purchase"
}

// A map as the first version of the page wrote it. `more_arrows` go after its two.
fn first_version(title: Str, more_arrows: Str = "") -> Text {
  `{"title":"`
    + title
    + `","lanes":[{"id":0,"name":"Sales"}],"steps":[`
    + `{"kind":"start","name":"Begin","place":{"lane":0,"column":0,"row":0}},`
    + `{"kind":"choice","name":"OK?","place":{"lane":0,"column":0,"row":1}},`
    + `{"kind":"end","name":"Sent","place":{"lane":0,"column":0,"row":2}}],`
    + `"arrows":[{"from":1,"to":2,"label":"Yes"},{"from":0,"to":1,"label":""}`
    + more_arrows
    + `]}`
}

test "a file that the first version downloaded still opens" {
  tab = open_tab("/")
  open_bytes(tab, first_version("Offer"))
  expect tab.value("Title") == "Offer" and verdict(tab) == "Sound"
}

test "a repeated arrow that was saved earlier is merged, and no map is lost" {
  repeated = first_version("Repeated", more_arrows: `,{"from":1,"to":2,"label":"No"}`)
  tab = open_tab("/")
  tab.store(
    :local,
    "maps",
    `{"charts":[` + "{first_version("Offer")},{repeated}" + `],"position":1}`,
  )
  tab.reload()
  expect tab.value("Title") == "Repeated" and tab.count(css(".arrow")) == 2
  expect tab.is_visible("Yes / No")

  open_map(tab, "Offer")
  tab.reload()
  expect tab.value("Title") == "Offer" and tab.is_visible("Yes")
}

test "a map that was saved before there were call-offs still opens" {
  saved = `{"stet_version":2,` + first_version("Offer")[1..]
  tab = open_tab("/")
  tab.store(:unsent, "maps", `{"charts":[` + saved + `],"position":0}`)
  tab.reload()
  expect tab.value("Title") == "Offer" and is_judged(tab, "Sound", "4")
}

test "the page says so if what was saved can't be read" {
  tab = open_tab("/")
  tab.store(:local, "maps", "nonsense")
  tab.reload()
  expect tab.is_visible("Some saved maps couldn't be read, and have been set aside.")
}

test "a map can still be changed and checked when nothing can be saved" {
  tab = open_tab("/")
  tab.set_storage_full(true)
  tab.click(step("Ready to pay"))
  tab.type("Name", "Matched")
  expect faults(tab) == ["“Matched” waits forever"] and tab.has_text(role(:alert), "saved")
}
