import json
import test_tabs { css, open_tab, role }
import ../chart/charts { letter }
import ../driving { faults, open_bytes, open_in_another_browser, pick, step }

with test_tabs

const refusal = "That file isn't a map that was downloaded from this page."

test "a downloaded map opens in another browser" {
  tab = open_tab("/")
  tab.click(step("Ready to pay"))
  tab.type("Name", "Matched")
  other = open_in_another_browser(tab)

  // The same file can be chosen again.
  other.type("Map file", "Purchase.json")
  expect other.value("Title") == "Purchase 3" and faults(other) == ["“Matched” waits forever"]
}

test "a file that's dropped anywhere on the page is opened" {
  tab = open_tab("/")
  tab.add_file("map.json", "application/json", json.encode(letter()).bytes)
  tab.drop_files(css(each(["#board", ".dock", "aside", "h1"])), ["map.json"])
  expect tab.value("Title") == "Letter"
}

test "a file that breaks a map's rules is refused" {
  (good, bad) = each([
    ("\{", "["),
    ("\"to\":3", "\"to\":4"),
    ("\"to\":3", "\"to\":0"),
    ("\"from\":0", "\"from\":3"),
    ("\"from\":0,\"to\":1", "\"from\":1,\"to\":2"),
    ("\"lane\":2", "\"lane\":3"),
    ("\"row\":1", "\"row\":0"),
    (`"name":"Begin"`, `"name":"Begin","accepted":"twice"`),
    (`"name":"Write"`, `"name":"Write","accepted":"jam"`),
  ])

  tab = open_tab("/")
  open_bytes(tab, json.encode(letter()).replace(good, bad))
  expect tab.is_visible(refusal)
  expect tab.value("Title") == "Purchase"
}

test "a file can have 200,000 bytes, and no more" {
  (size, title) = each((200_000, "Letter"), (200_001, "Purchase"))
  tab = open_tab("/")
  open_bytes(tab, json.encode(letter()).pad_end(size))
  expect tab.value("Title") == title and tab.is_visible(refusal) == (size > 200_000)
}

test "a map with no title is listed and downloaded as “Untitled”" {
  tab = open_tab("/")
  tab.type("Title", "")
  pick(tab, "Download this map")
  expect tab.downloads().map(file => file.name) == ["Untitled.json"]
  tab.click("Maps")
  expect tab.texts(role(:menuitemradio))[..2] == ["Untitled", "New hire"]
}
