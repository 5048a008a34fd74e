import json
import random
import test_tabs { BrowserTab, css, open_tab, role }
import ../chart/charts { letter }
import ../chart/shelf { Shelf }
import ../driving { faults, open_map, open_topic, pick, step }

with test_tabs

fn saved_shelf(tab: BrowserTab) -> Shelf {
  text = tab.stored(:unsent, "maps") else return Shelf()
  json.try_decode<Shelf>(text) else panic("the page saved what it can't read")
}

test "Undo brings back a name that was typed earlier, and then typed over" {
  tab = open_tab("/")
  tab.click(step("Paid"))
  tab.type("Name", "Settled in full")
  tab.click(step("Approved?"))
  tab.click(step("Settled in full"))
  tab.type("Name", "t")
  tab.click("Undo")
  expect tab.is_visible(step("Settled in full"))
}

test "in every field, each visit is one step of Undo" {
  set_time_limit(120s)
  tab = open_tab("/")
  field = each(["Title", "Name", "Label", "Name of lane 1"])
  open_topic(tab, "Lanes")
  tab.press_in(if field == "Label" { "Pay the supplier → Paid" } else { step("Paid") }, "enter")
  for text in ["1st", "2nd"] {
    tab.type(field, text)
    tab.focus("Maps")
  }

  tab.click("Undo")
  expect tab.screen().contains("1st")
  tab.click("Undo")
  expect tab.is_disabled("Undo") and not tab.screen().contains("1st")
}

// Types in every field and then adds a step. Returns the maps as they were, and after each change.
fn make_changes(tab: BrowserTab) -> List<Shelf> {
  var shelves: List<Shelf> = [saved_shelf(tab)]
  open_topic(tab, "Lanes")
  for field in ["Name", "Label", "Name of lane 1", "Title"] {
    tab.press_in(
      if field == "Label" { "Need arises → Write the request" } else { css("#step-11") },
      "enter",
    )
    tab.type(field, "New")
    shelves.push(saved_shelf(tab))
  }

  tab.click("Add task")
  shelves + [saved_shelf(tab)]
}

fn put_focus_in(tab: BrowserTab, place: Str) {
  tab.press_in(
    if place == "Label" { "Need arises → Write the request" } else { css("#step-0") },
    "enter",
  )
  if place is "Maps" | "Arrow to…" { tab.click(place) } else { tab.focus(place) }
}

test "wherever the focus is, the keys for Undo and Redo go one change back or on, and no further" {
  set_time_limit(240s)
  tab = open_tab("/")
  shelves = make_changes(tab)
  place =
    each(["Name", "Label", "Title", "Name of lane 1", "Kind", "Maps", "Arrow to…", "Add a lane"])
  var at = shelves.size - 1
  for key in List.filled(6, "ctrl+z") + ["ctrl+shift+z", "ctrl+y"].flat_map(it => [it, it, it]) {
    put_focus_in(tab, place)
    tab.press(key)
    at = (at + if key == "ctrl+z" { -1 } else { 1 }).clamp(0, shelves.size - 1)
    shown = shelves[at].current()
    expect saved_shelf(tab) == shelves[at]
    expect tab.value("Title") == shown.title and tab.value("Name of lane 1") == shown.lanes[0].name
    tab.press("escape")
  }
}

test "Redo shows the map that it changes" {
  tab = open_tab("/")
  tab.type("Title", "Buying")
  open_map(tab, "Refund")
  tab.click("Undo")
  tab.click("Redo")
  expect tab.value("Title") == "Buying"
}

test "no mix of edits, Undo and Redo changes a map that's out of sight" {
  set_time_limit(120s)
  tab = open_tab("/")
  var dice = random.new(u64(each(0..3)))
  for turn in 0..25 {
    before = saved_shelf(tab)
    match dice.below(5) {
      0 | 1 if tab.is_enabled("Redo") => tab.click("Redo")
      1 | 2 if tab.is_enabled("Undo") => tab.click("Undo")
      3 | 4 => open_map(tab, before.charts[dice.below(3)].title)
      else => tab.type("Title", "{turn}")
    }

    after = saved_shelf(tab)
    for at, kept in before.charts { expect at == after.position or after.charts[at] == kept }
  }
}

test "a deleted map can still be brought back after another tab has only looked at a map" {
  (first, second) = (open_tab("/"), open_tab("/"))
  pick(first, "Delete this map")
  open_map(second, "Refund")
  first.click("Undo")
  expect first.value("Title") == "Purchase"
}

test "Undo is cleared just when another tab changes the maps" {
  (first, second) = (open_tab("/"), open_tab("/"))
  pick(first, "Copy this map")
  before = saved_shelf(first).charts
  pick(second, each([
    role(:menuitemradio, "New hire"), "Download this map", "New map", "Delete this map",
  ]))
  expect first.is_enabled("Undo") == (saved_shelf(first).charts == before)
}

// A tab that the browser has frozen doesn't hear what another one saves.
fn add_letter_unheard(tab: BrowserTab) {
  var maps = saved_shelf(tab)
  maps.add(letter())
  tab.store(:unsent, "maps", json.encode(maps), is_heard: false)
}

test "a tab that has slept doesn't erase a map that was made meanwhile" {
  tab = open_tab("/")
  add_letter_unheard(tab)
  open_map(tab, "Refund")
  tab.reload()
  open_map(tab, "Letter")
  expect tab.is_visible(step("Post"))
}

test "whatever a tab does with old maps, it keeps the newer ones, shows them and says so" {
  tab = open_tab("/")
  for _ in 0..2 { pick(tab, "Copy this map") }
  tab.click("Undo")
  add_letter_unheard(tab)
  newer = saved_shelf(tab)
  match each(["Add task", "Undo", "Redo", "New map", "Delete this map"]) {
    item if item.ends_with("map") => pick(tab, item)
    button => tab.click(button)
  }

  expect saved_shelf(tab) == newer and tab.value("Title") == "Letter" and tab.is_disabled("Undo")
  expect tab.texts(css("[data-kind]"))
    == ["Another tab has changed the maps, so that wasn't done. ×"]
}

test "a map can still be changed and checked when nothing can be saved" {
  tab = open_tab("/")
  tab.set_storage_full(true)
  tab.click(step("Ready to pay"))
  tab.type("Name", "Matched")
  expect faults(tab) == ["“Matched” waits forever"] and tab.has_text(role(:alert), "saved")
}

test "the browser asks before the page is left, just while there's work that couldn't be saved" {
  tab = open_tab("/")
  pick(tab, "New map")
  tab.set_storage_full(true)
  for button in ["Add start", "Add task"] { tab.click(button) }

  is_still_full = each(true, false)
  tab.set_storage_full(is_still_full)
  tab.click("Add end")
  expect tab.count(css(".step")) == 3
  tab.reload()
  expect tab.browser_messages().has("Leave site?") == is_still_full
  expect tab.count(css(".step")) == if is_still_full { 0 } else { 3 }
}
