// The saved maps, the one that's open, and the way back through their changes.
import router
import storage
import extra/undo { History }
import widgets/toasts
import ../chart/chart { Chart, Refusal }
import ../chart/shelf { Shelf }
import ../drawing/grid { Grid }
import ../drawing/layout { Layout }
import ../drawing/routes { route_arrows }
import ../words/names { chart_name }
import ./editor
import ./gesture
import ./replay

// Only :unsent outlasts a crash. Until something is saved there, the maps are an older build's.
live saved_before = storage.slot("maps", Shelf(), on.outside_change: follow_other_tab())

live saved =
  storage.slot("maps", @saved_before.value, area: :unsent, on.outside_change: follow_other_tab())

var history = History<Shelf>.new(max_steps: 200)

// The maps as this tab left them, which is where its history leads.
var last_saved = List<Chart>()

// The field that made the last change, if one did. Until the focus moves, more typing there is part
// of the same change.
var last_field: Text? = none

pub live shelf: Shelf = @saved.value
pub live chart: Chart = @shelf.current()
pub live can_undo = @history.can_undo()
pub live can_redo = @history.can_redo()

// Routing is slow on a large map, so it isn't done again for each letter of a name.
live shapes = @chart.outline()
live routes = route_arrows(@shapes, Grid(@shapes))
pub live layout = Layout(@chart, @routes)

task guard_unsaved_work {
  run while @saved.has_failed

  await router.ask_before_leaving("Your changes couldn't be saved. Leave anyway?")
}

pub fn open(position: Size) {
  var next = copy @shelf
  next.open(position)
  switch_to(next)
}

pub fn add_chart(added: Chart) {
  var next = copy @shelf
  @history.change(edit next, it => it.add(added))
  switch_to(next)
}

pub fn delete_chart() {
  name = chart_name(@chart)
  var next = copy @shelf
  @history.change(edit next, it => it.remove_current())
  if switch_to(next) { toasts.show("“{name}” was deleted. Undo brings it back.") }
}

// Changes the open map. If any part of the change is refused, this says why and returns false.
pub fn change(make_change: fn(edit Chart) fails Refusal, field: Str? = none) -> ignorable Bool {
  var next = copy @shelf
  make_change(edit next.current()) catch refusal {
    toasts.show(refusal.reason, kind: :warning)
    return false
  }

  if next == @shelf { return true }
  if field is none or field != @last_field { @history.record(@shelf) }
  @last_field = field
  gesture.cancel()
  replay.stop()
  save(next)
}

pub fn end_typing() { @last_field = none }

pub fn undo_change() {
  var next = copy @shelf
  if @history.undo(edit next) { show_change(next) }
}

pub fn redo_change() {
  var next = copy @shelf
  if @history.redo(edit next) { show_change(next) }
}

// A step of the history has whichever map was open then, which may not be the one that it changes.
fn show_change(take next: Shelf) {
  next.open_changed(@shelf)
  switch_to(next)
}

fn switch_to(next: Shelf) -> ignorable Bool {
  let_go()
  save(next)
}

// A tab that was frozen may have missed another's save. It then takes those maps, and returns
// false.
fn save(next: Shelf) -> Bool {
  known = copy @shelf.charts
  is_saved = @saved.change(newest => newest.replace_if_unchanged(known, next))
  if is_saved {
    @last_saved = next.charts
  } else {
    toasts.show("Another tab has changed the maps, so that wasn't done.", kind: :warning)
  }

  is_saved
}

fn follow_other_tab() {
  // Undo would otherwise erase what that tab has done.
  if @shelf.charts != @last_saved { @history.clear() }
  let_go()
}

// Steps and arrows are known by their positions, which mean nothing in a different map.
fn let_go() {
  @last_field = none
  gesture.cancel()
  replay.stop()
  editor.select(:nothing)
}
