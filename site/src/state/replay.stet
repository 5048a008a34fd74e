// The run that's being played on the map, if there is one.
import ../rules/faults { Fault }
import ../rules/net { Move, Net, Scope }
import ../rules/playback { Playback }
import ../rules/run { Run }
import ./checker
import ./editor

const milliseconds_a_move = 800.0

pub var playback: Playback? = none

// What the run leads to, unless someone is making the moves by hand.
pub type Subject = by_hand | fault(Fault) | call_off(arrow: Size)

pub var subject = Subject.by_hand
live fault: Fault? = if @subject is :fault(found) { found } else { none }

// How far the counters have got through the last move, from 0 to 1.
pub var progress = 1.0
pub var is_playing = false

pub fn start(run: Run, shown: Subject) {
  show(run)
  @subject = shown
  play()
}

pub fn start_walk(net: Net) { show(Run(net)) }

fn show(run: Run) {
  stop()
  editor.select(:nothing)
  @playback = Playback(run)
}

pub fn make_move(move: Move) {
  if edit @playback is some(shown) and shown.branch(move) {
    @subject = :by_hand
    @is_playing = false
    @progress = 0.0
  }
}

pub fn stop() {
  @playback = none
  @subject = :by_hand
  @is_playing = false
}

// At the end of the run, this begins it again.
pub fn play() {
  if @playback is some(shown) and shown.is_at_end() { seek(0) }
  step_forward()
  @is_playing = true
}

pub fn pause() { @is_playing = false }

pub fn seek(position: Int) {
  if edit @playback is some(shown) { shown.seek(position) }
  @is_playing = false
  @progress = 1.0
}

pub fn step_back() { seek((@playback?.position else 0) - 1) }

pub fn step_forward() {
  @is_playing = false
  _ = begin_next_move()
}

fn begin_next_move() -> Bool {
  if edit @playback is some(shown) and not shown.is_at_end() {
    shown.seek(shown.position + 1)
    @progress = 0.0
    return true
  }

  false
}

task animate {
  run while @is_playing or @progress < 1.0

  var last_frame = await Window.next_frame()
  loop {
    now = await Window.next_frame()

    // A hidden tab gets no frames, and shouldn't skip ahead when it's shown again.
    @progress = min(1.0, @progress + min(now - last_frame, 100.0) / milliseconds_a_move)
    last_frame = now
    if @is_playing and @progress >= 1.0 { @is_playing = begin_next_move() }
  }
}

pub live active_step: Size? = if @playback is some(shown) { shown.last_step() } else { none }

// The moves that are offered on the map.
pub live offers: Map<Size, List<Move>> = if @playback is some(shown) and not @is_playing {
  shown.offers()
} else {
  Map()
}

pub fn is_about(listed: Fault) -> Bool { @fault is some(found) and found.is_like(listed) }

// A lower limit can take a fault off the list while it's being replayed.
pub live is_about_open_fault = checker.standing.open.any(listed => is_about(listed))

// The scope of the endless loop that the replay has just gone round.
pub live lap: Scope? = match @fault?.symptom {
  some(:endless(scope)) if @playback?.is_at_end() == true => scope
  else => none
}

// The end of a replay is about the step at fault, which may not have made the last move.
live watched_step: Size? = if @fault is some(found) and @playback?.is_at_end() == true {
  found.step
} else {
  @active_step
}

task keep_in_sight {
  restart on @watched_step

  if @watched_step is some(step) { Window.scroll_into_view("step-{step}") }
}
