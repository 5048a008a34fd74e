// Moving the counters by hand.
import icons { Icon }
import widgets/toasts
import ../chart/chart { Chart }
import ../drawing/geometry { Area, Route }
import ../state/desk
import ../state/replay
import ../words/narrate { narrate_move, narrate_wait }
import ./pieces { Placed }

// Makes a step happen, or says why it can't.
pub fn try_step(step: Size) {
  playback = replay.playback else return
  replay.pause()
  match playback.offers().get(step) {
    some([move]) => replay.make_move(move)
    some(_) => toasts.show("Choose one of the signposts on its arrows.")
    none => toasts.show(narrate_wait(desk.chart, playback, step))
  }
}

// A button on each arrow out of a choice that has to be made.
pub view Signposts(chart: Chart, routes: [Route]) {
  for move in replay.offers.values().filter(moves => moves.size > 1).flat_map(moves => moves)
      key move {
    :choose(_, onward) = move else continue
    label = narrate_move(chart, move)

    // It stands beyond the arrow's label, if there's room.
    center = routes[onward].point_at(min(50.0, routes[onward].length() / 2.0))

    <Placed area={Area { center, width: 24.0, height: 24.0 }}>
      <button
        class="plain signpost"
        aria-label={label}
        data-tip={label}
        on.click={replay.make_move(move)}
      >
        <Icon name={icons.signpost}/>
      </button>
    </Placed>
  }
}
