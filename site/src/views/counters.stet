import ../drawing/counters { counters_of }
import ../drawing/geometry { Route }
import ../rules/playback { Playback }
import ../state/replay

// The counters of a run, and a ring on each arrow where one is waited for in vain.
pub view Counters(playback: Playback, routes: [Route]) {
  live faults = playback.faults_of_counters()

  is_still = replay.progress >= 1.0

  // A counter that's called off shrinks away, and a cross marks its place until the next move.
  for arrow in playback.arrows_called_off() {
    point = routes[arrow].resting_point()
    <g class="called-off" data-arrow={arrow} transform="translate({point.x} {point.y})">
      <circle class="place" r="8"/>
      <path d="M-3.5 -3.5L3.5 3.5M3.5 -3.5L-3.5 3.5"/>
      if not is_still { <circle class="disc" r={9.0 * (1.0 - replay.progress)}/> }
    </g>
  }
  for at, counter in counters_of(playback, routes, replay.progress) key at {
    step = playback.run.net.links[counter.arrow].to
    is_at_fault =
      is_still and @faults.any(fault => fault.symptom == :left_behind or fault.step == step)

    <g
      class="counter"
      class.at-fault={is_at_fault}
      data-arrow={counter.arrow}
      transform="translate({counter.point.x} {counter.point.y}) scale({counter.scale})"
    >
      if is_at_fault { <circle r="12.5"/> }
      <circle class="disc" r="9"/>
      if counter.count > 1 { <text>"{counter.count}"</text> }
    </g>
  }
  if is_still {
    for arrow in playback.awaited_arrows() {
      point = routes[arrow].resting_point()
      <circle class="awaited" data-arrow={arrow} cx={point.x} cy={point.y} r="8"/>
    }
  }
}
