// The things that are drawn on the map.
import ../chart/chart { Chart }
import ../drawing/geometry { Area, Route }
import ../drawing/layout { Caption }
import ../state/checker
import ../state/replay
import ../state/sidebar
import ../words/names { step_name }
import ./symbol { Symbol }
import ./walk { try_step }

// A box that covers an area of the map.
pub view Placed(area: Area, children: view(), ...div) {
  <div
    class="placed"
    style.--x={area.center.x}
    style.--y={area.center.y}
    style.--w={area.width}
    style.--h={area.height}
    ...
  >
    children()
  </div>
}

pub view StepBox(chart: Chart, number: Size, area: Area) {
  step = chart.steps.get(number) else return

  <Placed area={area} data-lane={chart.lanes[step.place.lane].id}>
    <button
      id="step-{number}"
      class="plain step is-{step.kind.name}"
      class.active={replay.active_step == number}
      class.ready={replay.offers.has(number)}
      on.click={try_step(number)}
      class.idle={checker.report.idle_steps.has(number)}
      aria-label={step_name(chart, number)}
    >
      if step.kind == :task { <span>{step.name}</span> } else { <Symbol kind={step.kind}/> }
    </button>
    <FaultNumbers step={number}/>
  </Placed>
}

view FaultNumbers(step: Size) {
  <div class="fault-numbers">
    for at, finding in checker.report.findings key at {
      if finding.fault.step == step { <span class="fault-number">"{at + 1}"</span> }
    }
  </div>
}

pub view ArrowLine(arrow: Size, route: Route) {
  <g
    class="arrow"
    class.lit={sidebar.lit_arrows.has(arrow)}
    class.used={replay.playback?.has_used(arrow) else false}
    data-arrow={arrow}
  >
    <path class="line" d={route.line_path()}/>
    <path class="head" d={route.head_path()}/>
  </g>
}

pub view CaptionText(caption: Caption) {
  <Placed
    area={caption.area}
    class="caption to-{caption.alignment.name}"
    class.on-arrow={caption.is_on_arrow}
  >
    <span>{caption.text}</span>
  </Placed>
}
