// The things that are drawn on the map.
import ../chart/chart { Chart }
import ../drawing/captions { Caption }
import ../drawing/geometry { Area, Point, Route }
import ../rules/net { covers }
import ../state/checker
import ../state/editor
import ../state/gesture
import ../state/replay
import ../state/sidebar
import ../words/names { arrow_name, call_off_name, step_name }
import ./clicks
import ./dragged { ArrowKnob }
import ./symbol { CallOffMark, Symbol }

// A box that covers an area of the map.
pub view Placed(area: Area, children: view(), ...div) {
  <div
    class="placed"
    style.--x={area.center.x}
    style.--y={area.center.y}
    style.--w={area.width}
    style.--h={area.height}
    ...
  >
    children()
  </div>
}

// Marks a place that a step could go in.
pub view Outline(center: Point) {
  <Placed area={Area { center, width: 136.0, height: 56.0 }} class="outline"></Placed>
}

pub view StepBox(chart: Chart, number: Size, area: Area) {
  step = chart.steps.get(number) else return
  is_held = gesture.grip == :step(number)
  center = if is_held { gesture.point else area.center } else { area.center }

  <Placed
    area={Area { ..area, center }}
    class.held={is_held}
    data-lane={chart.lanes[step.place.lane].id}
  >
    <button
      id="step-{number}"
      class="plain step is-{step.kind.name}"
      class.active={replay.active_step == number}
      class.ready={replay.offers.has(number)}
      class.idle={checker.report.idle_steps.has(number)}
      class.selected={editor.selection == :step(number)}
      class.picked={step.kind != :start and covers(editor.call_off, number)}
      aria-label={step_name(chart, number)}
      on.click={clicks.note(:step(number))}
      on.pointerdown={gesture.begin(:step(number), event)}
      on.dblclick={Window.focus("name")}
    >
      if step.kind == :task {
        <span>{step_name(chart, number)}</span>
      } else {
        <Symbol kind={step.kind}/>
      }
    </button>
    if not step.kind.is_ending() and replay.playback is none { <ArrowKnob step={number}/> }
    <FaultNumbers step={number}/>
  </Placed>
}

view FaultNumbers(step: Size) {
  <div class="fault-numbers">
    for at, fault in checker.standing.open key at {
      if fault.step == step { <span class="fault-number">"{at + 1}"</span> }
    }
  </div>
}

pub view ArrowLine(chart: Chart, arrow: Size, route: Route) {
  call_off = (chart.arrows.get(arrow) else return).call_off

  <g
    class="arrow"
    class.calls-off={call_off is not none}
    class.lit={sidebar.lit_arrows.has(arrow)}
    class.used={replay.playback?.has_used(arrow) else false}
    class.selected={editor.selection == :arrow(arrow)}
    data-arrow={arrow}
  >
    <path
      id="arrow-{arrow}"
      class="halo"
      d={route.line_path()}
      role="button"
      tabindex="0"
      aria-label={arrow_name(chart, arrow)}
      aria-description={
        if call_off is none { none } else { "Calls off {call_off_name(chart, call_off)}" }
      }
      on.click={clicks.note(:arrow(arrow))}
      on.keydown.enter={editor.select(:arrow(arrow))}
      on.keydown.space.prevent={editor.select(:arrow(arrow))}
    />
    <path class="line" d={route.line_path()}/>
    <path class="head" d={route.head_path()}/>
    if call_off is not none { <CallOffMark center={route.mark_point()}/> }
  </g>
}

pub view CaptionText(caption: Caption) {
  <Placed
    area={caption.area}
    class="caption to-{caption.alignment.name}"
    class.on-arrow={caption.is_on_arrow}
  >
    <span>{caption.text}</span>
  </Placed>
}
