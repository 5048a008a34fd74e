// The fields for the selected step or arrow.
import icons { Icon }
import widgets/menus
import ../chart/chart { Chart }
import ../chart/editing { move_to_lane }
import ../chart/picks { picks_of, with_pick, without_pick }
import ../rules/net { CallOff, Kind }
import ../state/desk
import ../state/editor
import ../words/names { arrow_name, call_off_name, kind_name, lane_name, step_name }
import ./icon_button { IconButton }
import ./lane_tag { LaneTag }

pub view StepFields(chart: Chart, number: Size) {
  step = chart.steps.get(number) else return

  <div class="fields of-step">
    <input
      id="name"
      aria-label="Name"
      placeholder="Name this step"
      maxlength="80"
      autocomplete="off"
      value={step.name}
      on.input={desk.change(it => it.rename_step(number, value), field: "step {number}")}
      on.keydown.enter.prevent={Window.focus("step-{number}")}
    />
    <select
      aria-label="Kind"
      value={step.kind}
      on.change={desk.change(it => it.set_kind(number, value))}
    >
      for kind in Kind.all { <option value={kind.name}>{kind_name(kind)}</option> }
    </select>
    <select
      aria-label="Lane"
      value={step.place.lane}
      on.change={desk.change(it => move_to_lane(edit it, number, value))}
    >
      for lane in 0..chart.lanes.size { <option value={lane}>{lane_name(chart, lane)}</option> }
    </select>
    <ArrowMenu chart={chart} from={number}/>
    <IconButton
      class="delete"
      label="Delete step"
      icon={icons.trash}
      on.click={editor.delete_selected()}
    />
  </div>
}

view ArrowMenu(chart: Chart, from: Size) {
  steps = List.filled_by(chart.steps.size, step => Size(step))
  targets = steps.filter(to => chart.why_not_connect(from, to) is none)

  <menus.Menu class="arrow-menu" disabled={targets.is_empty()}>
    view label() { <Icon name={icons.move_right}/>"Arrow to…" }
    for to in targets.sorted_by(step => chart.steps[step].place.row) {
      <menus.MenuItem class="target" on.click={editor.connect(from, to)}>
        "{step_name(chart, to)} "
        <LaneTag chart={chart} lane={chart.steps[to].place.lane}/>
      </menus.MenuItem>
    }
  </menus.Menu>
}

pub view ArrowFields(chart: Chart, number: Size) {
  arrow = chart.arrows.get(number) else return

  <div class="fields of-arrow">
    <strong>{arrow_name(chart, number)}</strong>
    <input
      id="name"
      aria-label="Label"
      placeholder="Label it, as in “Yes”"
      maxlength="40"
      autocomplete="off"
      value={arrow.label}
      on.input={desk.change(it => it.label_arrow(number, value), field: "arrow {number}")}
      on.keydown.enter.prevent={Window.focus("arrow-{number}")}
    />
    if chart.steps[arrow.from].kind == :choice {
      <CallOffMenu
        chart={chart}
        call_off={arrow.call_off}
        on.choose={desk.change(it => it.set_call_off(number, value))}
      />
    }
    <IconButton
      class="delete"
      label="Delete arrow"
      icon={icons.trash}
      on.click={editor.delete_selected()}
    />
  </div>
}

view CallOffMenu(chart: Chart, call_off: CallOff?, on.choose: CallOff?) {
  steps = List.filled_by(chart.steps.size, step => Size(step))
  pickable = steps.filter(step => chart.steps[step].kind != :start)
  setting = "Calls off {call_off_name(chart, call_off)}"

  <menus.Menu
    class="call-off-menu"
    data-tip={if call_off is some(:steps(_)) { setting } else { none }}
  >
    view label() { <span>{setting}</span><Icon name={icons.chevron_down}/> }
    <menus.RadioItem checked={call_off is none} on.click={on.choose(none)}>
      "Nothing"
    </menus.RadioItem>
    <menus.RadioItem
      checked={call_off is some(:everything)}
      on.click={on.choose(CallOff.everything)}
    >
      "Everything else"
    </menus.RadioItem>
    <hr/>
    for step in pickable.sorted_by(step => chart.steps[step].place.row) {
      is_picked = picks_of(call_off).has(step)

      <menus.CheckboxItem
        checked={is_picked}
        on.click={on.choose(
          if is_picked { without_pick(call_off, step) } else { with_pick(call_off, step) }
        )}
      >
        <span class="pick">"{step_name(chart, step)} "</span>
        <LaneTag chart={chart} lane={chart.steps[step].place.lane}/>
      </menus.CheckboxItem>
    }
  </menus.Menu>
}
