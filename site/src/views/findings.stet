// The list of faults, and of what's called off.
import icons { Icon }
import ../rules/faults { Fault, can_accept }
import ../rules/losses { Loss }
import ../state/checker
import ../state/desk
import ../state/replay
import ../words/explain { explain_finding, explain_loss }
import ../words/names { arrow_name, call_off_name, listed, step_name }
import ./lane_tag { LaneTag }
import ./player { MoveList }
import ./repairs { Repairs }
import ./symbol { CallOffSymbol }

pub view Findings() {
  (report, standing) = (checker.report, checker.standing)

  // A step that has an open fault of its own has been mentioned already.
  idle = report.idle_steps.filter(step => standing.open.all(fault => fault.step != step))

  if replay.subject == :by_hand
      and replay.playback is some(playback)
      and playback.run.moves.size > 0 {
    <article class="walk">
      <h3>"Your run"</h3><MoveList chart={desk.chart} playback={playback}/>
    </article>
  }
  for at, fault in standing.open key fault { <FindingCard fault={fault} number={at + 1}/> }
  if standing.verdict == :faulty { <Repairs chart={desk.chart} report={report}/> }
  for fault in standing.accepted key fault { <FindingCard fault={fault} number={none}/> }
  if not idle.is_empty() {
    <article class="idle">
      <h3>"{idle.size.with_noun("step never happens", "steps never happen")}"</h3>
      <p>"No run gets through {listed(desk.chart, idle, "or")}."</p>
    </article>
  } else if report.findings.is_empty() {
    <p class="muted">
      "The checker looks for joins that wait forever, dead ends, tasks that happen twice, "
      "endings that leave work behind, and loops with no way out. Any that it finds appear here."
    </p>
  }
  if not report.losses.is_empty() {
    <section aria-labelledby="call-offs">
      <h2 id="call-offs">"Call-offs"</h2>
      <p>"Work that's called off isn't a fault."</p>
      for loss in report.losses { <LossCard loss={loss} hit_limit={report.hit_limit()}/> }
    </section>
  }
}

// An accepted fault has no number.
view FindingCard(fault: Fault, number: Int?) {
  finding = checker.report.findings.first_where(it => it.fault == fault) else return
  step = desk.chart.steps.get(fault.step) else return
  words = explain_finding(desk.chart, finding)
  name: Text = if number is some(shown) { "fault {shown}" } else { words.headline }

  <article class="finding" class.accepted={number is none}>
    if number is some(shown) {
      <span class="fault-number">"{shown}"</span>
    } else {
      <span class="symbol"><Icon name={icons.check}/></span>
      <span class="badge">"Accepted"</span>
    }
    <h3>{words.headline}</h3>
    <p>{words.detail}</p>
    <div class="row">
      <button
        class="replay"
        class.primary={number == 1}
        aria-label="Replay {name}"
        on.click={replay.start(finding.run, :fault(fault))}
      >
        <Icon name={icons.play}/>
        "Replay"
      </button>
      <small class="muted">{finding.run.moves.size.with_noun("step", "steps")}</small>
      if number is none {
        <button
          id="reopen-{fault.step}"
          class="end"
          aria-label="Reopen {name}"
          on.click={reopen(fault.step)}
        >
          "Reopen"
        </button>
      } else if can_accept(step.kind, fault.trouble()) {
        <button
          id="accept-{fault.step}"
          class="end"
          aria-label="Accept {name}"
          on.click={accept(fault)}
        >
          "Accept"
        </button>
      }
    </div>
    if replay.is_about(fault) and replay.playback is some(playback) {
      <MoveList chart={desk.chart} playback={playback}/>
    }
  </article>
}

// These two move the card to another part of the list, and the focus goes with it.
fn accept(fault: Fault) {
  if desk.change(chart => chart.accept(fault)) { Window.focus("reopen-{fault.step}") }
}

fn reopen(step: Size) {
  if desk.change(chart => chart.reopen(step)) { Window.focus("accept-{step}") }
}

view LossCard(loss: Loss, hit_limit: Bool) {
  chart = desk.chart
  arrow = chart.arrows.get(loss.arrow) else return
  name = arrow_name(chart, loss.arrow)

  <article class="call-off">
    <span class="symbol"><CallOffSymbol/></span>
    <h3>{name}</h3>
    <p>"It's set to call off {call_off_name(chart, arrow.call_off)}."</p>
    <p>{explain_loss(loss, hit_limit)}</p>
    if loss.run is some(run) {
      <ul>
        for step in loss.steps {
          <li>
            "{step_name(chart, step)} " <LaneTag chart={chart} lane={chart.steps[step].place.lane}/>
          </li>
        }
      </ul>
      <button
        class="replay"
        aria-label="Replay {name}"
        on.click={replay.start(run, :call_off(loss.arrow))}
      >
        <Icon name={icons.play}/>
        "Replay"
      </button>
      <small class="muted">{run.moves.size.with_noun("step", "steps")}</small>
    }
    if replay.subject == :call_off(loss.arrow) and replay.playback is some(playback) {
      <MoveList chart={chart} playback={playback}/>
    }
  </article>
}
