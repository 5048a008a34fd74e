import icons { Icon }
import ../rules/report { Verdict }
import ../state/checker { Effort }
import ../words/explain { explain_verdict }

pub view VerdictBox() {
  verdict = checker.standing.verdict
  words = explain_verdict(checker.report, checker.standing)

  <section class="verdict is-{verdict.name}" aria-label="Verdict">
    <VerdictIcon verdict={verdict}/>
    <div role="status"><h2>{words.headline}</h2><p>{words.detail}</p></div>
    <label>
      "Explore up to"
      <select value={checker.effort} on.change={checker.set_effort(value)}>
        for effort in Effort.all {
          <option value={effort.name}>"{effort.limit.with_commas()} states"</option>
        }
      </select>
    </label>
  </section>
}

view VerdictIcon(verdict: Verdict) {
  <span class="seal">
    match verdict {
      :sound => <Icon name={icons.check}/>
      :faulty => <Icon name={icons.triangle_alert}/>
      :undecided => <Icon name={icons.hourglass}/>
      :unfinished => <Icon name={icons.pencil}/>
    }
  </span>
}
