// Maps have to keep the answers that earlier builds gave. The numbers here were taken from those.
import ./nets { mixed_net }
import ./report { Finding, Report, check, judge }

// Those builds didn't look for a task that's done one time after the other, or for a loop that
// only an ending can stop.
fn is_repeat_or_stoppable_loop(finding: Finding) -> Bool {
  finding.fault.symptom is :twice_in_turn | :endless(:while_open)
}

fn written(report: Report) -> Text {
  looked_for = report.findings.filter(it => not is_repeat_or_stoppable_loop(it))
  verdict = if looked_for.size == report.findings.size {
    report.verdict
  } else {
    judge(not looked_for.is_empty(), not report.hit_limit(), report.idle_steps.is_empty())
  }

  findings = looked_for.map(
    it => "{it.fault.trouble().name} {it.fault.step} {it.run.moves} {it.run.last().counters}"
  )

  "{verdict.name} {report.state_count} {report.idle_steps} {findings}"
}

fn digest_of_maps(is_enriched: Bool) -> Int {
  var digest = 0
  for seed in 0..1000 {
    net = mixed_net(seed, nested_from: 500, size: 6 + seed % 20, is_enriched)
    for byte in written(check(net, 200)).bytes { digest = (digest * 257 + byte) % 1_000_000_007 }
  }

  digest
}

// That build had no call-offs or branch endings.
test "plain maps keep their verdicts, faults, runs and counts of states" {
  set_time_limit(120s)
  expect digest_of_maps(is_enriched: false) == 68_278_806
}

test "so do maps with call-offs and branch endings" {
  set_time_limit(120s)
  expect digest_of_maps(is_enriched: true) == 129_891_150
}
