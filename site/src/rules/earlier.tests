// A map with no call-off and no branch ending has to get the answer that it got before there were
// any. The number here was taken from the last build that had neither.
import ./nets { nested_net, random_net }
import ./report { Report, check }

fn written(report: Report) -> Text {
  findings = report.findings.map(
    it => "{it.fault.trouble.name} {it.fault.step} {it.run.moves} {it.run.last().counters}"
  )

  "{report.verdict.name} {report.state_count} {report.idle_steps} {findings}"
}

test "plain maps keep their verdicts, faults, runs and counts of states" {
  set_time_limit(120s)
  var digest = 0
  for seed in 0..1000 {
    net = if seed < 500 { random_net(u64(seed)) } else { nested_net(u64(seed), 6 + seed % 20) }
    for byte in written(check(net, 200)).bytes { digest = (digest * 257 + byte) % 1_000_000_007 }
  }

  expect digest == 68_278_806
}
