import ../rules/faults { Trouble }
import ../rules/nets { mixed_net, net_of }
import ../rules/report { check }
import ../rules/space { Limit }
import ./examples { new_hire }
import ./random_charts { chart_of }

fn twice(step: Size) -> Fault { Fault { symptom: :twice_together, step } }

fn left_behind(step: Size) -> Fault { Fault { symptom: :left_behind, step } }

fn accepting(take chart: Chart, faults: [Fault], limit: Limit = 100) -> Standing {
  for fault in faults { chart.accept(fault) }
  standing_of(chart, check(chart.net(), limit))
}

test "accepted faults are set apart in the order that they were found, and absent ones left out" {
  expect accepting(new_hire(), [twice(8), twice(1), twice(7)])
    == Standing { verdict: :faulty, open: [left_behind(9)], accepted: [twice(7), twice(8)] }
  expect accepting(new_hire(), [twice(8), twice(7), left_behind(9)]).verdict == :sound
}

test "a search that hits its limit isn't sound, though all that it found is accepted" {
  standing = accepting(new_hire(), [twice(8), twice(7), left_behind(9)], limit: 38)
  expect standing.verdict == :undecided and standing.accepted.size == 3
}

test "a doubled task that's accepted is still a dead end" {
  chart = chart_of(net_of([:start, :task, :task], [(0, 1), (0, 2), (1, 2)]))
  expect accepting(chart, [twice(2)])
    == Standing { verdict: :faulty, open: [Fault { symptom: :jam, step: 2 }], accepted: [twice(2)] }
}

test "work that's always left behind never happens, so accepting that leaves the map unfinished" {
  chart = chart_of(net_of([:start, :task, :end], [(0, 1), (0, 2)]))
  expect accepting(chart, [left_behind(2)]).verdict == :unfinished
}

test "on random maps, accepting a fault moves just that one, and reopening puts it back" {
  set_time_limit(120s)
  var verdicts = List<Verdict>()
  for seed in 0..600 {
    var chart = chart_of(mixed_net(seed, nested_from: 300, size: 10, is_enriched: seed % 3 == 0))
    report = check(chart.net(), 40)
    found = report.findings.map(finding => finding.fault)
    before = standing_of(chart, report)
    expect before == Standing { verdict: report.verdict, open: found, accepted: [] }

    var moved = List<Fault>()
    for fault in reverse found {
      if fault.trouble() is :jam | :endless { continue }
      chart.accept(fault)
      moved.insert(0, fault)
      standing = standing_of(chart, check(chart.net(), 40))
      expect standing.accepted == moved and standing.open == found.filter(it => not moved.has(it))
      verdicts.push(standing.verdict)
    }

    for fault in moved { chart.reopen(fault.step) }
    expect standing_of(chart, report) == before
  }

  for verdict in Verdict.all { expect verdicts.count(it => it == verdict) >= 3 }
}
