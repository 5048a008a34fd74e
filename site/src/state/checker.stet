// The checker's report on the open map, which is always up to date.
import ../chart/standing { Standing, standing_of }
import ../rules/report { Report, check }
import ../rules/space { Limit }
import ./desk

pub table Effort | limit: Limit {
  quick          | 500
  usual          | 5_000
  thorough       | 50_000
}

pub var effort = Effort.usual

// Renaming or moving a step, or accepting a fault, leaves the net as it was, so that doesn't start
// a new search.
live net = desk.chart.net()
pub live report: Report = check(@net, @effort.limit)
pub live standing: Standing = standing_of(desk.chart, @report)

pub fn set_effort(chosen: Effort) { @effort = chosen }
