import random
import ./chaos { Chaos }
import ./fixtures { simulator_of }

test availability {
  0, 0                 => 10_000
  5, 0                 => 10_000
  0, 5                 => 0
  2, 1                 => 6666
  1_000_000_000_000, 1 => 9999
  3 * 9_000_000_000_000_000, 9_000_000_000_000_000 => 7500
}

// Five routers, and so twenty flows, with many ties among them.
fn after_chaos(seed: u32) -> (Watch, Duration) {
  var simulator = simulator_of(5, [(0, 1, 1), (1, 2, 1), (2, 3, 1), (3, 4, 1), (4, 0, 1)], seed)
  var rng = random.new(seed)
  simulator.run_for(rng.below(3) * 200ms)
  simulator.start_watching()
  duration = rng.below(60) * 1s
  var chaos = Chaos.new(rng)
  _ = chaos.run(edit simulator, duration)
  (simulator.watch else panic("it's being watched"), simulator.now)
}

fn rows_longer_than(watch: Watch, limit: Duration, now: Duration) -> List<Row> {
  var rows = List<Row>()
  for to in reverse 0..5 {
    for from in reverse 0..5 {
      flow = Flow { from, to }
      figures = watch.figures(flow, now)
      if from != to and figures.longest > limit { rows.push(Row { flow, figures }) }
    }
  }

  rows.sorted_by(row => (-row.figures.longest, row.flow.from, row.flow.to))
}

test "a summary has the flows that had an outage, the longest first" (seed: u32) {
  (watch, now) = after_chaos(seed)
  rows = rows_longer_than(watch, 0s, now)
  full = summary(watch, none, has_all_rows: true, now)
  expect full.rows == rows and full.affected_count == rows.size and full.flow_count == 20
  expect summary(watch, none, has_all_rows: false, now)
    == Summary { ..full, rows: copy rows.first_items(10) }

  flow = Flow { from: 3, to: 1 }
  one = summary(watch, flow, has_all_rows: true, now)
  expect one.rows == rows.filter(row => row.flow == flow)
  expect one.affected_count == one.rows.size and one.flow_count == 1
}

test "a limit is missed by just the flows that were out for longer" (seed: u32) {
  (watch, now) = after_chaos(seed)
  flow = Flow { from: 3, to: 1 }
  own = watch.figures(flow, now).longest
  for limit in [0s, max(own - 1us, 0s), own, 10s, now] {
    late = rows_longer_than(watch, limit, now)
    expect miss(watch, none, limit, now)
      == late.first().map(worst => Miss { flow_count: late.size, worst })
    expect miss(watch, flow, limit, now)
      == late.first_where(row => row.flow == flow).map(worst => Miss { flow_count: 1, worst })
  }
}
