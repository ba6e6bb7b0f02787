// What a watch has found, of every flow or of `only` one.
import ./tally { Figures }
import ./watch { Flow, Watch }

// How many rows `outages` shows, unless it's asked for all.
const few_rows = 10

pub data Row { flow: Flow, figures: Figures }

// How many flows spent any time cut off, and the greatest total for one of them.
pub data CutOff { flow_count: Size = 0, most: Duration = 0s }

pub data Summary {
  since: Duration,
  flow_count: Size,
  affected_count: Size,  // The flows that had an outage.
  available: Int,        // In hundredths of a percent.
  cut_off: CutOff,
  rows: List<Row>,
}

pub fn summary(watch: Watch, only: Flow?, has_all_rows: Bool, now: Duration) -> Summary {
  flows = covered(watch, only)
  var delivered: i128 = 0, out: i128 = 0, cut_off = CutOff {}
  for flow in flows {
    figures = watch.figures(flow, now)
    delivered += figures.delivered.micros()
    out += figures.unrouted.micros() + figures.black_holed.micros()
    if figures.cut_off > 0s { cut_off.flow_count += 1 }
    cut_off.most = max(cut_off.most, figures.cut_off)
  }

  affected = worst_first(watch, flows, 0s, now)
  shown = if has_all_rows { affected[..] } else { affected.first_items(few_rows) }
  Summary {
    since: watch.since,
    flow_count: flows.size,
    affected_count: affected.size,
    available: availability(delivered, out),
    cut_off,
    rows: shown.map(flow => Row { flow, figures: watch.figures(flow, now) }),
  }
}

// How many flows had an outage that was too long, and the worst of them.
pub data Miss { flow_count: Size, worst: Row }

// Returns none if no outage so far is longer than the limit.
pub fn miss(watch: Watch, only: Flow?, limit: Duration, now: Duration) -> Miss? {
  claim (result is none) == every flow: Flow {
    not covers(watch, only, flow) or watch.figures(flow, now).longest <= limit
  }

  claim if result is some(found) {
    covers(watch, only, found.worst.flow)
      and found.worst.figures == watch.figures(found.worst.flow, now)
      and every flow: Flow {
        not covers(watch, only, flow)
          or watch.figures(flow, now).longest <= found.worst.figures.longest
      }
  }

  late = worst_first(watch, covered(watch, only), limit, now)
  flow = try late.first()
  Miss { flow_count: late.size, worst: Row { flow, figures: watch.figures(flow, now) } }
}

// In hundredths of a percent, rounded down.
fn availability(delivered: i128, out: i128) -> Int {
  require delivered >= 0 and out >= 0

  // However brief an outage is, it isn't rounded away.
  claim (result == 10_000) == (out == 0)

  if out == 0 { 10_000 } else { Int(10_000 * delivered / (delivered + out)) }
}

spec fn covers(watch: Watch, only: Flow?, flow: Flow) -> Bool {
  if only is some(one) { return flow == one }
  flow.from != flow.to and flow.from < watch.router_count() and flow.to < watch.router_count()
}

// By source and then by destination, in the order that the routers were first named.
fn covered(watch: Watch, only: Flow?) -> List<Flow> {
  claim every flow: Flow { result.has(flow) == covers(watch, only, flow) }

  if only is some(flow) { return [flow] }

  var flows = List<Flow>()
  for from in 0..watch.router_count() {
    for to in 0..watch.router_count() {
      invariant every flow: Flow {
        flows.has(flow) == (covers(watch, only, flow) and (flow.from, flow.to) < (from, to))
      }

      if from != to { flows.push(Flow { from, to }) }
    }
  }

  flows
}

// The flows that had an outage longer than the limit. Those that tie stay in their order.
fn worst_first(watch: Watch, flows: [Flow], limit: Duration, now: Duration) -> List<Flow> {
  claim every flow in result { flows.has(flow) and watch.figures(flow, now).longest > limit }
  claim every flow in flows {
    longest = watch.figures(flow, now).longest
    longest <= limit
      or (result.first() is some(worst) and watch.figures(worst, now).longest >= longest)
  }

  // A sort asks for each key many times, so the lengths are worked out first.
  var found = List<(Duration, Size)>()
  for at, flow in flows {
    invariant every item in found {
      item.1 < at and item.0 == watch.figures(flows[item.1], now).longest and item.0 > limit
    }

    invariant every done in 0..at {
      watch.figures(flows[done], now).longest <= limit
        or found.has((watch.figures(flows[done], now).longest, done))
    }

    longest = watch.figures(flow, now).longest
    if longest > limit { found.push((longest, at)) }
  }

  found.sort_by_int(((longest, _)) => -longest.micros())
  found.map(((_, at)) => flows[at])
}
