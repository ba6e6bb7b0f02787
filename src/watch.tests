import random { Rng }
import ./faults { Delay }
import ./fixtures { each_mix_with_free, simulator_of }
import ./forwarding { journey }
import ./outages
import ./report
import ./safety { LinkCost }
import ./simulator { next_due }
import ./tally { Stretch, expect_figures, total }

// Whether the two are joined by running routers, and by links that haven't failed and lose 100% in
// neither direction.
fn are_joined(simulator: Simulator, from: RouterId, to: RouterId) -> Bool {
  var reached: List<RouterId> = [from]
  for _ in 0..simulator.size() {
    for (a, b) in simulator.topology.linked_pairs() {
      if not simulator.is_running(a) or not simulator.is_running(b) { continue }
      if simulator.loses_everything(a, b) or simulator.loses_everything(b, a) { continue }
      if simulator.is_link_up(a, b) and (reached.has(a) or reached.has(b)) {
        reached.push_unique(a)
        reached.push_unique(b)
      }
    }
  }

  reached.has(to)
}

fn state_by_path(simulator: Simulator, flow: Flow) -> State {
  end = journey(simulator, flow.from, flow.to).end
  if end is :delivered { return :delivered }
  if not are_joined(simulator, flow.from, flow.to) { return :cut_off }
  if end is :no_route { :unrouted } else { :black_holed }
}

type Histories = Map<Flow, List<Stretch>>

// Runs from one event to the next, and asks `path` about every flow in between.
fn run_and_ask(edit simulator: Simulator, duration: Duration, edit histories: Histories) {
  end = simulator.now + duration
  while simulator.now < end {
    length = min(next_due(simulator) else end, end) - simulator.now
    for from in 0..simulator.size() {
      for to in 0..simulator.size() {
        if from == to { continue }
        flow = Flow { from, to }
        stretch = Stretch { state: state_by_path(simulator, flow), from: simulator.now, length }
        histories.get_or_insert(flow, []).push(stretch)
      }
    }

    simulator.run_for(length)
  }
}

// It needn't be all in one piece.
fn random_simulator(edit rng: Rng) -> Simulator {
  size = 2 + rng.below(4)
  costs = each_mix_with_free([1, 1, 5])
  var links: List<(RouterId, RouterId, LinkCost)> = [(0, size - 1, costs[0])]
  for a in 0..size - 1 {
    for b in a + 1..size {
      if (a, b) != (0, size - 1) and rng.chance(0.6) {
        links.push((a, b, costs[rng.below(costs.size)]))
      }
    }
  }

  simulator_of(size, links, rng.below(1000))
}

fn make_trouble(edit simulator: Simulator, edit rng: Rng) {
  links = simulator.topology.linked_pairs()
  (a, b) = links[rng.below(links.size)]
  (from, to) = if rng.chance(0.5) { (a, b) } else { (b, a) }
  match rng.below(12) {
    0 | 1 | 2 => simulator.set_link(from, to, not simulator.is_link_up(from, to))
    3 => simulator.crash(from)
    4 | 5 => simulator.restart(from)
    6 | 7 => simulator.set_fault(:lose([0, 99, 100, 100][rng.below(4)]), from, to)
    8 => simulator.set_fault_everywhere(:lose([0, 0, 30, 100][rng.below(4)]))
    9 => simulator.set_fault_everywhere(:delay(Delay {
      shortest: 0s,
      longest: [3us, 3s][rng.below(2)],
    }))
    10 => simulator.set_fault(:repeat(50), from, to)
    else => simulator.clear_faults()
  }
}

const pauses = [0s, 0s, 1us, 10ms, 120ms, 1s, 5s, 16s]

fn after_trouble(seed: u32) -> (Simulator, Histories) {
  var rng = random.new(seed)
  var simulator = random_simulator(edit rng), histories = Histories()
  for round in 0..24 {
    if round == 0 or rng.chance(0.05) {
      simulator.run_for(pauses[rng.below(pauses.size)])
      simulator.start_watching()
      histories.clear()
    }

    make_trouble(edit simulator, edit rng)
    run_and_ask(edit simulator, pauses[rng.below(pauses.size)], edit histories)
  }

  (simulator, histories)
}

test "the figures are what asking `path` at every moment gives" (seed: u32) {
  (simulator, histories) = after_trouble(seed)
  watch = simulator.watch else panic("it's being watched")
  for flow, history in histories { expect_figures(watch.figures(flow, simulator.now), history) }
}

// What follows the percentage in the first line of `outages`.
fn reported_cut_off(simulator: Simulator, only: Flow?) -> Text? {
  watch = simulator.watch else panic("it's being watched")
  summary = outages.summary(watch, only, has_all_rows: false, simulator.now)
  text = report.outages(summary, simulator.topology.names)
  "{try text.lines()[0].cut_text("; ").1}"
}

fn expected_cut_off(histories: [List<Stretch>]) -> Text? {
  times = histories
    .map(history => total(history.filter(stretch => stretch.state == :cut_off)))
    .filter(time => time > 0s)
  "{times.size.with_noun("flow", "flows")} cut off, for up to {report.seconds(try times.max())}"
}

test "`outages` tells of just the flows that were cut off, and their longest total" (seed: u32) {
  (simulator, histories) = after_trouble(seed)
  expect reported_cut_off(simulator, none) == expected_cut_off(histories.values())
  for flow, history in histories {
    expect reported_cut_off(simulator, flow) == expected_cut_off([history])
  }
}

// The comparisons with `path` use `run_and_ask`, which stops at every event. A scenario doesn't.
test "the figures don't depend on how a run is cut up" (seed: u32) {
  var rng = random.new(seed)
  var whole = random_simulator(edit rng)
  whole.start_watching()
  var in_parts = copy whole
  for _ in 0..24 {
    var same_rng = copy rng
    make_trouble(edit whole, edit rng)
    make_trouble(edit in_parts, edit same_rng)
    whole.run_for(pauses[rng.below(pauses.size)])
    while next_due(in_parts) is some(due) and due <= whole.now {
      in_parts.run_for(due - in_parts.now)
    }

    in_parts.run_for(whole.now - in_parts.now)
    expect whole.watch == in_parts.watch
  }
}
