// Keeps a tally for every flow. The simulator says what has changed, and just before its clock
// moves, the flows that depend on that are looked at again.
import ./connectivity { connected_to }
import ./forwarding { JourneyEnd, step }
import ./routes { RouterId }
import ./simulator { Simulator }
import ./tally { Figures, State, Tally }

pub data Flow { from: RouterId, to: RouterId }

// What `path` would say, less where the packet stops.
type Outcome = delivered | no_route | lost

type Watched { outcome: Outcome, tally: Tally }

pub type Watch {
  pub readonly since: Duration,   // When the tallies' clocks read 0.
  flows: List<List<Watched>>,     // By source, and then by destination.
  islands: List<RouterId?> = [],  // As of the last upheaval.
  stale: List<Flow> = [],         // The flows to look at again.
  has_upheaval: Bool = true,
}

pub fn Watch.new(router_count: Size, now: Duration) -> Watch {
  row = List.filled(router_count, Watched { outcome: :no_route, tally: Tally.new() })
  Watch { since: now, flows: List.filled(router_count, row) }
}

pub fn Watch.router_count(self) -> Size { @flows.size }

// The figures since the watch began, with `began` put on the simulator's clock. Inlining lets a
// caller that wants one figure skip the work for the others.
pub inline fn Watch.figures(self, flow: Flow, now: Duration) -> Figures {
  claim every moments: [State] {
    if moments.size == (now - @since).micros()
        and @flows[flow.from][flow.to].tally.follows(moments) {
      Figures { ..result, began: result.began - @since }.describe(moments, moments.size)
    }
  }

  figures = @flows[flow.from][flow.to].tally.as_of(now - @since)
  Figures { ..figures, began: @since + figures.began }
}

pub fn Watch.note_route(edit self, id: RouterId, destination: RouterId) {
  @stale.push(Flow { from: id, to: destination })
}

// A link, a router or a fault has changed, which could affect any flow.
pub fn Watch.note_upheaval(edit self) { @has_upheaval = true }

// Call this before time passes, to enter the state that each flow is going to spend it in.
pub fn Watch.catch_up(edit self, simulator: Simulator) {
  if @has_upheaval {
    @has_upheaval = false
    @islands = islands(simulator)
    for from in 0..simulator.size() {
      for to in 0..simulator.size() {
        @look_at(Flow { from, to }, simulator)
        @look_at_stale(simulator)
      }
    }
  }

  @look_at_stale(simulator)
}

// This ends because the simulator stops at the first loop.
fn Watch.look_at_stale(edit self, simulator: Simulator) {
  while @stale.pop() is some(flow) { @look_at(flow, simulator) }
}

// A packet that's passed on fares as the next hop's own packets do. So if a flow's outcome changes,
// those of the neighbors that route through its source have to be looked at too.
fn Watch.look_at(edit self, flow: Flow, simulator: Simulator) {
  Flow { from, to } = flow
  outcome = match step(simulator, from, to) {
    :onward(next_hop) => @flows[next_hop][to].outcome
    :stop(end) => outcome_of(end)
  }

  is_connected = @islands[from] is some(island) and @islands[to] == island
  edit watched = @flows[from][to]
  watched.tally.enter(state_of(outcome, is_connected), simulator.now - @since)
  if outcome == watched.outcome { return }

  watched.outcome = outcome
  for link in simulator.topology.links[from] {
    if simulator.route(link.neighbor, to)?.next_hop == from {
      @stale.push(Flow { from: link.neighbor, to })
    }
  }
}

fn outcome_of(end: JourneyEnd) -> Outcome {
  match end {
    :delivered => :delivered
    :no_route => :no_route
    :router_down | :link_down(_) | :link_loses_everything(_) => :lost
  }
}

table state_of(outcome: Outcome, is_connected: Bool) -> State {
  :delivered | _     => :delivered
  _          | false => :cut_off
  :no_route  | true  => :unrouted
  :lost      | true  => :black_holed
}

// For each router, the first of those that it's connected to, or none if it's down.
fn islands(simulator: Simulator) -> List<RouterId?> {
  var firsts: List<RouterId?> = List.filled(simulator.size(), none)
  for id in 0..simulator.size() {
    if firsts[id] is none and simulator.is_running(id) {
      island = connected_to(simulator, id, (a, b) => works_both_ways(simulator, a, b))
      for other in island { firsts[other] = id }
    }
  }

  firsts
}

fn works_both_ways(simulator: Simulator, a: RouterId, b: RouterId) -> Bool {
  simulator.is_link_up(a, b)
    and not simulator.loses_everything(a, b)
    and not simulator.loses_everything(b, a)
}
