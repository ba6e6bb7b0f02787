// Adds up how one flow has fared, from the times at which its state changed. A tally has its own
// clock, which starts at 0 when the measuring does.

pub table State | is_out: Bool {
  delivered     | false
  cut_off       | false
  unrouted      | true
  black_holed   | true
}

// A flow's time in each state, and its outages.
pub data Figures {
  delivered: Duration = 0s,
  cut_off: Duration = 0s,
  unrouted: Duration = 0s,
  black_holed: Duration = 0s,
  outages: Size = 0,
  longest: Duration = 0s,
  began: Duration = 0s,  // When the longest outage began, or the first of several.
}

pub type Tally {
  figures: Figures = Figures {},  // They cover the time before `until()`.
  state: State = :cut_off,        // The flow's state from then on.
  out_for: Duration = 0s,         // How long it had been out by then, without a break.
}
  claim @figures.delivered >= 0s
    and @figures.cut_off >= 0s
    and @figures.unrouted >= 0s
    and @figures.black_holed >= 0s

// A flow is taken to be cut off until it's first entered.
pub fn Tally.new() -> Tally {
  claim every moments: [State] {
    if moments.all(state => state == :cut_off) { result.follows(moments) }
  }

  Tally {}
}

// Each moment is counted in just one state. There's a tally for every pair of routers, so this is
// added up and not stored.
fn Tally.until(self) -> Duration {
  Figures { delivered, cut_off, unrouted, black_holed, .. } = @figures
  (delivered.micros() + cut_off.micros() + unrouted.micros() + black_holed.micros()) * 1us
}

// The flow is in this state from now on.
pub fn Tally.enter(edit self, state: State, now: Duration) {
  require state == @state or now >= @until()  // Most calls change nothing, and ignore the time.
  claim @state == state
  claim every moments: [State] {
    if moments.size == now.micros() and (old self).follows(moments) { @follows(moments) }
  }

  if state == @state { return }
  @count_until(now)
  @state = state
}

// The figures up to now, which include an outage that's still going on.
pub fn Tally.as_of(self, now: Duration) -> Figures {
  require now >= @until()
  claim every moments: [State] {
    if moments.size == now.micros() and @follows(moments) { result.describe(moments, moments.size) }
  }

  var tally = self
  tally.count_until(now)
  tally.figures
}

fn Tally.count_until(edit self, now: Duration) {
  require now >= @until()
  claim @until() == now and @state == old @state
  claim every moments: [State] {
    if moments.size == now.micros() and (old self).follows(moments) {
      @describes(moments, moments.size)
    }
  } by {
    if old @until() < now and moments.size == now.micros() and (old self).follows(moments) {
      stays_in_state(moments, (old @until()).micros(), moments.size, old @state)
    }
  }

  // A state that lasted no time neither makes an outage nor breaks one.
  elapsed = now - @until()
  if elapsed == 0s { return }

  match @state {
    :delivered => @figures.delivered += elapsed
    :cut_off => @figures.cut_off += elapsed
    :unrouted => @figures.unrouted += elapsed
    :black_holed => @figures.black_holed += elapsed
  }

  if @state.is_out and @out_for == 0s { @figures.outages += 1 }
  @out_for = if @state.is_out { @out_for + elapsed } else { 0s }
  if @out_for > @figures.longest {
    @figures.longest = @out_for
    @figures.began = now - @out_for
  }
}

// In the claims, `moments` has a flow's state in each microsecond of the tally's clock. The
// tally describes those before `until()`, and the flow has been in its present state ever since.
pub spec fn Tally.follows(self, moments: [State]) -> Bool {
  @describes(moments, @until().micros())
    and every at in @until().micros()..moments.size { moments[at] == @state }
}

// It has the figures of the moments before `end`, and how long the flow had been out by then.
spec fn Tally.describes(self, moments: [State], end: Int) -> Bool {
  out_for = @out_for.micros()
  @figures.describe(moments, end)
    and 0 <= out_for <= min(end, @figures.longest.micros())
    and is_out(moments, end - out_for, end)
    and (out_for == end or not moments[end - out_for - 1].is_out)
}

// The figures are those of the moments before `end`.
pub spec fn Figures.describe(self, moments: [State], end: Int) -> Bool {
  (longest, began) = (@longest.micros(), @began.micros())
  0 <= end <= moments.size
    and @delivered.micros() == time_in(moments, end, :delivered)
    and @cut_off.micros() == time_in(moments, end, :cut_off)
    and @unrouted.micros() == time_in(moments, end, :unrouted)
    and @black_holed.micros() == time_in(moments, end, :black_holed)
    and @outages == outages_in(moments, end)
    // There was such an outage, no other is longer, and no earlier one is as long.
    and 0 <= began <= began + longest <= end
    and is_out(moments, began, began + longest)
    and every from: Int, to: Int {
      if 0 <= from < to <= end and is_out(moments, from, to) {
        to - from < longest or (to - from == longest and from >= began)
      }
    }
}

spec fn is_out(moments: [State], from: Int, to: Int) -> Bool {
  every at, state in moments {
    if from <= at < to { state is :unrouted | :black_holed }
  }
}

spec fn time_in(moments: [State], end: Int, state: State) -> Int {
  claim 0 <= result <= max(end, 0)

  if end <= 0 {
    0
  } else {
    time_in(moments, end - 1, state) + Int(moments.get(end - 1) == state)
  }
}

// An outage begins at each moment that's out, unless the one before is too.
spec fn outages_in(moments: [State], end: Int) -> Int {
  if end <= 0 { return 0 }
  begins = moments.get(end - 1) is some(:unrouted | :black_holed)
    and moments.get(end - 2) is not some(:unrouted | :black_holed)
  outages_in(moments, end - 1) + Int(begins)
}

// A tally needn't be told that time passes.
pub proof fn follows_while_time_passes(tally: Tally, moments: [State]) {
  require tally.follows(moments)
  claim tally.follows(moments + [tally.state])
}

proof fn stays_in_state(moments: [State], start: Int, end: Int, state: State) {
  require 0 <= start < end <= moments.size and every at in start..end { moments[at] == state }
  claim every other: State {
    time_in(moments, end, other)
      == time_in(moments, start, other) + if other == state { end - start } else { 0 }
  }

  claim outages_in(moments, end)
    == outages_in(moments, start)
      + Int(state.is_out and (start == 0 or not moments[start - 1].is_out))

  if end - 1 > start { stays_in_state(moments, start, end - 1, state) }
}
