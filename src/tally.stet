// Adds up how one flow has fared, from the times at which its state changed.

pub table State | is_out: Bool {
  delivered     | false
  cut_off       | false
  unrouted      | true
  black_holed   | true
}

// Time that's cut off adds to no figure, so a flow is taken to be so until it's first entered.
pub type Tally {
  pub readonly delivered: Duration = 0s,
  pub readonly unrouted: Duration = 0s,
  pub readonly black_holed: Duration = 0s,
  pub readonly outages: Size = 0,
  pub readonly longest: Duration = 0s,
  pub readonly began: Duration = 0s,  // When the longest outage began, or the first of several.
  pub readonly until: Duration = 0s,  // The figures cover the time before this.
  state: State = :cut_off,            // The flow's state from then on.
  out_for: Duration = 0s,             // How long it had been out by then, without a break.
}

pub fn Tally.new() -> Tally {
  claim every moments: [State] {
    if moments.all(state => state == :cut_off) { result.follows(moments) }
  }

  Tally {}
}

// The flow is in this state from now on.
pub fn Tally.enter(edit self, state: State, now: Duration) {
  require now >= @until
  claim @state == state
  claim every moments: [State] {
    if moments.size == now.micros() and (old self).follows(moments) { @follows(moments) }
  }

  if state == @state { return }
  @count_until(now)
  @state = state
}

// The figures up to now, which include an outage that's still going on.
pub fn Tally.as_of(self, now: Duration) -> Tally {
  require now >= @until
  claim result.until == now
  claim every moments: [State] {
    if moments.size == now.micros() and @follows(moments) {
      result.describes(moments, moments.size)
    }
  }

  var tally = self
  tally.count_until(now)
  tally
}

// How long the flow was cut off before `until`, if it was first entered at `start`.
pub fn Tally.cut_off_since(self, start: Duration) -> Duration {
  require 0s <= start <= @until
  claim every moments: [State] {
    if @describes(moments, @until.micros()) {
      result.micros() == time_in(moments, @until.micros(), :cut_off) - start.micros()
    }
  }

  @until - start - @delivered - @unrouted - @black_holed
}

fn Tally.count_until(edit self, now: Duration) {
  require now >= @until
  claim @until == now and @state == old @state
  claim every moments: [State] {
    if moments.size == now.micros() and (old self).follows(moments) {
      @describes(moments, moments.size)
    }
  } by {
    if old @until < now and moments.size == now.micros() and (old self).follows(moments) {
      stays_in_state(moments, (old @until).micros(), moments.size, old @state)
    }
  }

  // A state that lasted no time neither makes an outage nor breaks one.
  if now == @until { return }

  elapsed = now - @until
  @until = now
  match @state {
    :delivered => @delivered += elapsed
    :cut_off => {}
    :unrouted => @unrouted += elapsed
    :black_holed => @black_holed += elapsed
  }

  if @state.is_out and @out_for == 0s { @outages += 1 }
  @out_for = if @state.is_out { @out_for + elapsed } else { 0s }
  if @out_for > @longest {
    @longest = @out_for
    @began = now - @out_for
  }
}

// In the claims, `moments` has a flow's state in each microsecond since the clock started. The
// tally describes those before `until`, and the flow has been in its present state ever since.
pub spec fn Tally.follows(self, moments: [State]) -> Bool {
  @describes(moments, @until.micros())
    and every at in @until.micros()..moments.size { moments[at] == @state }
}

// The figures are those of the moments before `end`.
pub spec fn Tally.describes(self, moments: [State], end: Int) -> Bool {
  (longest, began, out_for) = (@longest.micros(), @began.micros(), @out_for.micros())
  0 <= end <= moments.size
    and @delivered.micros() == time_in(moments, end, :delivered)
    and @unrouted.micros() == time_in(moments, end, :unrouted)
    and @black_holed.micros() == time_in(moments, end, :black_holed)
    and @outages == outages_in(moments, end)
    // There was such an outage, no other is longer, and no earlier one is as long.
    and 0 <= began <= began + longest <= end
    and is_out(moments, began, began + longest)
    and every from: Int, to: Int {
      if 0 <= from < to <= end and is_out(moments, from, to) {
        to - from < longest or (to - from == longest and from >= began)
      }
    }
    and 0 <= out_for <= min(end, longest)
    and is_out(moments, end - out_for, end)
    and (out_for == end or not moments[end - out_for - 1].is_out)
}

spec fn is_out(moments: [State], from: Int, to: Int) -> Bool {
  every at, state in moments {
    if from <= at < to { state is :unrouted | :black_holed }
  }
}

spec fn time_in(moments: [State], end: Int, state: State) -> Int {
  claim 0 <= result <= max(end, 0)

  if end <= 0 {
    0
  } else {
    time_in(moments, end - 1, state) + Int(moments.get(end - 1) == state)
  }
}

// An outage begins at each moment that's out, unless the one before is too.
spec fn outages_in(moments: [State], end: Int) -> Int {
  if end <= 0 { return 0 }
  begins = moments.get(end - 1) is some(:unrouted | :black_holed)
    and moments.get(end - 2) is not some(:unrouted | :black_holed)
  outages_in(moments, end - 1) + Int(begins)
}

// A tally needn't be told that time passes.
pub proof fn follows_while_time_passes(tally: Tally, moments: [State]) {
  require tally.follows(moments)
  claim tally.follows(moments + [tally.state])
}

proof fn stays_in_state(moments: [State], start: Int, end: Int, state: State) {
  require 0 <= start < end <= moments.size and every at in start..end { moments[at] == state }
  claim every other: State {
    time_in(moments, end, other)
      == time_in(moments, start, other) + if other == state { end - start } else { 0 }
  }

  claim outages_in(moments, end)
    == outages_in(moments, start)
      + Int(state.is_out and (start == 0 or not moments[start - 1].is_out))

  if end - 1 > start { stays_in_state(moments, start, end - 1, state) }
}
