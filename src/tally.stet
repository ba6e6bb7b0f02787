// Adds up how one flow has fared, from the times at which its state changed.

pub table State | is_out: Bool {
  delivered     | false
  cut_off       | false
  unrouted      | true
  black_holed   | true
}

// Time that's cut off counts for nothing, so a flow is taken to be so until it's first entered.
pub type Tally {
  pub readonly delivered: Duration = 0s,
  pub readonly unrouted: Duration = 0s,
  pub readonly black_holed: Duration = 0s,
  pub readonly outages: Size = 0,
  pub readonly longest: Duration = 0s,
  pub readonly began: Duration = 0s,  // When the longest outage began, or the first of several.
  pub readonly until: Duration = 0s,  // The figures cover the time before this.
  state: State = :cut_off,            // The flow's state from then on.
  out_for: Duration = 0s,             // How long it had been out by then, without a break.
}

pub fn Tally.new() -> Tally { Tally {} }

// The flow is in this state from now on.
pub fn Tally.enter(edit self, state: State, now: Duration) {
  require now >= @until

  if state == @state { return }
  @count_until(now)
  @state = state
}

// The figures up to now, which include an outage that's still going on.
pub fn Tally.as_of(self, now: Duration) -> Tally {
  require now >= @until

  var tally = self
  tally.count_until(now)
  tally
}

fn Tally.count_until(edit self, now: Duration) {
  require now >= @until

  // A state that lasted no time neither makes an outage nor breaks one.
  if now == @until { return }

  elapsed = now - @until
  @until = now
  match @state {
    :delivered => @delivered += elapsed
    :cut_off => {}
    :unrouted => @unrouted += elapsed
    :black_holed => @black_holed += elapsed
  }

  if @state.is_out and @out_for == 0s { @outages += 1 }
  @out_for = if @state.is_out { @out_for + elapsed } else { 0s }
  if @out_for > @longest {
    @longest = @out_for
    @began = now - @out_for
  }
}
