// A flow was in this state from this time, for this long.
pub data Stretch { state: State, from: Duration, length: Duration }

// Works the figures out the slow way, from stretches that follow each other without a gap.
pub fn expect_figures(figures: Figures, history: [Stretch]) {
  real = history.filter(stretch => stretch.length > 0s)
  outages = real
    .split_where(stretch => stretch.state is :delivered | :cut_off)
    .filter(parts => not parts.is_empty())
    .map(parts => (parts[0].from, total(parts)))
  longest = outages.map(((_, length)) => length).max() else 0s

  expect figures.outages == outages.size and figures.longest == longest
  if outages.first_where(((_, length)) => length == longest) is some((began, _)) {
    expect figures.began == began
  }

  expect figures.delivered == total(real.filter(stretch => stretch.state == :delivered))
  expect figures.cut_off == total(real.filter(stretch => stretch.state == :cut_off))
  expect figures.unrouted == total(real.filter(stretch => stretch.state == :unrouted))
  expect figures.black_holed == total(real.filter(stretch => stretch.state == :black_holed))
}

pub fn total(stretches: [Stretch]) -> Duration {
  stretches.sum(stretch => stretch.length.micros()) * 1us
}

// With so few lengths, there are many ties, and many states that last no time.
type Micros = Int where 0 <= it <= 3
type Steps = List<(State, Micros)> where it.size <= 40

test "a tally agrees with a list of all that happened" (start: Micros, steps: Steps) {
  var tally = Tally.new(), now = start * 1us
  var history: List<Stretch> = [Stretch { state: :cut_off, from: 0s, length: now }]
  for (state, micros) in steps {
    tally.enter(state, now)
    history.push(Stretch { state, from: now, length: micros * 1us })
    now += micros * 1us
    expect_figures(tally.as_of(now), history)
  }
}

test "a state that lasts no time neither makes an outage nor breaks one" {
  var tally = Tally.new()
  tally.enter(:unrouted, 1s)
  tally.enter(:delivered, 1s)
  expect tally.as_of(2s).outages == 0

  tally.enter(:black_holed, 2s)
  tally.enter(each(State.delivered, :cut_off), 3s)
  tally.enter(:unrouted, 3s)
  figures = tally.as_of(5s)
  expect (figures.outages, figures.longest, figures.began) == (1, 3s, 2s)
  expect (figures.delivered, figures.black_holed, figures.unrouted) == (1s, 1s, 2s)
}

test "one microsecond breaks an outage, and of two that are as long, the first is kept" {
  var tally = Tally.new()
  tally.enter(:unrouted, 1s)
  tally.enter(each(State.delivered, :cut_off), 2s)
  tally.enter(:unrouted, 2s + 1us)
  expect tally.as_of(3s + 1us).outages == 2 and tally.as_of(3s + 1us).began == 1s
  expect tally.as_of(3s + 2us).began == 2s + 1us
}
