// What can go wrong with the messages that cross a link in one direction.
import random { Rng }

// How long a healthy link takes to carry a message.
const latency = 10ms

pub type Percent = Int where 0 <= it <= 100

pub data Delay { shortest: Duration, longest: Duration } where 0s <= shortest <= longest

pub type Fault = lose(Percent) | delay(Delay) | repeat(Percent)

pub data Faults {
  lost: Percent = 0,
  delay: Delay = Delay { shortest: 0s, longest: 0s },
  repeated: Percent = 0,
}

// Replaces the earlier fault of the same kind.
pub fn Faults.set(edit self, fault: Fault) {
  match fault {
    :lose(percent) => @lost = percent
    :delay(delay) => @delay = delay
    :repeat(percent) => @repeated = percent
  }
}

// What becomes of a message, with the time that each copy takes to arrive.
pub type Fate = lost | once(Duration) | twice(Duration, Duration)

pub fn Faults.fate(self, edit rng: Rng) -> Fate {
  if rng.below(100) < @lost { return :lost }
  first = @travel_time(edit rng)
  if rng.below(100) < @repeated { :twice(first, @travel_time(edit rng)) } else { :once(first) }
}

fn Faults.travel_time(self, edit rng: Rng) -> Duration {
  spread = (@delay.longest - @delay.shortest).micros()
  latency + @delay.shortest + rng.below(spread + 1) * 1us
}
