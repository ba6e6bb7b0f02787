import random

fn fates(faults: Faults) -> List<Fate> {
  var rng = random.new(1)
  List.filled_by(1000, _ => faults.fate(edit rng))
}

test "0% is never, and 100% is always" {
  expect fates(Faults {}).all(fate => fate == :once(10ms))
  expect fates(Faults { lost: 100, repeated: 100 }).all(fate => fate == :lost)
  expect fates(Faults { repeated: 100 }).all(fate => fate == :twice(10ms, 10ms))
}

test "about the given share of messages is lost, and of the rest, repeated" {
  drawn = fates(Faults { lost: 30, repeated: 50 })
  expect 250 < drawn.count(fate => fate is :lost) < 350
  expect 300 < drawn.count(fate => fate is :twice(_, _)) < 400
}

test "each copy has its own delay, within the range" {
  drawn = fates(Faults { delay: Delay { shortest: 1s, longest: 3s }, repeated: 100 })
  expect drawn.all(fate => fate is :twice(a, b) and 1.01s <= min(a, b) and max(a, b) <= 3.01s)
  expect drawn.any(fate => fate is :twice(a, b) and b < a - 1s)
}

test "delays cover the whole range" {
  drawn = fates(Faults { delay: Delay { shortest: 1s, longest: 3s } })
  expect drawn.any(fate => fate is :once(after) and after < 1.05s)
  expect drawn.any(fate => fate is :once(after) and after > 2.97s)
}

test "a fault replaces the earlier one of its kind, and leaves the others" (
  before: Faults,
  percent: Percent,
  delay: Delay,
) {
  (fault, expected) = each(
    (Fault.lose(percent), Faults { ..before, lost: percent }),
    (Fault.repeat(percent), Faults { ..before, repeated: percent }),
    (Fault.delay(delay), Faults { ..before, delay }),
  )

  var faults = before
  faults.set(fault)
  expect faults == expected
}
