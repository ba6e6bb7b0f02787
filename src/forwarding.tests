import ./faults { Percent }
import ./fixtures { line_of_three }

test "a journey says where a packet stops, and why" {
  var simulator = line_of_three()
  expect journey(simulator, 0, 2) == Journey { hops: [0], end: :no_route }
  simulator.run_for(1s)
  expect journey(simulator, 0, 2) == Journey { hops: [0, 1, 2], end: :delivered }
  simulator.crash(2)
  expect journey(simulator, 0, 2) == Journey { hops: [0, 1, 2], end: :router_down }
  simulator.set_link(1, 2, is_up: false)
  expect journey(simulator, 0, 2) == Journey { hops: [0, 1], end: :link_down(2) }
}

type Stop = Int where 0 <= it <= 2
type Share = nothing | nearly_all | all

type Trouble =
  | lose_everywhere(Share)
  | lose(Share, is_first_link: Bool, is_upward: Bool)
  | set_link(is_first_link: Bool, is_up: Bool)
  | crash(Stop)

table percent(share: Share) -> Percent {
  :nothing    => 0
  :nearly_all => 99
  :all        => 100
}

test "a journey goes just as far as a packet could get" (troubles: List<Trouble>) {
  var simulator = line_of_three(), dead = Set<(Int, Int)>(), failed = Set<Int>(), down = Set<Int>()
  simulator.run_for(1s)  // No more time passes, so the next hops stay along the line.
  for trouble in troubles {
    match trouble {
      :lose_everywhere(share) => {
        simulator.set_fault_everywhere(:lose(percent(share)))
        dead = if share == :all { Set.of([(0, 1), (1, 0), (1, 2), (2, 1)]) } else { Set() }
      }
      :lose(share, is_first_link, is_upward) => {
        low = if is_first_link { 0 } else { 1 }
        (from, to) = if is_upward { (low, low + 1) } else { (low + 1, low) }
        simulator.set_fault(:lose(percent(share)), from, to)
        if share == :all { dead.add((from, to)) } else { _ = dead.swap_remove((from, to)) }
      }
      :set_link(is_first_link, is_up) => {
        low = if is_first_link { 0 } else { 1 }
        simulator.set_link(low, low + 1, is_up)
        if is_up { _ = failed.swap_remove(low) } else { failed.add(low) }
      }
      :crash(id) => {
        simulator.crash(id)
        down.add(id)
      }
    }

    for from in 0..3 {
      for to in 0..3 {
        var at = from
        while at != to and not down.has(at) {
          next = at + (to - at).sign()
          if failed.has(min(at, next)) or dead.has((at, next)) { break }
          at = next
        }

        taken = journey(simulator, from, to)
        expect taken.hops.last() == at
        expect (taken.end is :delivered) == (at == to and not down.has(at))
      }
    }
  }
}
