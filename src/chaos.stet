// Random failures and repairs, for finding the cases that nobody thought to write down.
import random { Rng }
import ./routes { RouterId }
import ./simulator { Simulator }

// Pauses range from nothing to this, so some failures overlap and some are noticed first.
const longest_pause = 4s

// Something that's picked is always repaired, but only sometimes broken. That keeps about a fifth
// of the network down, so there are still routes to get wrong.
const breaking_chance = 0.25

pub data Damage { link_failures: Int = 0, crashes: Int = 0 }

// One lasts for a whole scenario, so that each run carries on where the last one stopped.
pub type Chaos { rng: Rng, pause_left: Duration = 0s }

pub fn Chaos.new(take rng: Rng) -> Chaos { Chaos { rng } }

// Runs for this long, and leaves down whatever is down at the end.
pub fn Chaos.run(edit self, edit simulator: Simulator, duration: Duration) -> Damage {
  links = simulator.topology.linked_pairs()
  end = simulator.now + duration
  var damage = Damage {}
  while simulator.now < end {
    if @pause_left == 0s {
      @strike(edit simulator, links, edit damage)
      @pause_left = @rng.below(longest_pause.ms()) * 1ms
    }

    pause = min(@pause_left, end - simulator.now)
    @pause_left -= pause
    simulator.run_for(pause)
  }

  damage
}

// Picks a link or a router, and repairs it or perhaps breaks it.
fn Chaos.strike(
  edit self,
  edit simulator: Simulator,
  links: [(RouterId, RouterId)],
  edit damage: Damage,
) {
  pick = @rng.below(links.size + simulator.size())
  is_breaking = @rng.chance(breaking_chance)
  if links.get(pick) is some((a, b)) {
    if not simulator.is_link_up(a, b) {
      simulator.set_link(a, b, is_up: true)
    } else if is_breaking {
      simulator.set_link(a, b, is_up: false)
      damage.link_failures += 1
    }
  } else {
    id = RouterId(pick - links.size)
    if not simulator.is_running(id) {
      simulator.restart(id)
    } else if is_breaking {
      simulator.crash(id)
      damage.crashes += 1
    }
  }
}

// Restores every failed link, and restarts every router that's down.
pub fn heal(edit simulator: Simulator) {
  for (a, b) in simulator.topology.linked_pairs() { simulator.set_link(a, b, is_up: true) }
  for id in 0..simulator.size() {
    if not simulator.is_running(id) { simulator.restart(id) }
  }
}
