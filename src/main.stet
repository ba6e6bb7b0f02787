// mesh [--seed N] [FILE]
//
// Runs a scenario. It exits with 1 if the routers break a rule, with 2 for bad input, and with 3 if
// an outage was longer than the scenario expects.
import cli
import io
import random
import system
import ./chaos { Chaos, heal }
import ./forwarding
import ./monitor { Loop }
import ./observer { Happening, Observer }
import ./outages
import ./report
import ./scenario { Command }
import ./settling { Unsettled }
import ./simulator { Simulator }
import ./watch { Watch }

// Simulates a mesh network as a scenario says, and checks after every event that no route loops.
data Options {
  file: cli.File?,  // the scenario, which is otherwise read from standard input
  seed: Int = 1,    // the seed for random faults
}

Options is cli.Cli { file as "FILE" }

// Returns false if the command is an expectation, and it's missed.
fn perform(edit simulator: Simulator, command: Command, edit chaos: Chaos) -> Bool {
  claim fails == (Simulator.check failed _ or settling.settle failed _)
  claim if succeeds { result == not (outages.miss returned some(_)) }
  claim if command is :watch | :outages(_, _) | :expect_recovery(_, _) {
    simulator.is_same_but_for_watch(old simulator) and identical(chaos, old chaos)
  }

  match command {
    :set_link(a, b, is_up) => simulator.set_link(a, b, is_up)
    :crash(id) => simulator.crash(id)
    :restart(id) => simulator.restart(id)
    :set_fault(fault, none) => simulator.set_fault_everywhere(fault)
    :set_fault(fault, some((from, to))) => simulator.set_fault(fault, from, to)
    :trace(detail) => simulator.detail = detail
    :run(duration) => simulator.run_for(duration)
    :chaos(duration) => {
      damage = chaos.run(edit simulator, duration)
      say(simulator.now, report.damage(damage, simulator))
    }
    :heal => heal(edit simulator)
    :settle => {
      settled = settling.settle(edit simulator)
      say(simulator.now, report.settled(settled))
    }
    :routes(only) => {
      routers = if only is some(id) { [id] } else { simulator.topology.routers() }
      say(simulator.now, "routes\n{report.route_table(simulator, routers)}")
    }
    :path(from, to) => {
      journey = forwarding.journey(simulator, from, to)
      say(simulator.now, report.journey(journey, simulator.topology.names))
    }
    :watch => simulator.start_watching()
    :outages(only, has_all_rows) => {
      summary = outages.summary(watch_of(simulator), only, has_all_rows, simulator.now)
      say(simulator.now, report.outages(summary, simulator.topology.names))
    }
    :expect_recovery(only, limit) => {
      miss = outages.miss(watch_of(simulator), only, limit, simulator.now)
      say(simulator.now, report.recovery(only, limit, miss, simulator.topology.names))
      return miss is none
    }
  }

  true
}

fn watch_of(simulator: Simulator) -> read Watch {
  simulator.watch else panic("a scenario that asks before it watches is refused")
}

type TracePrinter { names: List<Text> }

TracePrinter is Observer {
  fn note(self, at: Duration, happening: Happening) { say(at, report.happening(happening, @names)) }
}

fn say(now: Duration, message: Str) { Console.print("[{report.seconds(now)}] {message}") }

fn complain(exit_code: u8, message: Str) -> u8 {
  io.report(exit_code, "mesh: {system.unquoted_line(message)}")
}

// Returns the exit code. Its ports only take output, so nothing outside can affect the run.
fn play(edit simulator: Simulator, commands: [Command], seed: Int) -> u8
    uses Console, Log, Observer {
  // Nothing on the way here swallows a loop, and no event follows one.
  claim before Simulator.check(_, _) { Simulator.check never failed }
  claim result
    == if Simulator.check failed _ or settling.settle failed _ {
      1
    } else if outages.miss returned some(_) {
      3
    } else {
      0
    }

  // Chaos has its own stream, so it breaks the same things whatever the message faults are.
  var chaos = Chaos.new(random.stream(seed, 1)), has_missed = false
  for command in commands {
    is_met = perform(edit simulator, command, edit chaos) catch violation {
      message = match violation {
        Loop(found) => report.forwarding_loop(found, simulator.topology.names)
        Unsettled(problem) => report.unsettled(problem, simulator.topology.names)
      }

      return complain(1, "at {report.seconds(simulator.now)}, {message}")
    }

    if not is_met { has_missed = true }
  }

  say(simulator.now, "no loops in {simulator.events_checked.with_noun("event", "events")}")
  if has_missed { 3 } else { 0 }
}

fn main() -> u8 {
  claim every play(_, _, _) returned exit_code { result == exit_code }

  // The seed is the only source of chance, and time is simulated.
  claim never uses Clock
  claim never uses Random

  options = cli.read<Options>("mesh") catch e { return cli.report(e) }
  input = io.reader_or_stdin(options.file?.path()).read_all() catch e { return complain(2, "{e}") }
  text = input.utf8() else return complain(2, "the scenario isn't UTF-8 text")
  plan = scenario.parse(text) catch bad { return complain(2, "line {bad.number}: {bad.message}") }
  if plan.topology.names.is_empty() { return complain(2, "the scenario is empty") }

  var simulator = Simulator.new(plan.topology, options.seed)
  with Observer = TracePrinter { names: simulator.topology.names } {
    play(edit simulator, plan.commands, options.seed)
  }
}
