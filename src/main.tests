// The tests in end_to_end/ run the real main on a simulated machine, with a file for each subject.
// Here is what they share, and the tests of how a run ends when a rule is broken.
import system { FakeLog }
import server/scenarios { CommandResult, run_command }
import ./fixtures { line_of_three }
import ./simulator { fail_one_way, plant_route }

pub fn with_tool(scene: fn()) { scenarios.run(main, autostart: false, scene) }

// Runs a scenario from standard input. It has to print just this, and nothing on standard error.
pub fn expect_output(input: Str, expected: Str, exit_code: u8 = 0, args: Str = "") {
  with_tool(() => {
    expect run_command(args, input: input) == CommandResult { exit_code, stdout: expected }
  })
}

pub const abc_links = "link A B\nlink B C\nlink A C 5\n"

pub fn ring_of_twenty() -> Text {
  List.filled_by(20, id => "link {id} {(id + 1) % 20}\n").join("")
}

// No scenario can break a rule, so these tests tamper with the simulator and then call `play`.
test "a loop ends the run with exit code 1, whichever command is running" with Log = FakeLog {} {
  command = each(Command.run(1m), :settle, :chaos(1ms))
  var simulator = line_of_three()
  simulator.run_for(229ms)
  simulator.crash(1)  // So that no event at B replaces the planted route before its update arrives.
  plant_route(edit simulator, 1, 0, next_hop: 2)

  expect play(edit simulator, [command, :routes(none)], 1) == 1
  expect Log.lines == ["mesh: at 0.230s, packets for r0 go in a loop: r2 -> r1 -> r2"]
  expect Console.print never called
}

test "a network that doesn't recover ends the run with exit code 1" with Log = FakeLog {} {
  var simulator = line_of_three()
  fail_one_way(edit simulator, from: 1, to: 0)

  expect play(edit simulator, [:settle, :routes(none)], 1) == 1
  expect Log.lines == ["mesh: at 22.120s, r0 can't reach r1, though they're connected"]
  expect Console.print never called
}

test "a broken rule gives exit code 1 even after a miss" with Log = FakeLog {} {
  var simulator = line_of_three()
  simulator.start_watching()
  simulator.run_for(229ms)
  if each(true, false) {
    simulator.crash(1)
    plant_route(edit simulator, 1, 0, next_hop: 2)
  } else {
    fail_one_way(edit simulator, from: 1, to: 0)
  }

  expect play(edit simulator, [:expect_recovery(none, 0s), :settle], 1) == 1
  expect Console.print.calls.size == 1
}
