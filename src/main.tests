// These tests run the real main on a simulated machine.
import system { FakeLog }
import time
import server/scenarios { CommandResult, run_command, write_file }
import ./simulator { fail_one_way, plant_route }

fn with_tool(scene: fn()) { scenarios.run(main, autostart: false, scene) }

// Runs a scenario from standard input. It has to print just this, and nothing on standard error.
fn expect_output(input: Str, expected: Str, exit_code: u8 = 0, args: Str = "") {
  with_tool(() => {
    expect run_command(args, input: input) == CommandResult { exit_code, stdout: expected }
  })
}

fn expect_refusal(input: Str, message: Str) {
  with_tool(() => expect run_command("", input: input) == refusal(message))
}

fn refusal(message: Str) -> CommandResult {
  CommandResult { exit_code: 2, stderr: "mesh: {message}\n" }
}

const triangle = "link A B\nlink B C\nlink A C 5\n"

test "a failed link is routed around" with scenarios {
  commands = "settle\npath C A\nfail A B\npath C A\nsettle\npath B A\nroutes\n"
  expected = """
    [22.230s] settled in 0.230s: 3 pairs connected and reachable, 0 cut off
    [22.230s] C -> B -> A: delivered
    [22.230s] C -> B: lost, the link from B to A is down
    [58.570s] settled in 14.340s: 3 pairs connected and reachable, 0 cut off
    [58.570s] B -> C -> A: delivered
    [58.570s] routes
    router  to  via  cost  seqno
    A       B   C       6      1
    A       C   C       5      0
    B       A   C       6      1
    B       C   C       1      0
    C       A   A       5      1
    C       B   B       1      1
    [58.570s] no loops in 157 events

    """

  expect_output(triangle + commands, expected)
}

test "a crashed router is cut off, and comes back with no routes" with scenarios {
  commands = "run 1s\ncrash A\npath C A\nsettle\npath C A\nroutes A\nrestart A\nroutes A\n"
  expected = """
    [1.000s] C -> B -> A: lost, A is down
    [38.330s] settled in 15.330s: 1 pair connected and reachable, 0 cut off
    [38.330s] C: lost, C has no route
    [38.330s] routes
    router  to      via  cost  seqno
    A       (down)
    [38.330s] routes
    router  to           via  cost  seqno
    A       (no routes)
    [38.330s] no loops in 72 events

    """

  with_tool(() => {
    write_file("crash.mesh", triangle + commands)
    expect run_command("crash.mesh") == CommandResult { stdout: expected }
  })
}

test "a router beside a one-way link takes a dearer path that works both ways" with scenarios {
  links = "link A D\nlink A B\nlink B D\nlink A C 5\nlink C D 5\n"
  commands = "settle\nlose 100% A B\nfail A D\nrun 10m\npath A D\npath D A\nroutes A\n"
  expected = """
    [22.230s] settled in 0.230s: 6 pairs connected and reachable, 0 cut off
    [622.230s] A -> C -> D: delivered
    [622.230s] D -> C -> A: delivered
    [622.230s] routes
    router  to  via  cost  seqno
    A       D   C      10      1
    A       B   C      11      1
    A       C   C       5      0
    [622.230s] no loops in 1,804 events

    """

  expect_output(links + commands, expected)
}

test "neither end uses a link that has only ever worked one way" with scenarios {
  input = """
    link A B
    trace routes
    lose 100% A B
    run 1m
    path A B
    path B A
    settle
    """

  expected = """
    [60.000s] A: lost, A has no route
    [60.000s] B: lost, B has no route
    [60.120s] B reaches A via A (cost 1, seqno 0)
    [60.230s] A reaches B via B (cost 1, seqno 0)
    [82.230s] settled in 0.230s: 1 pair connected and reachable, 0 cut off
    [82.230s] no loops in 74 events

    """

  expect_output(input, expected)
}

test "a restarted router hears nobody, so its neighbors stop routing through it" with scenarios {
  commands = """
    settle
    lose 100% A B
    trace routes
    restart B
    run 1s
    trace off
    run 30s
    path A B
    path B A
    """

  expected = """
    [22.230s] settled in 0.230s: 3 pairs connected and reachable, 0 cut off
    [22.230s] B crashes
    [22.230s] B has no route to A
    [22.230s] B has no route to C
    [22.230s] B restarts
    [22.240s] A has no route to B
    [22.240s] A reaches C via C (cost 5, seqno 0)
    [22.240s] C reaches A via A (cost 5, seqno 0)
    [22.240s] C has no route to B
    [22.350s] B reaches C via C (cost 1, seqno 0)
    [22.460s] C reaches B via B (cost 1, seqno 0)
    [22.580s] C reaches A via A (cost 5, seqno 1)
    [22.690s] B reaches A via C (cost 6, seqno 1)
    [53.230s] A -> C -> B: delivered
    [53.230s] B -> C -> A: delivered
    [53.230s] no loops in 169 events

    """

  expect_output(triangle + commands, expected)
}

test "a restored link is used again" with scenarios {
  commands = """
    settle
    fail A B
    path C A
    settle
    path B A
    restore A B
    settle
    path B A
    """

  expected = """
    [22.230s] settled in 0.230s: 3 pairs connected and reachable, 0 cut off
    [22.230s] C -> B: lost, the link from B to A is down
    [58.570s] settled in 14.340s: 3 pairs connected and reachable, 0 cut off
    [58.570s] B -> C -> A: delivered
    [82.780s] settled in 2.210s: 3 pairs connected and reachable, 0 cut off
    [82.780s] B -> A: delivered
    [82.780s] no loops in 220 events

    """

  expect_output(triangle + commands, expected)
}

test "a path stops at a direction that loses everything, until routes avoid it" with scenarios {
  commands = """
    settle
    lose 100% A B
    path A B
    path B A
    run 30s
    path A B
    path B A
    lose 0% A B
    run 10s
    path A B
    path B A
    """

  expected = """
    [22.230s] settled in 0.230s: 3 pairs connected and reachable, 0 cut off
    [22.230s] A: lost, the link from A to B loses everything
    [22.230s] B -> A: delivered
    [52.230s] A -> C -> B: delivered
    [52.230s] B -> C -> A: delivered
    [62.230s] A -> B: delivered
    [62.230s] B -> A: delivered
    [62.230s] no loops in 188 events

    """

  expect_output(triangle + commands, expected)
}

test "a path reports a failed link, then total loss, then a crashed router" with scenarios {
  input = """
    link A B
    link B C
    settle
    lose 99% B C
    path A C
    lose 100% B C
    path A C
    path C A
    crash C
    path A C
    fail B C
    path A C
    lose 100%
    path A C
    """

  expected = """
    [22.230s] settled in 0.230s: 3 pairs connected and reachable, 0 cut off
    [22.230s] A -> B -> C: delivered
    [22.230s] A -> B: lost, the link from B to C loses everything
    [22.230s] C -> B -> A: delivered
    [22.230s] A -> B: lost, the link from B to C loses everything
    [22.230s] A -> B: lost, the link from B to C is down
    [22.230s] A: lost, the link from A to B loses everything
    [22.230s] no loops in 61 events

    """

  expect_output(input, expected)
}

test "the seed decides the run" with scenarios {
  input = triangle + "lose 50%\nrepeat 50% A B\ndelay 0s..5s\nrun 2m\nroutes\nsettle\n"
  with_tool(() => {
    first = run_command("--seed 7", input: input)
    expect first.exit_code == 0 and first == run_command("--seed 7", input: input)
    expect first != run_command("--seed 8", input: input)
  })
}

// Someone may have kept a scenario and a seed that show a problem, so a change here needs a reason.
// Messages overtake each other in this run, so it depends on how routers treat late updates.
test "seed 7 gives the recorded run under chaos and every message fault" with scenarios {
  commands = "lose 30%\nrepeat 30%\ndelay 0s..5s\nchaos 5m\nheal\nsettle"
  expected = """
    [300.000s] chaos ends after 12 link failures and 13 crashes; still down: B
    [326.051s] settled in 0.230s: 3 pairs connected and reachable, 0 cut off
    [326.051s] no loops in 630 events

    """

  expect_output(triangle + commands, expected, args: "--seed 7")
}

// The lines of a trace that say what chaos broke or repaired, and when.
fn upheavals(seed: Int, faults: Str, commands: Str = "chaos 2m") -> List<Text> {
  run = run_command("--seed={seed}", input: "{triangle}{faults}trace routes\n{commands}")
  expect run.exit_code == 0
  endings = [" fails", " is restored", " crashes", " restarts"]
  run.stdout.lines()
    .filter(line => endings.any(ending => line.ends_with(ending)))
    .map(line => "{line}")
}

test "the seed decides what chaos breaks, and message faults don't" with scenarios {
  with_tool(() => {
    seeds = [-1, 0, 1, 2, 3, 1 << 32]
    runs = seeds.map(seed => upheavals(seed, ""))
    expect Set.of(runs).size == seeds.size
    expect runs == seeds.map(seed => upheavals(seed, "lose 30%\nrepeat 30%\ndelay 0s..5s\n"))
  })
}

test "every seed has its own message faults, and the default is 1" with scenarios {
  input = triangle + "delay 0s..5s\ntrace routes\nrun 10s\n"
  with_tool(() => {
    seeds = [-1, 0, 1, 2, 3, 1 << 32, 1 << 33]
    runs = seeds.map(seed => run_command("--seed={seed}", input: input).stdout)
    expect Set.of(runs).size == seeds.size
    expect run_command("", input: input).stdout == runs[2]
  })
}

test "bad input is refused before anything runs" with scenarios {
  with_tool(() => {
    expect run_command("", input: triangle + "settle\ncrash D")
      == refusal("line 5: there's no router called D")
    expect run_command("", input: "# Nothing.") == refusal("the scenario is empty")
    expect run_command("missing") == refusal("\"missing\": no such file or folder")
    write_file("binary", [u8(0xff)])
    expect run_command("binary") == refusal("the scenario isn't UTF-8 text")
  })
}

test "a pasted no-break space doesn't make a phantom router" with scenarios {
  expect_refusal(
    "link B C\nlink A B\u{a0}5\nsettle\n",
    "line 2: U+00A0 is a space or an invisible character, which no word can have",
  )
}

test "a pasted soft hyphen doesn't make a second router" with scenarios {
  expect_refusal(
    "link A B\nlink B\u{ad} C\nsettle\npath A C\n",
    "line 2: U+00AD is a space or an invisible character, which no word can have",
  )
}

test "names needn't be ASCII, and a comment can have any space" with scenarios {
  input = "\u{feff}# a\u{a0}comment\nlink Zürich 東京\nsettle\npath Zürich 東京\n"
  expected = """
    [22.120s] settled in 0.120s: 1 pair connected and reachable, 0 cut off
    [22.120s] Zürich -> 東京: delivered
    [22.120s] no loops in 32 events

    """

  expect_output(input, expected)
}

test "a network recovers at the latest time that a scenario can reach" with scenarios {
  asleep = "link A B\ncrash A\ncrash B\n"
  with_tool(() => {
    latest = run_command("", input: asleep + "run 300000000h\nheal\nsettle")
    expect latest.exit_code == 0 and latest.stdout.contains("1 pair connected and reachable")

    // The clock used to stop here, and the routers were blamed for not recovering.
    expect run_command("", input: asleep + "run 320255973h\nrun 1h\nheal\nsettle")
      == refusal("line 4: the times add up to more than 300000000h")
  })
}

// No scenario can break a rule, so these tests tamper with the simulator and then call `play`.
fn line_of_three() -> Simulator {
  Simulator.new(scenario.parse("link A B\nlink B C").topology, 1)
}

test "a loop ends the run with exit code 1, whichever command is running" with Log = FakeLog {} {
  command = each(Command.run(1m), :settle, :chaos(1ms))
  var simulator = line_of_three()
  simulator.run_for(229ms)
  simulator.crash(1)  // So that no event at B replaces the planted route before its update arrives.
  plant_route(edit simulator, 1, 0, next_hop: 2)

  expect play(edit simulator, [command, :routes(none)], 1) == 1
  expect Log.lines == ["mesh: at 0.230s, packets for A go in a loop: C -> B -> C"]
  expect Console.print never called
}

test "a network that doesn't recover ends the run with exit code 1" with Log = FakeLog {} {
  var simulator = line_of_three()
  fail_one_way(edit simulator, from: 1, to: 0)

  expect play(edit simulator, [:settle, :routes(none)], 1) == 1
  expect Log.lines == ["mesh: at 22.120s, A can't reach B, though they're connected"]
  expect Console.print never called
}

test "a trace shows failures, routes and messages, as it's asked to" with scenarios {
  input = """
    link A B
    link B C
    run 1s
    fail A B
    trace routes
    restart B
    run 3s
    trace messages
    run 330ms
    trace routes
    restore A B
    trace off
    run 1m
    """

  expected = """
    [1.000s] B crashes
    [1.000s] B has no route to A
    [1.000s] B has no route to C
    [1.000s] B restarts
    [1.010s] C has no route to A
    [1.010s] C has no route to B
    [1.120s] B reaches C via C (cost 1, seqno 0)
    [1.230s] C reaches B via B (cost 1, seqno 0)
    [4.330s] lost: A tells B it reaches A (cost 0, seqno 0), B (cost 1, seqno 0), C (cost 2, seqno 0)
    [4.330s] link A B is restored
    [64.330s] no loops in 148 events

    """

  expect_output(input, expected)
}

test "a command that changes nothing is neither traced nor counted" with scenarios {
  input = "link A B\ntrace routes\nrestore A B\nfail A B\nfail B A\ncrash A\ncrash A"
  expected = """
    [0.000s] link A B fails
    [0.000s] A crashes
    [0.000s] no loops in 1 event

    """

  expect_output(input, expected)
}

test "a delay and a repeat apply only in the direction that's named" with scenarios {
  input = "link A B\ndelay 50ms A B\nrepeat 100% A B\ntrace messages\nrun 170ms\nfail A B"
  expected = """
    [0.010s] delivered, sent at 0.000s: B tells A it doesn't hear A
    [0.060s] delivered, sent at 0.000s: A tells B it doesn't hear B
    [0.060s] delivered, sent at 0.000s: A tells B it doesn't hear B
    [0.170s] delivered, sent at 0.110s: A tells B it reaches A (cost 0, seqno 0)
    [0.170s] B reaches A via A (cost 1, seqno 0)
    [0.170s] delivered, sent at 0.110s: A tells B it reaches A (cost 0, seqno 0)
    [0.170s] delivered, sent at 0.160s: B tells A it reaches B (cost 0, seqno 0)
    [0.170s] A reaches B via B (cost 1, seqno 0)
    [0.170s] link A B fails
    [0.170s] no loops in 10 events

    """

  expect_output(input, expected)
}

test "a request isn't repeated early because another neighbor was asked in between" with scenarios {
  // D passes C's request on to E, asks B on its own account, and is then asked by B.
  links = "link B D\nlink C D\nlink A E\nlink C E\nlink D E 5\n"
  with_tool(() => {
    trace = run_command("", input: links + "settle\nfail C E\ntrace messages\nrun 15s").stdout
    expect trace.count("D asks B for seqno 1 of A") == 1
    expect trace.count("D asks E for seqno 1 of A") == 1
  })
}

test "settling switches off every message fault" with scenarios {
  fault = each("lose 100%", "repeat 100%", "delay 1s", "repeat 100% C A")
  rest = "\ntrace messages\nsettle\nrun 10s"
  with_tool(() => {
    expect run_command("", input: triangle + fault + rest)
      == run_command("", input: triangle + rest)
  })
}

test "chaos says what it broke, and healing repairs it" with scenarios {
  with_tool(() => {
    output = run_command("", input: triangle + "chaos 5m\nheal\nsettle").stdout
    expect output.starts_with("[300.000s] chaos ends after ")
    expect output.contains("3 pairs connected and reachable, 0 cut off")
  })
}

const stale_example: [u8] = embed "../examples/stale.mesh"
const chaos_example: [u8] = embed "../examples/chaos.mesh"

test "the examples do what they say" with scenarios {
  with_tool(() => {
    write_file("stale.mesh", stale_example)
    stale = run_command("stale.mesh")
    expect stale.exit_code == 0
    expect stale.stdout.contains("[31.230s] B: lost, B has no route\n[31.230s] C -> B: lost")
    expect stale.stdout.contains("B -> C -> A: delivered")

    write_file("chaos.mesh", chaos_example)
    expect run_command("chaos.mesh").stdout.contains("15 pairs connected and reachable, 0 cut off")
  })
}

test "an outage is neither made nor broken by a state that lasts no time" with scenarios {
  commands = """
    settle
    watch
    fail A B
    outages
    restore A B
    run 1s
    fail A B
    run 2s
    outages A B
    restore A B
    fail A B
    run 1s
    restore A B
    run 1s
    fail A B
    run 3s
    outages A B
    outages B C
    watch
    run 500ms
    outages A B
    """

  expected = """
    [22.230s] settled in 0.230s: 3 pairs connected and reachable, 0 cut off
    [22.230s] outages since 22.230s: 0 of 6 flows, 100.00% available
    [25.230s] outages since 22.230s: 1 of 1 flow, 33.33% available
    from  to  outages  longest    began  black-holed  unrouted
    A     B         1   2.000s  23.230s       2.000s    0.000s
    [30.230s] outages since 22.230s: 1 of 1 flow, 25.00% available
    from  to  outages  longest    began  black-holed  unrouted
    A     B         2   3.000s  23.230s       6.000s    0.000s
    [30.230s] outages since 22.230s: 0 of 1 flow, 100.00% available
    [30.730s] outages since 30.230s: 1 of 1 flow, 0.00% available
    from  to  outages  longest    began  black-holed  unrouted
    A     B         1   0.500s  30.230s       0.500s    0.000s
    [30.730s] no loops in 92 events

    """

  expect_output(triangle + commands, expected)
}

test "a one-way link joins nobody, until settling mends it" with scenarios {
  commands = """
    settle
    watch
    lose 100% A B
    run 30s
    outages
    watch
    fail A C
    run 30s
    outages
    settle
    outages C A
    """

  expected = """
    [22.230s] settled in 0.230s: 3 pairs connected and reachable, 0 cut off
    [52.230s] outages since 22.230s: 4 of 6 flows, 84.12% available
    from  to  outages  longest    began  black-holed  unrouted
    A     B         1  14.340s  22.230s      14.000s    0.340s
    A     C         1  14.000s  22.230s      14.000s    0.000s
    B     A         1   0.230s  36.220s       0.000s    0.230s
    C     A         1   0.010s  36.220s       0.000s    0.010s
    [82.230s] outages since 52.230s: 0 of 6 flows, 100.00% available; 4 flows cut off, for up to 30.000s
    [106.790s] settled in 2.560s: 3 pairs connected and reachable, 0 cut off
    [106.790s] outages since 52.230s: 1 of 1 flow, 89.57% available; 1 flow cut off, for up to 30.000s
    from  to  outages  longest    began  black-holed  unrouted
    C     A         1   2.560s  82.230s       0.000s    2.560s
    [106.790s] no loops in 253 events

    """

  expect_output(triangle + commands, expected)
}

test "outages are added and ranked exactly, and only cut when they're printed" with scenarios {
  commands = "settle\nwatch\nfail A B\nrun 900us\nrestore A B\nrun 1s\n"
    + "lose 100% B C\nrun 500us\nlose 0%\nrun 1us\nlose 100% C B\nrun 901us\noutages"
  expected = """
    [22.230s] settled in 0.230s: 3 pairs connected and reachable, 0 cut off
    [23.232s] outages since 22.230s: 6 of 6 flows, 99.89% available
    from  to  outages  longest    began  black-holed  unrouted
    C     A         2   0.000s  23.231s       0.001s    0.000s
    C     B         1   0.000s  23.231s       0.000s    0.000s
    A     B         1   0.000s  22.230s       0.000s    0.000s
    A     C         2   0.000s  22.230s       0.001s    0.000s
    B     A         1   0.000s  22.230s       0.000s    0.000s
    B     C         1   0.000s  23.230s       0.000s    0.000s

    """

  with_tool(() => expect run_command("", input: triangle + commands).stdout.starts_with(expected))
}

test "a flow from a router to itself is refused" with scenarios {
  expect_refusal(
    "link A B\nwatch\nsettle\noutages A A\n",
    "line 4: there's no flow from A to itself",
  )
}

test "a missed expectation is reported, and the run goes on to exit with 3" with scenarios {
  commands = """
    settle
    watch
    fail A B
    run 1m
    outages
    expect recovery 20s
    expect recovery 14340ms
    expect recovery 14100ms
    expect recovery 10s A C
    expect recovery 0s B C
    path A B
    """

  expected = """
    [22.230s] settled in 0.230s: 3 pairs connected and reachable, 0 cut off
    [82.230s] outages since 22.230s: 4 of 6 flows, 84.26% available
    from  to  outages  longest    began  black-holed  unrouted
    A     B         1  14.340s  22.230s      14.100s    0.240s
    B     A         1  14.220s  22.230s      13.990s    0.230s
    A     C         1  14.100s  22.230s      14.100s    0.000s
    C     A         1  14.000s  22.230s      13.990s    0.010s
    [82.230s] recovery within 20.000s: met
    [82.230s] recovery within 14.340s: met
    [82.230s] recovery within 14.100s: missed by 2 flows, worst A to B, out for 14.340s from 22.230s
    [82.230s] recovery within 10.000s for A to C: missed by 1 flow, worst A to C, out for 14.100s from 22.230s
    [82.230s] recovery within 0.000s for B to C: met
    [82.230s] A -> C -> B: delivered
    [82.230s] no loops in 199 events

    """

  expect_output(triangle + commands, expected, exit_code: 3)
}

test "flows that are cut off have no outage" with scenarios {
  input = """
    link A B
    link B C
    settle
    watch
    outages
    crash B
    run 1m
    outages
    expect recovery 0s
    restart B
    settle
    outages
    expect recovery 1s
    """

  expected = """
    [22.230s] settled in 0.230s: 3 pairs connected and reachable, 0 cut off
    [22.230s] outages since 22.230s: 0 of 6 flows, 100.00% available
    [82.230s] outages since 22.230s: 0 of 6 flows, 100.00% available; 6 flows cut off, for up to 60.000s
    [82.230s] recovery within 0.000s: met
    [104.460s] settled in 0.230s: 3 pairs connected and reachable, 0 cut off
    [104.460s] outages since 22.230s: 6 of 6 flows, 99.13% available; 6 flows cut off, for up to 60.000s
    from  to  outages  longest    began  black-holed  unrouted
    A     B         1   0.230s  82.230s       0.000s    0.230s
    A     C         1   0.230s  82.230s       0.000s    0.230s
    C     A         1   0.230s  82.230s       0.000s    0.230s
    C     B         1   0.230s  82.230s       0.000s    0.230s
    B     A         1   0.120s  82.230s       0.000s    0.120s
    B     C         1   0.120s  82.230s       0.000s    0.120s
    [104.460s] recovery within 1.000s: met
    [104.460s] no loops in 141 events

    """

  expect_output(input, expected)
}

test "ten rows are shown unless all are asked for, and a new watch forgets no miss" with scenarios {
  input = """
    link D C
    link C B
    link B A
    watch
    settle
    outages
    outages all
    expect recovery 200ms
    watch
    run 10s
    expect recovery 0s
    """

  expected = """
    [22.340s] settled in 0.340s: 6 pairs connected and reachable, 0 cut off
    [22.340s] outages since 0.000s: 12 of 12 flows, 99.13% available
    from  to  outages  longest   began  black-holed  unrouted
    D     A         1   0.340s  0.000s       0.000s    0.340s
    A     D         1   0.340s  0.000s       0.000s    0.340s
    D     B         1   0.230s  0.000s       0.000s    0.230s
    C     A         1   0.230s  0.000s       0.000s    0.230s
    B     D         1   0.230s  0.000s       0.000s    0.230s
    A     C         1   0.230s  0.000s       0.000s    0.230s
    D     C         1   0.120s  0.000s       0.000s    0.120s
    C     D         1   0.120s  0.000s       0.000s    0.120s
    C     B         1   0.120s  0.000s       0.000s    0.120s
    B     C         1   0.120s  0.000s       0.000s    0.120s
    [22.340s] outages since 0.000s: 12 of 12 flows, 99.13% available
    from  to  outages  longest   began  black-holed  unrouted
    D     A         1   0.340s  0.000s       0.000s    0.340s
    A     D         1   0.340s  0.000s       0.000s    0.340s
    D     B         1   0.230s  0.000s       0.000s    0.230s
    C     A         1   0.230s  0.000s       0.000s    0.230s
    B     D         1   0.230s  0.000s       0.000s    0.230s
    A     C         1   0.230s  0.000s       0.000s    0.230s
    D     C         1   0.120s  0.000s       0.000s    0.120s
    C     D         1   0.120s  0.000s       0.000s    0.120s
    C     B         1   0.120s  0.000s       0.000s    0.120s
    B     C         1   0.120s  0.000s       0.000s    0.120s
    B     A         1   0.120s  0.000s       0.000s    0.120s
    A     B         1   0.120s  0.000s       0.000s    0.120s
    [22.340s] recovery within 0.200s: missed by 6 flows, worst D to A, out for 0.340s from 0.000s
    [32.340s] recovery within 0.000s: met
    [32.340s] no loops in 120 events

    """

  expect_output(input, expected, exit_code: 3)
}

test "being cut off splits an outage" with scenarios {
  input = """
    link north east
    link east south
    link south west 2
    link west north 2
    settle
    watch
    crash east
    run 5s
    fail west north
    run 2s
    restore west north
    run 30s
    restart east
    settle
    restart east
    settle
    outages all
    expect recovery 15s north south
    """

  expected = """
    [22.230s] settled in 0.230s: 6 pairs connected and reachable, 0 cut off
    [81.570s] settled in 0.340s: 6 pairs connected and reachable, 0 cut off
    [103.920s] settled in 0.350s: 6 pairs connected and reachable, 0 cut off
    [103.920s] outages since 22.230s: 8 of 12 flows, 96.34% available; 10 flows cut off, for up to 37.000s
    from   to     outages  longest    began  black-holed  unrouted
    north  south        3   7.340s  29.230s      12.100s    0.470s
    south  north        3   7.340s  29.230s      12.100s    0.470s
    west   east         2   0.340s  59.230s       0.000s    0.670s
    north  east         2   0.230s  59.230s       0.000s    0.450s
    south  east         2   0.230s  59.230s       0.000s    0.450s
    east   north        2   0.120s  59.230s       0.000s    0.240s
    east   south        2   0.120s  59.230s       0.000s    0.240s
    east   west         2   0.120s  59.230s       0.000s    0.240s
    [103.920s] recovery within 15.000s for north to south: met
    [103.920s] no loops in 384 events

    """

  expect_output(input, expected)
}

test "an expectation needs an earlier watch" with scenarios {
  expect_refusal(
    "link A B\nsettle\nexpect recovery 20s\nwatch\n",
    "line 3: expect needs a watch on an earlier line",
  )
}

test "an outage that's still going on is compared to the microsecond" with scenarios {
  commands = "settle\nwatch\nfail A B\nrun 2us\nexpect recovery 2us\nexpect recovery 1us C A"
  expected = """
    [22.230s] recovery within 0.000s: met
    [22.230s] recovery within 0.000s for C to A: missed by 1 flow, worst C to A, out for 0.000s from 22.230s
    """

  with_tool(() => {
    run = run_command("", input: triangle + commands)
    expect run.exit_code == 3 and run.stdout.contains(expected)
  })
}

test "a broken rule gives exit code 1 even after a miss" with Log = FakeLog {} {
  var simulator = line_of_three()
  simulator.start_watching()
  simulator.run_for(229ms)
  if each(true, false) {
    simulator.crash(1)
    plant_route(edit simulator, 1, 0, next_hop: 2)
  } else {
    fail_one_way(edit simulator, from: 1, to: 0)
  }

  expect play(edit simulator, [:expect_recovery(none, 0s), :settle], 1) == 1
  expect Console.print.calls.size == 1
}

const troubles: List<Text> = [
  "fail A B", "restore A B", "crash C", "restart B", "lose 100% B C", "lose 30%", "repeat 30%",
  "delay 0s..2s", "run 150ms", "run 15s", "chaos 20s", "heal", "settle", "routes", "path A C",
]

const questions: List<Text> = [
  "watch",
  "outages",
  "outages all",
  "outages C A",
  "expect recovery 0s",
  "expect recovery 1s A B",
]

// All but the answers to those questions. Only a table of outages has times in its rows.
fn without_answers(output: Str) -> List<Text> {
  output.lines()
    .filter(
      line => not line.contains("] outages since ") and not line.contains("] recovery within ")
    )
    .filter(line => line.starts_with("[") or not (line.starts_with("from ") or line.ends_with("s")))
    .map(line => "{line}")
}

test "watching changes no route, message or count of events" (seed: u32) with scenarios {
  var rng = random.new(seed)
  var plain = triangle + "trace messages\n", watched = triangle + "trace messages\nwatch\n"
  for _ in 0..10 {
    trouble = troubles[rng.below(troubles.size)]
    plain.add("{trouble}\n")
    watched.add("{trouble}\n{questions[rng.below(questions.size)]}\n")
  }

  with_tool(() => {
    before = run_command("--seed={seed}", input: plain)
    after = run_command("--seed={seed}", input: watched)
    expect without_answers(after.stdout).join("\n") + "\n" == before.stdout
    expect before.exit_code == 0
    expect after.exit_code == if after.stdout.contains(": missed by ") { 3 } else { 0 }
  })
}

test "a link can cost nothing, and so can a route" with scenarios {
  input = "link A B 0\nsettle\nroutes A\npath B A\n"
  expected = """
    [22.120s] settled in 0.120s: 1 pair connected and reachable, 0 cut off
    [22.120s] routes
    router  to  via  cost  seqno
    A       B   B       0      0
    [22.120s] B -> A: delivered
    [22.120s] no loops in 32 events

    """

  expect_output(input, expected)
}

test "two cables and a radio hop beat two radio hops" with scenarios {
  input = """
    link A B 0
    link B C
    link C D 0
    link A E
    link E D
    settle
    routes A
    path A D
    path D A
    """

  expected = """
    [22.340s] settled in 0.340s: 10 pairs connected and reachable, 0 cut off
    [22.340s] routes
    router  to  via  cost  seqno
    A       B   B       0      0
    A       C   B       1      0
    A       D   B       1      0
    A       E   E       1      0
    [22.340s] A -> B -> C -> D: delivered
    [22.340s] D -> C -> B -> A: delivered
    [22.340s] no loops in 141 events

    """

  expect_output(input, expected)
}

test "a route that costs 0 beats one that costs 1, however many links it crosses" with scenarios {
  input = """
    link A B 0
    link B C 0
    link C D 0
    link D E 0
    link A E 1
    settle
    routes A
    path A E
    """

  expected = """
    [22.450s] settled in 0.450s: 10 pairs connected and reachable, 0 cut off
    [22.450s] routes
    router  to  via  cost  seqno
    A       B   B       0      0
    A       C   B       0      0
    A       D   B       0      0
    A       E   B       0      0
    [22.450s] A -> B -> C -> D -> E: delivered
    [22.450s] no loops in 153 events

    """

  expect_output(input, expected)
}

test "a trace gives plain sums of the cheapest and dearest costs" with scenarios {
  input = """
    link A B 0
    link B C 4294967295
    link C D
    trace routes
    run 1s
    """

  expected = """
    [0.120s] A reaches B via B (cost 0, seqno 0)
    [0.120s] C reaches B via B (cost 4294967295, seqno 0)
    [0.120s] B reaches A via A (cost 0, seqno 0)
    [0.120s] B reaches C via C (cost 4294967295, seqno 0)
    [0.120s] D reaches C via C (cost 1, seqno 0)
    [0.120s] C reaches D via D (cost 1, seqno 0)
    [0.230s] B reaches D via C (cost 4294967296, seqno 0)
    [0.230s] D reaches B via C (cost 4294967296, seqno 0)
    [0.230s] A reaches C via B (cost 4294967295, seqno 0)
    [0.230s] C reaches A via B (cost 4294967295, seqno 0)
    [0.340s] A reaches D via B (cost 4294967296, seqno 0)
    [0.340s] D reaches A via C (cost 4294967296, seqno 0)
    [1.000s] no loops in 44 events

    """

  expect_output(input, expected)
}

test "a link that costs 0 takes as long to cross as any other" with scenarios {
  input = "link A B 0\nlink B C 3\nwatch\nrun 1s\noutages all\n"
  expected = """
    [1.000s] outages since 0.000s: 6 of 6 flows, 84.33% available
    from  to  outages  longest   began  black-holed  unrouted
    A     C         1   0.230s  0.000s       0.000s    0.230s
    C     A         1   0.230s  0.000s       0.000s    0.230s
    A     B         1   0.120s  0.000s       0.000s    0.120s
    B     A         1   0.120s  0.000s       0.000s    0.120s
    B     C         1   0.120s  0.000s       0.000s    0.120s
    C     B         1   0.120s  0.000s       0.000s    0.120s
    [1.000s] no loops in 25 events

    """

  expect_output(input, expected)
}

test "a link that costs 0 can lose everything" with scenarios {
  input = "link A B 0\nsettle\nlose 100% A B\npath A B\npath B A\n"
  expected = """
    [22.120s] settled in 0.120s: 1 pair connected and reachable, 0 cut off
    [22.120s] A: lost, the link from A to B loses everything
    [22.120s] B -> A: delivered
    [22.120s] no loops in 32 events

    """

  expect_output(input, expected)
}

test "a cost that's out of range is refused" with scenarios {
  cost = each("-1", "4294967296")
  expect_refusal(
    "link A B 0\nlink B C {cost}\nsettle\n",
    "line 2: expected a cost from 0 to 4294967295, but found {cost}",
  )
}

test "a route isn't traced again when its next hop finds another as cheap" with scenarios {
  links = "link T M 2\nlink M X 0\nlink T N\nlink N X\nlink X Y 0\n"
  with_tool(() => {
    trace = run_command("", input: links + "settle\ntrace routes\nfail M X\nsettle").stdout
    expect trace.count("X reaches T via N (cost 2, seqno 0)") == 1
    expect trace.count("Y reaches T") == 0
  })
}

fn ring_of_twenty() -> Text {
  List.filled_by(20, id => "link {id} {(id + 1) % 20}\n").join("")
}

test "a ring in which nothing is broken recovers under uneven delays" with scenarios {
  start = each("delay 0s..5s\n", "settle\ndelay 0s..5s\nrestart 0\n")
  with_tool(() => {
    run = run_command("", input: ring_of_twenty() + start + "run 10m\nwatch\nrun 10m\noutages")
    expect run.exit_code == 0 and run.stdout.contains(": 0 of 380 flows, 100.00% available\n")
  })
}

test "a restarted router is heard as soon as its first update arrives" with scenarios {
  commands = "settle\ndelay 3s\nrun 1m\ntrace routes\nrestart B\nrun 20s\npath A C\n"
  expected = """
    [22.230s] settled in 0.230s: 3 pairs connected and reachable, 0 cut off
    [82.230s] B crashes
    [82.230s] B has no route to A
    [82.230s] B has no route to C
    [82.230s] B restarts
    [83.340s] B reaches A via A (cost 1, seqno 0)
    [83.340s] B reaches C via C (cost 1, seqno 0)
    [85.240s] A has no route to B
    [85.240s] A reaches C via C (cost 5, seqno 0)
    [85.240s] C reaches A via A (cost 5, seqno 0)
    [85.240s] C has no route to B
    [86.450s] A reaches B via B (cost 1, seqno 0)
    [86.450s] A reaches C via B (cost 2, seqno 0)
    [86.450s] C reaches A via B (cost 2, seqno 0)
    [86.450s] C reaches B via B (cost 1, seqno 0)
    [94.450s] A reaches B via B (cost 1, seqno 1)
    [94.450s] C reaches B via B (cost 1, seqno 1)
    [102.230s] A -> B -> C: delivered
    [102.230s] no loops in 271 events

    """

  expect_output(triangle + commands, expected)
}

test "a comment doesn't hide the commands after an odd line end" with scenarios {
  why = "looks like a line end, but the comment would hide what follows it"
  expect_refusal("link A B # radio\rwatch\rrun 1s\rexpect recovery 0s\r", "line 1: U+000D {why}")
  expect_refusal(
    "link A B\nwatch\nrun 1s # warm up\u{2028}expect recovery 0s\n",
    "line 3: U+2028 {why}",
  )
}

test "a comment can have a Windows line end, or an odd one that hides nothing" with scenarios {
  input =
    "link A B # ra\u{ad}dio\r\nwatch # now\u{2028} \r\nrun 1s\r\nexpect recovery 0s # at once\r"
  expected = """
    [1.000s] recovery within 0.000s: missed by 2 flows, worst A to B, out for 0.120s from 0.000s
    [1.000s] no loops in 12 events

    """

  expect_output(input, expected, exit_code: 3)
}

test "each chaos carries on from the last, and counts only its own damage" with scenarios {
  links = "link A B\nlink B C\nlink C D\nlink D A\n"
  commands = "settle\nchaos 1s\nchaos 9s\nchaos 10s\nchaos 10s\nchaos 30s\n"
  expected = """
    [22.230s] settled in 0.230s: 6 pairs connected and reachable, 0 cut off
    [23.230s] chaos ends after 0 link failures and 0 crashes; nothing is down
    [32.230s] chaos ends after 0 link failures and 2 crashes; still down: C, D
    [42.230s] chaos ends after 2 link failures and 0 crashes; still down: link B C, link C D, C, D
    [52.230s] chaos ends after 1 link failure and 0 crashes; still down: link A B, C
    [82.230s] chaos ends after 0 link failures and 1 crash; still down: B
    [82.230s] no loops in 222 events

    """

  expect_output(links + commands, expected)
}

test "a minute of chaos breaks as much in 600 pieces as in one" with scenarios {
  commands = each("chaos 1m\n", "chaos 100ms\n".repeat(600))
  with_tool(() => {
    trace = run_command("", input: ring_of_twenty() + "trace routes\n" + commands).stdout
    expect trace.count(" fails\n") + trace.count(" crashes\n") == 7
  })
}

fn time_of(line: Str) -> Duration {
  time.parse_duration(line.cut(']').0.trim_prefix("[")) else panic("the line begins with a time")
}

// Lengths that add up to 30 seconds. Some end just as chaos does something, or just beside that.
fn chaos_pieces(seed: u32) -> List<Duration> {
  var rng = random.new(seed), ends: List<Duration> = [0s, 0s, 30s]
  for _ in 0..rng.below(10) { ends.push(rng.below(30_000_000) * 1us) }
  for line in upheavals(seed, "", "chaos 30s") {
    ends.push(max(time_of(line) + (rng.below(3) - 1) * 1us, 0s))
  }

  ends.sort()
  List.filled_by(ends.size - 1, at => ends[at + 1] - ends[at])
}

fn run_with_faults(seed: u32, commands: Str) -> List<Text> {
  setup = "lose 20%\nrepeat 20%\ndelay 0s..2s\ntrace messages\nwatch\n"
  run = run_command("--seed={seed}", input: "{triangle}{setup}{commands}routes\noutages all")
  expect run.exit_code == 0
  run.stdout.lines().filter(line => not line.contains("] chaos ends ")).map(line => "{line}")
}

test "splitting a chaos changes no failure, repair, message or route" (seed: u32) with scenarios {
  with_tool(() => {
    split = chaos_pieces(seed).map(piece => "chaos {piece.micros()}us\n").join("")
    expect run_with_faults(seed, split) == run_with_faults(seed, "chaos 30s\n")
  })
}

test "time between one chaos and the next only puts off what's to come" (seed: u32) with scenarios {
  with_tool(() => {
    whole = upheavals(seed, "", "chaos 30s")
    var commands = "", expected = List<Text>(), done = 0s
    for gaps, piece in chaos_pieces(seed) {
      commands.add("chaos {piece.micros()}us\nrun 3s\n")
      for line in whole {
        if done <= time_of(line) < done + piece {
          expected.push("[{report.seconds(time_of(line) + gaps * 3s)}]{line.cut(']').1 else ""}")
        }
      }

      done += piece
    }

    expect upheavals(seed, "", commands) == expected
  })
}

test "a network that was split all hour isn't just called available" with scenarios {
  input = """
    link A B
    settle
    watch
    fail A B
    run 1h
    outages
    expect recovery 0s
    """

  expected = """
    [22.120s] settled in 0.120s: 1 pair connected and reachable, 0 cut off
    [3622.120s] outages since 22.120s: 0 of 2 flows, 100.00% available; 2 flows cut off, for up to 3600.000s
    [3622.120s] recovery within 0.000s: met
    [3622.120s] no loops in 1,832 events

    """

  expect_output(input, expected)
}

test "time that's cut off is added up for each flow, since the last watch" with scenarios {
  input = """
    link A B
    link B C
    settle
    watch
    fail A B
    outages
    run 2s
    restore A B
    run 1s
    fail B C
    run 3s
    restore B C
    run 1s
    outages all
    outages B A
    watch
    crash C
    run 5s
    restart C
    run 5s
    outages
    outages A B
    """

  expected = """
    [22.230s] settled in 0.230s: 3 pairs connected and reachable, 0 cut off
    [22.230s] outages since 22.230s: 0 of 6 flows, 100.00% available
    [29.230s] outages since 22.230s: 0 of 6 flows, 100.00% available; 6 flows cut off, for up to 5.000s
    [29.230s] outages since 22.230s: 0 of 1 flow, 100.00% available; 1 flow cut off, for up to 2.000s
    [39.230s] outages since 29.230s: 4 of 6 flows, 98.02% available; 4 flows cut off, for up to 5.000s
    from  to  outages  longest    began  black-holed  unrouted
    A     C         1   0.330s  34.240s       0.000s    0.330s
    B     C         1   0.220s  34.240s       0.000s    0.220s
    C     A         1   0.120s  34.230s       0.000s    0.120s
    C     B         1   0.120s  34.230s       0.000s    0.120s
    [39.230s] outages since 29.230s: 0 of 1 flow, 100.00% available
    [39.230s] no loops in 100 events

    """

  expect_output(input, expected)
}
