// `lose`, `repeat` and `delay`, and the seed that drives them.
import server/scenarios { run_command }
import ../main { abc_links, expect_output, with_tool }

test "a delay and a repeat apply only in the direction that's named" with scenarios {
  input = "link A B\ndelay 50ms A B\nrepeat 100% A B\ntrace messages\nrun 170ms\nfail A B"
  expected = """
    [0.010s] delivered, sent at 0.000s: B tells A it doesn't hear A
    [0.060s] delivered, sent at 0.000s: A tells B it doesn't hear B
    [0.060s] delivered, sent at 0.000s: A tells B it doesn't hear B
    [0.170s] delivered, sent at 0.110s: A tells B it reaches A (cost 0, seqno 0)
    [0.170s] B reaches A via A (cost 1, seqno 0)
    [0.170s] delivered, sent at 0.110s: A tells B it reaches A (cost 0, seqno 0)
    [0.170s] delivered, sent at 0.160s: B tells A it reaches B (cost 0, seqno 0)
    [0.170s] A reaches B via B (cost 1, seqno 0)
    [0.170s] link A B fails
    [0.170s] no loops in 10 events

    """

  expect_output(input, expected)
}

test "settling switches off every message fault" with scenarios {
  fault = each("lose 100%", "repeat 100%", "delay 1s", "repeat 100% C A")
  rest = "\ntrace messages\nsettle\nrun 10s"
  with_tool(() => {
    expect run_command("", input: abc_links + fault + rest)
      == run_command("", input: abc_links + rest)
  })
}

test "the seed decides the run" with scenarios {
  input = abc_links + "lose 50%\nrepeat 50% A B\ndelay 0s..5s\nrun 2m\nroutes\nsettle\n"
  with_tool(() => {
    first = run_command("--seed 7", input: input)
    expect first.exit_code == 0 and first == run_command("--seed 7", input: input)
    expect first != run_command("--seed 8", input: input)
  })
}

test "every seed has its own message faults, and the default is 1" with scenarios {
  input = abc_links + "delay 0s..5s\ntrace routes\nrun 10s\n"
  with_tool(() => {
    seeds = [-1, 0, 1, 2, 3, 1 << 32, 1 << 33]
    runs = seeds.map(seed => run_command("--seed={seed}", input: input).stdout)
    expect Set.of(runs).size == seeds.size
    expect run_command("", input: input).stdout == runs[2]
  })
}

// Someone may have kept a scenario and a seed that show a problem, so a change here needs a reason.
// Messages overtake each other in this run, so it depends on how routers treat late updates.
test "seed 7 gives the recorded run under chaos and every message fault" with scenarios {
  commands = "lose 30%\nrepeat 30%\ndelay 0s..5s\nchaos 5m\nheal\nsettle"
  expected = """
    [300.000s] chaos ends after 12 link failures and 13 crashes; still down: B
    [326.051s] settled in 0.230s: 3 pairs connected and reachable, 0 cut off
    [326.051s] no loops in 630 events

    """

  expect_output(abc_links + commands, expected, args: "--seed 7")
}

test "a message that's overtaken doesn't take a route away" with scenarios {
  input = """
    link A B
    delay 6s A B
    run 1s
    delay 0s A B
    trace routes
    run 10s
    path B A
    """

  expected = """
    [4.120s] B reaches A via A (cost 1, seqno 0)
    [4.230s] A reaches B via B (cost 1, seqno 0)
    [11.000s] B -> A: delivered
    [11.000s] no loops in 18 events

    """

  expect_output(input, expected)
}

test "settling waits for a crashed router's late messages, and their routes to go" with scenarios {
  input = """
    link A B
    link B C
    settle
    delay 1m B C
    repeat 100% B C
    run 4s
    crash B
    trace routes
    settle
    path C A
    """

  expected = """
    [22.230s] settled in 0.230s: 3 pairs connected and reachable, 0 cut off
    [36.330s] C has no route to A
    [36.330s] C has no route to B
    [40.330s] A has no route to B
    [40.330s] A has no route to C
    [84.230s] C reaches A via B (cost 2, seqno 0)
    [84.230s] C reaches B via B (cost 1, seqno 0)
    [100.330s] C has no route to A
    [100.330s] C has no route to B
    [122.330s] settled in 74.100s: 0 pairs connected and reachable, 1 cut off
    [122.330s] C: lost, C has no route
    [122.330s] no loops in 117 events

    """

  expect_output(input, expected)
}
