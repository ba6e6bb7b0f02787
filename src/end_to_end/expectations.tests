// `expect recovery`.
import server/scenarios { run_command }
import ../main { abc_links, expect_output, with_tool }

test "a missed expectation is reported, and the run goes on to exit with 3" with scenarios {
  commands = """
    settle
    watch
    fail A B
    run 1m
    outages
    expect recovery 20s
    expect recovery 14340ms
    expect recovery 14100ms
    expect recovery 10s A C
    expect recovery 0s B C
    path A B
    """

  expected = """
    [22.230s] settled in 0.230s: 3 pairs connected and reachable, 0 cut off
    [82.230s] outages since 22.230s: 4 of 6 flows, 84.26% available
    from  to  outages  longest    began  black-holed  unrouted
    A     B         1  14.340s  22.230s      14.100s    0.240s
    B     A         1  14.220s  22.230s      13.990s    0.230s
    A     C         1  14.100s  22.230s      14.100s    0.000s
    C     A         1  14.000s  22.230s      13.990s    0.010s
    [82.230s] recovery within 20.000s: met
    [82.230s] recovery within 14.340s: met
    [82.230s] recovery within 14.100s: missed by 2 flows, worst A to B, out for 14.340s from 22.230s
    [82.230s] recovery within 10.000s for A to C: missed by 1 flow, worst A to C, out for 14.100s from 22.230s
    [82.230s] recovery within 0.000s for B to C: met
    [82.230s] A -> C -> B: delivered
    [82.230s] no loops in 199 events

    """

  expect_output(abc_links + commands, expected, exit_code: 3)
}

test "an outage that's still going on is compared to the microsecond" with scenarios {
  commands = "settle\nwatch\nfail A B\nrun 2us\nexpect recovery 2us\nexpect recovery 1us C A"
  expected = """
    [22.230s] recovery within 0.000s: met
    [22.230s] recovery within 0.000s for C to A: missed by 1 flow, worst C to A, out for 0.000s from 22.230s
    """

  with_tool(() => {
    run = run_command("", input: abc_links + commands)
    expect run.exit_code == 3 and run.stdout.contains(expected)
  })
}
