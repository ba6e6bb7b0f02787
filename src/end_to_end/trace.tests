// What `trace` prints.
import server/scenarios { run_command }
import ../main { expect_output, with_tool }

test "a trace shows failures, routes and messages, as it's asked to" with scenarios {
  input = """
    link A B
    link B C
    run 1s
    fail A B
    trace routes
    restart B
    run 3s
    trace messages
    run 330ms
    trace routes
    restore A B
    trace off
    run 1m
    """

  expected = """
    [1.000s] B crashes
    [1.000s] B has no route to A
    [1.000s] B has no route to C
    [1.000s] B restarts
    [1.010s] C has no route to A
    [1.010s] C has no route to B
    [1.120s] B reaches C via C (cost 1, seqno 0)
    [1.230s] C reaches B via B (cost 1, seqno 0)
    [4.330s] lost: A tells B it reaches A (cost 0, seqno 0), B (cost 1, seqno 0), C (cost 2, seqno 0)
    [4.330s] link A B is restored
    [64.330s] no loops in 148 events

    """

  expect_output(input, expected)
}

test "a command that changes nothing is neither traced nor counted" with scenarios {
  input = "link A B\ntrace routes\nrestore A B\nfail A B\nfail B A\ncrash A\ncrash A"
  expected = """
    [0.000s] link A B fails
    [0.000s] A crashes
    [0.000s] no loops in 1 event

    """

  expect_output(input, expected)
}

test "a trace gives plain sums of the cheapest and dearest costs" with scenarios {
  input = """
    link A B 0
    link B C 4294967295
    link C D
    trace routes
    run 1s
    """

  expected = """
    [0.120s] A reaches B via B (cost 0, seqno 0)
    [0.120s] C reaches B via B (cost 4294967295, seqno 0)
    [0.120s] B reaches A via A (cost 0, seqno 0)
    [0.120s] B reaches C via C (cost 4294967295, seqno 0)
    [0.120s] D reaches C via C (cost 1, seqno 0)
    [0.120s] C reaches D via D (cost 1, seqno 0)
    [0.230s] B reaches D via C (cost 4294967296, seqno 0)
    [0.230s] D reaches B via C (cost 4294967296, seqno 0)
    [0.230s] A reaches C via B (cost 4294967295, seqno 0)
    [0.230s] C reaches A via B (cost 4294967295, seqno 0)
    [0.340s] A reaches D via B (cost 4294967296, seqno 0)
    [0.340s] D reaches A via C (cost 4294967296, seqno 0)
    [1.000s] no loops in 44 events

    """

  expect_output(input, expected)
}

test "a route isn't traced again when its next hop finds another as cheap" with scenarios {
  links = "link T M 2\nlink M X 0\nlink T N\nlink N X\nlink X Y 0\n"
  with_tool(() => {
    trace = run_command("", input: links + "settle\ntrace routes\nfail M X\nsettle").stdout
    expect trace.count("X reaches T via N (cost 2, seqno 0)") == 1
    expect trace.count("Y reaches T") == 0
  })
}

test "healing is traced, and a second failure or crash isn't" with scenarios {
  input = """
    link A B
    link B C
    settle
    trace routes
    restore A B
    fail A B
    fail B A
    crash C
    crash C
    run 1s
    heal
    trace off
    settle
    routes
    """

  expected = """
    [22.230s] settled in 0.230s: 3 pairs connected and reachable, 0 cut off
    [22.230s] link A B fails
    [22.230s] C crashes
    [22.230s] C has no route to A
    [22.230s] C has no route to B
    [23.230s] link A B is restored
    [23.230s] C restarts
    [45.570s] settled in 0.340s: 3 pairs connected and reachable, 0 cut off
    [45.570s] routes
    router  to  via  cost  seqno
    A       B   B       1      0
    A       C   B       2      0
    B       A   A       1      0
    B       C   C       1      0
    C       A   B       2      0
    C       B   B       1      0
    [45.570s] no loops in 112 events

    """

  expect_output(input, expected)
}
