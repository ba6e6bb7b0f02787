// What `trace` prints.
import server/scenarios { run_command }
import ../main { expect_output, with_tool }

test "a trace shows failures, routes and messages, as it's asked to" with scenarios {
  input = """
    link A B
    link B C
    run 1s
    fail A B
    trace routes
    restart B
    run 3s
    trace messages
    run 330ms
    trace routes
    restore A B
    trace off
    run 1m
    """

  expected = """
    [1.000s] B crashes
    [1.000s] B has no route to A
    [1.000s] B has no route to C
    [1.000s] B restarts
    [1.010s] C has no route to A
    [1.010s] C has no route to B
    [1.120s] B reaches C via C (cost 1, seqno 0)
    [1.230s] C reaches B via B (cost 1, seqno 0)
    [4.330s] lost: A tells B it reaches A (cost 0, seqno 0), B (cost 1, seqno 0), C (cost 2, seqno 0)
    [4.330s] link A B is restored
    [64.330s] no loops in 148 events

    """

  expect_output(input, expected)
}

test "a command that changes nothing is neither traced nor counted" with scenarios {
  input = "link A B\ntrace routes\nrestore A B\nfail A B\nfail B A\ncrash A\ncrash A"
  expected = """
    [0.000s] link A B fails
    [0.000s] A crashes
    [0.000s] no loops in 1 event

    """

  expect_output(input, expected)
}

test "a trace gives plain sums of the cheapest and dearest costs" with scenarios {
  input = """
    link A B 0
    link B C 4294967295
    link C D
    trace routes
    run 1s
    """

  expected = """
    [0.120s] A reaches B via B (cost 0, seqno 0)
    [0.120s] C reaches B via B (cost 4294967295, seqno 0)
    [0.120s] B reaches A via A (cost 0, seqno 0)
    [0.120s] B reaches C via C (cost 4294967295, seqno 0)
    [0.120s] D reaches C via C (cost 1, seqno 0)
    [0.120s] C reaches D via D (cost 1, seqno 0)
    [0.230s] B reaches D via C (cost 4294967296, seqno 0)
    [0.230s] D reaches B via C (cost 4294967296, seqno 0)
    [0.230s] A reaches C via B (cost 4294967295, seqno 0)
    [0.230s] C reaches A via B (cost 4294967295, seqno 0)
    [0.340s] A reaches D via B (cost 4294967296, seqno 0)
    [0.340s] D reaches A via C (cost 4294967296, seqno 0)
    [1.000s] no loops in 44 events

    """

  expect_output(input, expected)
}

test "a route isn't traced again when its next hop finds another as cheap" with scenarios {
  links = "link T M 2\nlink M X 0\nlink T N\nlink N X\nlink X Y 0\n"
  with_tool(() => {
    trace = run_command("", input: links + "settle\ntrace routes\nfail M X\nsettle").stdout
    expect trace.count("X reaches T via N (cost 2, seqno 0)") == 1
    expect trace.count("Y reaches T") == 0
  })
}
