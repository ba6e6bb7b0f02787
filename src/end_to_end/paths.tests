// Where `path` says that a packet stops.
import server/scenarios
import ../main { abc_links, expect_output }

test "a path stops at a direction that loses everything, until routes avoid it" with scenarios {
  commands = """
    settle
    lose 100% A B
    path A B
    path B A
    run 30s
    path A B
    path B A
    lose 0% A B
    run 10s
    path A B
    path B A
    """

  expected = """
    [22.230s] settled in 0.230s: 3 pairs connected and reachable, 0 cut off
    [22.230s] A: lost, the link from A to B loses everything
    [22.230s] B -> A: delivered
    [52.230s] A -> C -> B: delivered
    [52.230s] B -> C -> A: delivered
    [62.230s] A -> B: delivered
    [62.230s] B -> A: delivered
    [62.230s] no loops in 188 events

    """

  expect_output(abc_links + commands, expected)
}

test "a path reports a failed link, then total loss, then a crashed router" with scenarios {
  input = """
    link A B
    link B C
    settle
    lose 99% B C
    path A C
    lose 100% B C
    path A C
    path C A
    crash C
    path A C
    fail B C
    path A C
    lose 100%
    path A C
    """

  expected = """
    [22.230s] settled in 0.230s: 3 pairs connected and reachable, 0 cut off
    [22.230s] A -> B -> C: delivered
    [22.230s] A -> B: lost, the link from B to C loses everything
    [22.230s] C -> B -> A: delivered
    [22.230s] A -> B: lost, the link from B to C loses everything
    [22.230s] A -> B: lost, the link from B to C is down
    [22.230s] A: lost, the link from A to B loses everything
    [22.230s] no loops in 61 events

    """

  expect_output(input, expected)
}
