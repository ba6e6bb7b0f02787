// How routes recover from failed links, crashes, one-way links and late messages.
import server/scenarios { CommandResult, run_command, write_file }
import ../main { abc_links, expect_output, ring_of_twenty, with_tool }

test "a failed link is routed around" with scenarios {
  commands = "settle\npath C A\nfail A B\npath C A\nsettle\npath B A\nroutes\n"
  expected = """
    [22.230s] settled in 0.230s: 3 pairs connected and reachable, 0 cut off
    [22.230s] C -> B -> A: delivered
    [22.230s] C -> B: lost, the link from B to A is down
    [58.570s] settled in 14.340s: 3 pairs connected and reachable, 0 cut off
    [58.570s] B -> C -> A: delivered
    [58.570s] routes
    router  to  via  cost  seqno
    A       B   C       6      1
    A       C   C       5      0
    B       A   C       6      1
    B       C   C       1      0
    C       A   A       5      1
    C       B   B       1      1
    [58.570s] no loops in 157 events

    """

  expect_output(abc_links + commands, expected)
}

test "a restored link is used again" with scenarios {
  commands = """
    settle
    fail A B
    path C A
    settle
    path B A
    restore A B
    settle
    path B A
    """

  expected = """
    [22.230s] settled in 0.230s: 3 pairs connected and reachable, 0 cut off
    [22.230s] C -> B: lost, the link from B to A is down
    [58.570s] settled in 14.340s: 3 pairs connected and reachable, 0 cut off
    [58.570s] B -> C -> A: delivered
    [82.780s] settled in 2.210s: 3 pairs connected and reachable, 0 cut off
    [82.780s] B -> A: delivered
    [82.780s] no loops in 220 events

    """

  expect_output(abc_links + commands, expected)
}

test "a crashed router is cut off, and comes back with no routes" with scenarios {
  commands = "run 1s\ncrash A\npath C A\nsettle\npath C A\nroutes A\nrestart A\nroutes A\n"
  expected = """
    [1.000s] C -> B -> A: lost, A is down
    [38.330s] settled in 15.330s: 1 pair connected and reachable, 0 cut off
    [38.330s] C: lost, C has no route
    [38.330s] routes
    router  to      via  cost  seqno
    A       (down)
    [38.330s] routes
    router  to           via  cost  seqno
    A       (no routes)
    [38.330s] no loops in 72 events

    """

  with_tool(() => {
    write_file("crash.mesh", abc_links + commands)
    expect run_command("crash.mesh") == CommandResult { stdout: expected }
  })
}

test "a restarted router hears nobody, so its neighbors stop routing through it" with scenarios {
  commands = """
    settle
    lose 100% A B
    trace routes
    restart B
    run 1s
    trace off
    run 30s
    path A B
    path B A
    """

  expected = """
    [22.230s] settled in 0.230s: 3 pairs connected and reachable, 0 cut off
    [22.230s] B crashes
    [22.230s] B has no route to A
    [22.230s] B has no route to C
    [22.230s] B restarts
    [22.240s] A has no route to B
    [22.240s] A reaches C via C (cost 5, seqno 0)
    [22.240s] C reaches A via A (cost 5, seqno 0)
    [22.240s] C has no route to B
    [22.350s] B reaches C via C (cost 1, seqno 0)
    [22.460s] C reaches B via B (cost 1, seqno 0)
    [22.580s] C reaches A via A (cost 5, seqno 1)
    [22.690s] B reaches A via C (cost 6, seqno 1)
    [53.230s] A -> C -> B: delivered
    [53.230s] B -> C -> A: delivered
    [53.230s] no loops in 169 events

    """

  expect_output(abc_links + commands, expected)
}

test "a restarted router is heard as soon as its first update arrives" with scenarios {
  commands = "settle\ndelay 3s\nrun 1m\ntrace routes\nrestart B\nrun 20s\npath A C\n"
  expected = """
    [22.230s] settled in 0.230s: 3 pairs connected and reachable, 0 cut off
    [82.230s] B crashes
    [82.230s] B has no route to A
    [82.230s] B has no route to C
    [82.230s] B restarts
    [83.340s] B reaches A via A (cost 1, seqno 0)
    [83.340s] B reaches C via C (cost 1, seqno 0)
    [85.240s] A has no route to B
    [85.240s] A reaches C via C (cost 5, seqno 0)
    [85.240s] C reaches A via A (cost 5, seqno 0)
    [85.240s] C has no route to B
    [86.450s] A reaches B via B (cost 1, seqno 0)
    [86.450s] A reaches C via B (cost 2, seqno 0)
    [86.450s] C reaches A via B (cost 2, seqno 0)
    [86.450s] C reaches B via B (cost 1, seqno 0)
    [94.450s] A reaches B via B (cost 1, seqno 1)
    [94.450s] C reaches B via B (cost 1, seqno 1)
    [102.230s] A -> B -> C: delivered
    [102.230s] no loops in 271 events

    """

  expect_output(abc_links + commands, expected)
}

test "a router beside a one-way link takes a dearer path that works both ways" with scenarios {
  links = "link A D\nlink A B\nlink B D\nlink A C 5\nlink C D 5\n"
  commands = "settle\nlose 100% A B\nfail A D\nrun 10m\npath A D\npath D A\nroutes A\n"
  expected = """
    [22.230s] settled in 0.230s: 6 pairs connected and reachable, 0 cut off
    [622.230s] A -> C -> D: delivered
    [622.230s] D -> C -> A: delivered
    [622.230s] routes
    router  to  via  cost  seqno
    A       D   C      10      1
    A       B   C      11      1
    A       C   C       5      0
    [622.230s] no loops in 1,804 events

    """

  expect_output(links + commands, expected)
}

test "neither end uses a link that has only ever worked one way" with scenarios {
  input = """
    link A B
    trace routes
    lose 100% A B
    run 1m
    path A B
    path B A
    settle
    """

  expected = """
    [60.000s] A: lost, A has no route
    [60.000s] B: lost, B has no route
    [60.120s] B reaches A via A (cost 1, seqno 0)
    [60.230s] A reaches B via B (cost 1, seqno 0)
    [82.230s] settled in 0.230s: 1 pair connected and reachable, 0 cut off
    [82.230s] no loops in 74 events

    """

  expect_output(input, expected)
}

test "a request isn't repeated early because another neighbor was asked in between" with scenarios {
  // D passes C's request on to E, asks B on its own account, and is then asked by B.
  links = "link B D\nlink C D\nlink A E\nlink C E\nlink D E 5\n"
  with_tool(() => {
    trace = run_command("", input: links + "settle\nfail C E\ntrace messages\nrun 15s").stdout
    expect trace.count("D asks B for seqno 1 of A") == 1
    expect trace.count("D asks E for seqno 1 of A") == 1
  })
}

test "a ring in which nothing is broken recovers under uneven delays" with scenarios {
  start = each("delay 0s..5s\n", "settle\ndelay 0s..5s\nrestart 0\n")
  with_tool(() => {
    run = run_command("", input: ring_of_twenty() + start + "run 10m\nwatch\nrun 10m\noutages")
    expect run.exit_code == 0 and run.stdout.contains(": 0 of 380 flows, 100.00% available\n")
  })
}

test "a router keeps its next hop when an equal route comes back" with scenarios {
  input = """
    link A C
    link A B
    link B D
    link C D
    settle
    path A D
    fail A C
    settle
    path A D
    restore A C
    settle
    path A D
    """

  expected = """
    [22.230s] settled in 0.230s: 6 pairs connected and reachable, 0 cut off
    [22.230s] A -> C -> D: delivered
    [58.690s] settled in 14.460s: 6 pairs connected and reachable, 0 cut off
    [58.690s] A -> B -> D: delivered
    [82.910s] settled in 2.220s: 6 pairs connected and reachable, 0 cut off
    [82.910s] A -> B -> D: delivered
    [82.910s] no loops in 308 events

    """

  expect_output(input, expected)
}
