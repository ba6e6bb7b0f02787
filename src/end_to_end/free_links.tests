// Links that cost 0.
import server/scenarios
import ../main { expect_output }

test "a link can cost nothing, and so can a route" with scenarios {
  input = "link A B 0\nsettle\nroutes A\npath B A\n"
  expected = """
    [22.120s] settled in 0.120s: 1 pair connected and reachable, 0 cut off
    [22.120s] routes
    router  to  via  cost  seqno
    A       B   B       0      0
    [22.120s] B -> A: delivered
    [22.120s] no loops in 32 events

    """

  expect_output(input, expected)
}

test "two cables and a radio hop beat two radio hops" with scenarios {
  input = """
    link A B 0
    link B C
    link C D 0
    link A E
    link E D
    settle
    routes A
    path A D
    path D A
    """

  expected = """
    [22.340s] settled in 0.340s: 10 pairs connected and reachable, 0 cut off
    [22.340s] routes
    router  to  via  cost  seqno
    A       B   B       0      0
    A       C   B       1      0
    A       D   B       1      0
    A       E   E       1      0
    [22.340s] A -> B -> C -> D: delivered
    [22.340s] D -> C -> B -> A: delivered
    [22.340s] no loops in 141 events

    """

  expect_output(input, expected)
}

test "a route that costs 0 beats one that costs 1, however many links it crosses" with scenarios {
  input = """
    link A B 0
    link B C 0
    link C D 0
    link D E 0
    link A E 1
    settle
    routes A
    path A E
    """

  expected = """
    [22.450s] settled in 0.450s: 10 pairs connected and reachable, 0 cut off
    [22.450s] routes
    router  to  via  cost  seqno
    A       B   B       0      0
    A       C   B       0      0
    A       D   B       0      0
    A       E   B       0      0
    [22.450s] A -> B -> C -> D -> E: delivered
    [22.450s] no loops in 153 events

    """

  expect_output(input, expected)
}

test "a link that costs 0 takes as long to cross as any other" with scenarios {
  input = "link A B 0\nlink B C 3\nwatch\nrun 1s\noutages all\n"
  expected = """
    [1.000s] outages since 0.000s: 6 of 6 flows, 84.33% available
    from  to  outages  longest   began  black-holed  unrouted
    A     C         1   0.230s  0.000s       0.000s    0.230s
    C     A         1   0.230s  0.000s       0.000s    0.230s
    A     B         1   0.120s  0.000s       0.000s    0.120s
    B     A         1   0.120s  0.000s       0.000s    0.120s
    B     C         1   0.120s  0.000s       0.000s    0.120s
    C     B         1   0.120s  0.000s       0.000s    0.120s
    [1.000s] no loops in 25 events

    """

  expect_output(input, expected)
}

test "a link that costs 0 can lose everything" with scenarios {
  input = "link A B 0\nsettle\nlose 100% A B\npath A B\npath B A\n"
  expected = """
    [22.120s] settled in 0.120s: 1 pair connected and reachable, 0 cut off
    [22.120s] A: lost, the link from A to B loses everything
    [22.120s] B -> A: delivered
    [22.120s] no loops in 32 events

    """

  expect_output(input, expected)
}

test "a circle of free links gives up a router that it's cut off from" with scenarios {
  input = """
    link A B 0
    link B C 0
    link C A 0
    link A D
    settle
    fail A D
    trace routes
    settle
    path B D
    """

  expected = """
    [22.230s] settled in 0.230s: 6 pairs connected and reachable, 0 cut off
    [36.220s] A has no route to D
    [36.230s] B has no route to D
    [36.230s] C has no route to D
    [36.330s] D has no route to A
    [36.330s] D has no route to B
    [36.330s] D has no route to C
    [58.330s] settled in 14.100s: 3 pairs connected and reachable, 3 cut off
    [58.330s] B: lost, B has no route
    [58.330s] no loops in 197 events

    """

  expect_output(input, expected)
}
