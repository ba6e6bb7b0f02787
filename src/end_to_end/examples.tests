// The scenarios in examples/.
import server/scenarios { CommandResult, run_command, write_file }
import ../main { with_tool }

const failed_link_example: [u8] = embed "../../examples/failed_link.mesh"
const stale_example: [u8] = embed "../../examples/stale.mesh"
const chaos_example: [u8] = embed "../../examples/chaos.mesh"

test "failed_link.mesh prints what README.md shows" with scenarios {
  expected = """
    [22.230s] settled in 0.230s: 3 pairs connected and reachable, 0 cut off
    [82.230s] A -> C -> B: delivered
    [82.230s] outages since 22.230s: 4 of 6 flows, 84.26% available
    from  to  outages  longest    began  black-holed  unrouted
    A     B         1  14.340s  22.230s      14.100s    0.240s
    B     A         1  14.220s  22.230s      13.990s    0.230s
    A     C         1  14.100s  22.230s      14.100s    0.000s
    C     A         1  14.000s  22.230s      13.990s    0.010s
    [82.230s] no loops in 199 events

    """

  with_tool(() => {
    write_file("failed_link.mesh", failed_link_example)
    expect run_command("failed_link.mesh") == CommandResult { stdout: expected }
  })
}

test "in stale.mesh, a restarted router turns down an old route" with scenarios {
  expected = """
    [22.230s] settled in 0.230s: 3 pairs connected and reachable, 0 cut off
    [22.230s] C -> B -> A: delivered
    [31.230s] B: lost, B has no route
    [31.230s] C -> B: lost, B has no route
    [61.800s] settled in 8.570s: 3 pairs connected and reachable, 0 cut off
    [61.800s] B -> C -> A: delivered
    [61.800s] routes
    router  to  via  cost  seqno
    B       A   C      10      1
    B       C   C       1      0
    [61.800s] no loops in 165 events

    """

  with_tool(() => {
    write_file("stale.mesh", stale_example)
    expect run_command("stale.mesh") == CommandResult { stdout: expected }
  })
}

test "in chaos.mesh, the network is whole again at the end" with scenarios {
  with_tool(() => {
    write_file("chaos.mesh", chaos_example)
    expect run_command("chaos.mesh").stdout.contains("15 pairs connected and reachable, 0 cut off")
  })
}
