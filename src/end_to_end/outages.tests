// `watch` and `outages`.
import random
import server/scenarios { run_command }
import ../main { abc_links, expect_output, with_tool }

test "an outage is neither made nor broken by a state that lasts no time" with scenarios {
  commands = """
    settle
    watch
    fail A B
    outages
    restore A B
    run 1s
    fail A B
    run 2s
    outages A B
    restore A B
    fail A B
    run 1s
    restore A B
    run 1s
    fail A B
    run 3s
    outages A B
    outages B C
    watch
    run 500ms
    outages A B
    """

  expected = """
    [22.230s] settled in 0.230s: 3 pairs connected and reachable, 0 cut off
    [22.230s] outages since 22.230s: 0 of 6 flows, 100.00% available
    [25.230s] outages since 22.230s: 1 of 1 flow, 33.33% available
    from  to  outages  longest    began  black-holed  unrouted
    A     B         1   2.000s  23.230s       2.000s    0.000s
    [30.230s] outages since 22.230s: 1 of 1 flow, 25.00% available
    from  to  outages  longest    began  black-holed  unrouted
    A     B         2   3.000s  23.230s       6.000s    0.000s
    [30.230s] outages since 22.230s: 0 of 1 flow, 100.00% available
    [30.730s] outages since 30.230s: 1 of 1 flow, 0.00% available
    from  to  outages  longest    began  black-holed  unrouted
    A     B         1   0.500s  30.230s       0.500s    0.000s
    [30.730s] no loops in 92 events

    """

  expect_output(abc_links + commands, expected)
}

test "outages are added and ranked exactly, and only cut when they're printed" with scenarios {
  commands = "settle\nwatch\nfail A B\nrun 900us\nrestore A B\nrun 1s\n"
    + "lose 100% B C\nrun 500us\nlose 0%\nrun 1us\nlose 100% C B\nrun 901us\noutages"
  expected = """
    [22.230s] settled in 0.230s: 3 pairs connected and reachable, 0 cut off
    [23.232s] outages since 22.230s: 6 of 6 flows, 99.89% available
    from  to  outages  longest    began  black-holed  unrouted
    C     A         2   0.000s  23.231s       0.001s    0.000s
    C     B         1   0.000s  23.231s       0.000s    0.000s
    A     B         1   0.000s  22.230s       0.000s    0.000s
    A     C         2   0.000s  22.230s       0.001s    0.000s
    B     A         1   0.000s  22.230s       0.000s    0.000s
    B     C         1   0.000s  23.230s       0.000s    0.000s

    """

  with_tool(() => expect run_command("", input: abc_links + commands).stdout.starts_with(expected))
}

test "ten rows are shown unless all are asked for, and a new watch forgets no miss" with scenarios {
  input = """
    link D C
    link C B
    link B A
    watch
    settle
    outages
    outages all
    expect recovery 200ms
    watch
    run 10s
    expect recovery 0s
    """

  expected = """
    [22.340s] settled in 0.340s: 6 pairs connected and reachable, 0 cut off
    [22.340s] outages since 0.000s: 12 of 12 flows, 99.13% available
    from  to  outages  longest   began  black-holed  unrouted
    D     A         1   0.340s  0.000s       0.000s    0.340s
    A     D         1   0.340s  0.000s       0.000s    0.340s
    D     B         1   0.230s  0.000s       0.000s    0.230s
    C     A         1   0.230s  0.000s       0.000s    0.230s
    B     D         1   0.230s  0.000s       0.000s    0.230s
    A     C         1   0.230s  0.000s       0.000s    0.230s
    D     C         1   0.120s  0.000s       0.000s    0.120s
    C     D         1   0.120s  0.000s       0.000s    0.120s
    C     B         1   0.120s  0.000s       0.000s    0.120s
    B     C         1   0.120s  0.000s       0.000s    0.120s
    [22.340s] outages since 0.000s: 12 of 12 flows, 99.13% available
    from  to  outages  longest   began  black-holed  unrouted
    D     A         1   0.340s  0.000s       0.000s    0.340s
    A     D         1   0.340s  0.000s       0.000s    0.340s
    D     B         1   0.230s  0.000s       0.000s    0.230s
    C     A         1   0.230s  0.000s       0.000s    0.230s
    B     D         1   0.230s  0.000s       0.000s    0.230s
    A     C         1   0.230s  0.000s       0.000s    0.230s
    D     C         1   0.120s  0.000s       0.000s    0.120s
    C     D         1   0.120s  0.000s       0.000s    0.120s
    C     B         1   0.120s  0.000s       0.000s    0.120s
    B     C         1   0.120s  0.000s       0.000s    0.120s
    B     A         1   0.120s  0.000s       0.000s    0.120s
    A     B         1   0.120s  0.000s       0.000s    0.120s
    [22.340s] recovery within 0.200s: missed by 6 flows, worst D to A, out for 0.340s from 0.000s
    [32.340s] recovery within 0.000s: met
    [32.340s] no loops in 120 events

    """

  expect_output(input, expected, exit_code: 3)
}

test "flows that are cut off have no outage" with scenarios {
  input = """
    link A B
    link B C
    settle
    watch
    outages
    crash B
    run 1m
    outages
    expect recovery 0s
    restart B
    settle
    outages
    expect recovery 1s
    """

  expected = """
    [22.230s] settled in 0.230s: 3 pairs connected and reachable, 0 cut off
    [22.230s] outages since 22.230s: 0 of 6 flows, 100.00% available
    [82.230s] outages since 22.230s: 0 of 6 flows, 100.00% available; 6 flows cut off, for up to 60.000s
    [82.230s] recovery within 0.000s: met
    [104.460s] settled in 0.230s: 3 pairs connected and reachable, 0 cut off
    [104.460s] outages since 22.230s: 6 of 6 flows, 99.13% available; 6 flows cut off, for up to 60.000s
    from  to  outages  longest    began  black-holed  unrouted
    A     B         1   0.230s  82.230s       0.000s    0.230s
    A     C         1   0.230s  82.230s       0.000s    0.230s
    C     A         1   0.230s  82.230s       0.000s    0.230s
    C     B         1   0.230s  82.230s       0.000s    0.230s
    B     A         1   0.120s  82.230s       0.000s    0.120s
    B     C         1   0.120s  82.230s       0.000s    0.120s
    [104.460s] recovery within 1.000s: met
    [104.460s] no loops in 141 events

    """

  expect_output(input, expected)
}

test "being cut off splits an outage" with scenarios {
  input = """
    link north east
    link east south
    link south west 2
    link west north 2
    settle
    watch
    crash east
    run 5s
    fail west north
    run 2s
    restore west north
    run 30s
    restart east
    settle
    restart east
    settle
    outages all
    expect recovery 15s north south
    """

  expected = """
    [22.230s] settled in 0.230s: 6 pairs connected and reachable, 0 cut off
    [81.570s] settled in 0.340s: 6 pairs connected and reachable, 0 cut off
    [103.920s] settled in 0.350s: 6 pairs connected and reachable, 0 cut off
    [103.920s] outages since 22.230s: 8 of 12 flows, 96.34% available; 10 flows cut off, for up to 37.000s
    from   to     outages  longest    began  black-holed  unrouted
    north  south        3   7.340s  29.230s      12.100s    0.470s
    south  north        3   7.340s  29.230s      12.100s    0.470s
    west   east         2   0.340s  59.230s       0.000s    0.670s
    north  east         2   0.230s  59.230s       0.000s    0.450s
    south  east         2   0.230s  59.230s       0.000s    0.450s
    east   north        2   0.120s  59.230s       0.000s    0.240s
    east   south        2   0.120s  59.230s       0.000s    0.240s
    east   west         2   0.120s  59.230s       0.000s    0.240s
    [103.920s] recovery within 15.000s for north to south: met
    [103.920s] no loops in 384 events

    """

  expect_output(input, expected)
}

test "a one-way link joins nobody, until settling mends it" with scenarios {
  commands = """
    settle
    watch
    lose 100% A B
    run 30s
    outages
    watch
    fail A C
    run 30s
    outages
    settle
    outages C A
    """

  expected = """
    [22.230s] settled in 0.230s: 3 pairs connected and reachable, 0 cut off
    [52.230s] outages since 22.230s: 4 of 6 flows, 84.12% available
    from  to  outages  longest    began  black-holed  unrouted
    A     B         1  14.340s  22.230s      14.000s    0.340s
    A     C         1  14.000s  22.230s      14.000s    0.000s
    B     A         1   0.230s  36.220s       0.000s    0.230s
    C     A         1   0.010s  36.220s       0.000s    0.010s
    [82.230s] outages since 52.230s: 0 of 6 flows, 100.00% available; 4 flows cut off, for up to 30.000s
    [106.790s] settled in 2.560s: 3 pairs connected and reachable, 0 cut off
    [106.790s] outages since 52.230s: 1 of 1 flow, 89.57% available; 1 flow cut off, for up to 30.000s
    from  to  outages  longest    began  black-holed  unrouted
    C     A         1   2.560s  82.230s       0.000s    2.560s
    [106.790s] no loops in 253 events

    """

  expect_output(abc_links + commands, expected)
}

test "a network that was split all hour isn't just called available" with scenarios {
  input = """
    link A B
    settle
    watch
    fail A B
    run 1h
    outages
    expect recovery 0s
    """

  expected = """
    [22.120s] settled in 0.120s: 1 pair connected and reachable, 0 cut off
    [3622.120s] outages since 22.120s: 0 of 2 flows, 100.00% available; 2 flows cut off, for up to 3600.000s
    [3622.120s] recovery within 0.000s: met
    [3622.120s] no loops in 1,832 events

    """

  expect_output(input, expected)
}

test "time that's cut off is added up for each flow, since the last watch" with scenarios {
  input = """
    link A B
    link B C
    settle
    watch
    fail A B
    outages
    run 2s
    restore A B
    run 1s
    fail B C
    run 3s
    restore B C
    run 1s
    outages all
    outages B A
    watch
    crash C
    run 5s
    restart C
    run 5s
    outages
    outages A B
    """

  expected = """
    [22.230s] settled in 0.230s: 3 pairs connected and reachable, 0 cut off
    [22.230s] outages since 22.230s: 0 of 6 flows, 100.00% available
    [29.230s] outages since 22.230s: 0 of 6 flows, 100.00% available; 6 flows cut off, for up to 5.000s
    [29.230s] outages since 22.230s: 0 of 1 flow, 100.00% available; 1 flow cut off, for up to 2.000s
    [39.230s] outages since 29.230s: 4 of 6 flows, 98.02% available; 4 flows cut off, for up to 5.000s
    from  to  outages  longest    began  black-holed  unrouted
    A     C         1   0.330s  34.240s       0.000s    0.330s
    B     C         1   0.220s  34.240s       0.000s    0.220s
    C     A         1   0.120s  34.230s       0.000s    0.120s
    C     B         1   0.120s  34.230s       0.000s    0.120s
    [39.230s] outages since 29.230s: 0 of 1 flow, 100.00% available
    [39.230s] no loops in 100 events

    """

  expect_output(input, expected)
}

const troubles: List<Text> = [
  "fail A B", "restore A B", "crash C", "restart B", "lose 100% B C", "lose 30%", "repeat 30%",
  "delay 0s..2s", "run 150ms", "run 15s", "chaos 20s", "heal", "settle", "routes", "path A C",
]

const questions: List<Text> = [
  "watch",
  "outages",
  "outages all",
  "outages C A",
  "expect recovery 0s",
  "expect recovery 1s A B",
]

// All but the answers to those questions. Only a table of outages has times in its rows.
fn without_answers(output: Str) -> List<Text> {
  output.lines()
    .filter(
      line => not line.contains("] outages since ") and not line.contains("] recovery within ")
    )
    .filter(line => line.starts_with("[") or not (line.starts_with("from ") or line.ends_with("s")))
    .map(line => "{line}")
}

test "watching changes no route, message or count of events" (seed: u32) with scenarios {
  var rng = random.new(seed)
  var plain = abc_links + "trace messages\n", watched = abc_links + "trace messages\nwatch\n"
  for _ in 0..10 {
    trouble = troubles[rng.below(troubles.size)]
    plain.add("{trouble}\n")
    watched.add("{trouble}\n{questions[rng.below(questions.size)]}\n")
  }

  with_tool(() => {
    before = run_command("--seed={seed}", input: plain)
    after = run_command("--seed={seed}", input: watched)
    expect without_answers(after.stdout).join("\n") + "\n" == before.stdout
    expect before.exit_code == 0
    expect after.exit_code == if after.stdout.contains(": missed by ") { 3 } else { 0 }
  })
}
