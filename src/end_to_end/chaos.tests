// `chaos` and `heal`.
import random
import time
import server/scenarios { run_command }
import ../report
import ../main { abc_links, expect_output, ring_of_twenty, with_tool }

test "chaos says what it broke, and healing repairs it" with scenarios {
  with_tool(() => {
    output = run_command("", input: abc_links + "chaos 5m\nheal\nsettle").stdout
    expect output.starts_with("[300.000s] chaos ends after ")
    expect output.contains("3 pairs connected and reachable, 0 cut off")
  })
}

// The lines of a trace that say what chaos broke or repaired, and when.
fn upheaval_lines(seed: Int, faults: Str, commands: Str = "chaos 2m") -> List<Text> {
  run = run_command("--seed={seed}", input: "{abc_links}{faults}trace routes\n{commands}")
  expect run.exit_code == 0
  endings = [" fails", " is restored", " crashes", " restarts"]
  run.stdout.lines()
    .filter(line => endings.any(ending => line.ends_with(ending)))
    .map(line => "{line}")
}

test "the seed decides what chaos breaks, and message faults don't" with scenarios {
  with_tool(() => {
    seeds = [-1, 0, 1, 2, 3, 1 << 32]
    runs = seeds.map(seed => upheaval_lines(seed, ""))
    expect Set.of(runs).size == seeds.size
    expect runs == seeds.map(seed => upheaval_lines(seed, "lose 30%\nrepeat 30%\ndelay 0s..5s\n"))
  })
}

test "each chaos carries on from the last, and counts only its own damage" with scenarios {
  links = "link A B\nlink B C\nlink C D\nlink D A\n"
  commands = "settle\nchaos 1s\nchaos 9s\nchaos 10s\nchaos 10s\nchaos 30s\n"
  expected = """
    [22.230s] settled in 0.230s: 6 pairs connected and reachable, 0 cut off
    [23.230s] chaos ends after 0 link failures and 0 crashes; nothing is down
    [32.230s] chaos ends after 0 link failures and 2 crashes; still down: C, D
    [42.230s] chaos ends after 2 link failures and 0 crashes; still down: link B C, link C D, C, D
    [52.230s] chaos ends after 1 link failure and 0 crashes; still down: link A B, C
    [82.230s] chaos ends after 0 link failures and 1 crash; still down: B
    [82.230s] no loops in 222 events

    """

  expect_output(links + commands, expected)
}

test "a minute of chaos breaks as much in 600 pieces as in one" with scenarios {
  commands = each("chaos 1m\n", "chaos 100ms\n".repeat(600))
  with_tool(() => {
    trace = run_command("", input: ring_of_twenty() + "trace routes\n" + commands).stdout
    expect trace.count(" fails\n") + trace.count(" crashes\n") == 7
  })
}

fn time_of(line: Str) -> Duration {
  time.parse_duration(line.cut(']').0.trim_prefix("[")) else panic("the line begins with a time")
}

// Lengths that add up to 30 seconds. Some end just as chaos does something, or just beside that.
fn chaos_pieces(seed: u32) -> List<Duration> {
  var rng = random.new(seed), ends: List<Duration> = [0s, 0s, 30s]
  for _ in 0..rng.below(10) { ends.push(rng.below(30_000_000) * 1us) }
  for line in upheaval_lines(seed, "", "chaos 30s") {
    ends.push(max(time_of(line) + (rng.below(3) - 1) * 1us, 0s))
  }

  ends.sort()
  List.filled_by(ends.size - 1, at => ends[at + 1] - ends[at])
}

fn run_with_faults(seed: u32, commands: Str) -> List<Text> {
  setup = "lose 20%\nrepeat 20%\ndelay 0s..2s\ntrace messages\nwatch\n"
  run = run_command("--seed={seed}", input: "{abc_links}{setup}{commands}routes\noutages all")
  expect run.exit_code == 0
  run.stdout.lines().filter(line => not line.contains("] chaos ends ")).map(line => "{line}")
}

test "splitting a chaos changes no failure, repair, message or route" (seed: u32) with scenarios {
  with_tool(() => {
    split = chaos_pieces(seed).map(piece => "chaos {piece.micros()}us\n").join("")
    expect run_with_faults(seed, split) == run_with_faults(seed, "chaos 30s\n")
  })
}

test "time between one chaos and the next only puts off what's to come" (seed: u32) with scenarios {
  with_tool(() => {
    whole = upheaval_lines(seed, "", "chaos 30s")
    var commands = "", expected = List<Text>(), done = 0s
    for gaps, piece in chaos_pieces(seed) {
      commands.add("chaos {piece.micros()}us\nrun 3s\n")
      for line in whole {
        if done <= time_of(line) < done + piece {
          expected.push("[{report.seconds(time_of(line) + gaps * 3s)}]{line.cut(']').1 else ""}")
        }
      }

      done += piece
    }

    expect upheaval_lines(seed, "", commands) == expected
  })
}
