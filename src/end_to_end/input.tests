// Which scenarios are refused, and which only look as if they might be.
import server/scenarios { CommandResult, run_command, write_file }
import ../main { abc_links, expect_output, with_tool }

fn refusal(message: Str) -> CommandResult {
  CommandResult { exit_code: 2, stderr: "mesh: {message}\n" }
}

fn expect_refusal(input: Str, message: Str) {
  with_tool(() => expect run_command("", input: input) == refusal(message))
}

test "bad input is refused before anything runs" with scenarios {
  with_tool(() => {
    expect run_command("", input: abc_links + "settle\ncrash D")
      == refusal("line 5: there's no router called D")
    expect run_command("", input: "# Nothing.") == refusal("the scenario is empty")
    expect run_command("missing") == refusal("\"missing\": no such file or folder")
    write_file("binary", [u8(0xff)])
    expect run_command("binary") == refusal("the scenario isn't UTF-8 text")
  })
}

test "a cost that's out of range is refused" with scenarios {
  cost = each("-1", "4294967296")
  expect_refusal(
    "link A B 0\nlink B C {cost}\nsettle\n",
    "line 2: expected a cost from 0 to 4294967295, but found {cost}",
  )
}

test "a link after another command is refused" with scenarios {
  expect_refusal(
    "link A B\nsettle\nlink B C\n",
    "line 3: links have to come before the other commands",
  )
}

test "a range with three dots is refused" with scenarios {
  expect_refusal(
    "link A B\ndelay 0s...8s\nrun 1s\n",
    "line 2: expected a range such as 0s..8s, but found 0s...8s",
  )
}

test "a flow from a router to itself is refused" with scenarios {
  expect_refusal(
    "link A B\nwatch\nsettle\noutages A A\n",
    "line 4: there's no flow from A to itself",
  )
}

test "an expectation needs an earlier watch" with scenarios {
  expect_refusal(
    "link A B\nsettle\nexpect recovery 20s\nwatch\n",
    "line 3: expect needs a watch on an earlier line",
  )
}

test "a network recovers at the latest time that a scenario can reach" with scenarios {
  asleep = "link A B\ncrash A\ncrash B\n"
  with_tool(() => {
    latest = run_command("", input: asleep + "run 300000000h\nheal\nsettle")
    expect latest.exit_code == 0 and latest.stdout.contains("1 pair connected and reachable")

    // The clock used to stop here, and the routers were blamed for not recovering.
    expect run_command("", input: asleep + "run 320255973h\nrun 1h\nheal\nsettle")
      == refusal("line 4: the times add up to more than 300000000h")
  })
}

test "a pasted no-break space doesn't make a phantom router" with scenarios {
  expect_refusal(
    "link B C\nlink A B\u{a0}5\nsettle\n",
    "line 2: U+00A0 is a space or an invisible character, which no word can have",
  )
}

test "a pasted soft hyphen doesn't make a second router" with scenarios {
  expect_refusal(
    "link A B\nlink B\u{ad} C\nsettle\npath A C\n",
    "line 2: U+00AD is a space or an invisible character, which no word can have",
  )
}

test "names needn't be ASCII, and a comment can have any space" with scenarios {
  input = "\u{feff}# a\u{a0}comment\nlink Zürich 東京\nsettle\npath Zürich 東京\n"
  expected = """
    [22.120s] settled in 0.120s: 1 pair connected and reachable, 0 cut off
    [22.120s] Zürich -> 東京: delivered
    [22.120s] no loops in 32 events

    """

  expect_output(input, expected)
}

test "a comment doesn't hide the commands after an odd line end" with scenarios {
  why = "looks like a line end, but the comment would hide what follows it"
  expect_refusal("link A B # radio\rwatch\rrun 1s\rexpect recovery 0s\r", "line 1: U+000D {why}")
  expect_refusal(
    "link A B\nwatch\nrun 1s # warm up\u{2028}expect recovery 0s\n",
    "line 3: U+2028 {why}",
  )
}

test "a comment can have a Windows line end, or an odd one that hides nothing" with scenarios {
  input =
    "link A B # ra\u{ad}dio\r\nwatch # now\u{2028} \r\nrun 1s\r\nexpect recovery 0s # at once\r"
  expected = """
    [1.000s] recovery within 0.000s: missed by 2 flows, worst A to B, out for 0.120s from 0.000s
    [1.000s] no loops in 12 events

    """

  expect_output(input, expected, exit_code: 3)
}
