import ./router { Link }

const two_links = "link A B\nlink B C 5\n"

fn command(line: Str) -> Command { parse(two_links + line).commands[0] }

test command {
  "fail A B"           => :set_link(0, 1, false)
  "restore C B"        => :set_link(2, 1, true)
  "crash B"            => :crash(1)
  "restart C"          => :restart(2)
  "lose 100%"          => :set_fault(:lose(100), none)
  "repeat 0% B A"      => :set_fault(:repeat(0), (1, 0))
  "delay 2s"           => :set_fault(:delay(Delay { shortest: 2s, longest: 2s }), none)
  "delay 0s..1.5s A B" => :set_fault(:delay(Delay { shortest: 0s, longest: 1.5s }), (0, 1))
  "run 1m30s"          => :run(90s)
  "\tsettle  # calm"   => :settle
  "routes"             => :routes(none)
  "trace off"          => :trace(:off)
  "chaos 2h"           => :chaos(2h)
  "heal"               => :heal
  "routes A"           => :routes(0)
  "path C A"           => :path(2, 0)
}

// One of its routers is called "all", and isn't linked to A.
fn after_watch(line: Str) -> Command { parse("{two_links}link C all\nwatch\n{line}").commands[1] }

test after_watch {
  "watch"                  => :watch
  "outages"                => :outages(none, false)
  "outages all"            => :outages(none, true)
  "outages all A"          => :outages(Flow { from: 3, to: 0 }, true)
  "expect recovery 1.5ms"  => :expect_recovery(none, 1500us)
  "expect recovery 0s A C" => :expect_recovery(Flow { from: 0, to: 2 }, 0s)
}

fn complaint(line: Str) -> Text {
  _ = parse(two_links + line) catch bad { return "{bad.number}: {bad.message}" }
  "accepted"
}

test complaint {
  "link A C 4294967295"           => "accepted"
  "link A C 4294967296"           => "3: expected a cost from 0 to 4294967295, but found 4294967296"
  "link A C 0"                    => "accepted"
  "link A C -1"                   => "3: expected a cost from 0 to 4294967295, but found -1"
  "link A C 0.5"                  => "3: expected a cost from 0 to 4294967295, but found 0.5"
  "link A A"                      => "3: A can't be linked to itself"
  "link B A"                      => "3: B and A are already linked"
  "link A \u{1b}c"                => "3: a router's name can't have control characters"
  "link A"                        => "3: expected: link A B [COST]"
  "settle\n\nlink A C"            => "5: links have to come before the other commands"
  "fail A C"                      => "3: A and C aren't linked"
  "crash D"                       => "3: there's no router called D"
  "lose 101%"                     => "3: expected a whole percentage from 0% to 100%, but found 101%"
  "repeat 5"                      => "3: expected a whole percentage from 0% to 100%, but found 5"
  "lose 5% A"                     => "3: expected: lose PERCENT% [FROM TO]"
  "delay 2s..1s"                  => "3: the shorter time comes first in 2s..1s"
  "run -1s"                       => "3: expected a time such as 250ms, 30s or 5m, but found \"-1s\""
  "trace all"                     => "3: expected: trace routes|messages|off"
  "watch A"                       => "3: expected: watch"
  "outages\nwatch"                => "3: outages needs a watch on an earlier line"
  "# watch\noutages A D"          => "4: outages needs a watch on an earlier line"
  "watch\noutages A"              => "4: expected: outages [all | FROM TO]"
  "watch\noutages A D"            => "4: there's no router called D"
  "watch\noutages B B"            => "4: there's no flow from B to itself"
  "expect recovery 1s"            => "3: expect needs a watch on an earlier line"
  "watch\nexpect recovery"        => "4: expected: expect recovery TIME [FROM TO]"
  "watch\nexpect calm 1s"         => "4: expected: expect recovery TIME [FROM TO]"
  "watch\nexpect recovery 1s D A" => "4: there's no router called D"
  "watch\nexpect recovery 1s A A" => "4: there's no flow from A to itself"
  "explode"                       => "3: there's no command called explode"
}

test "a line with two mistakes is refused for the one that takes priority" {
  expect complaint("link A \u{1b}c -1").starts_with("3: expected a cost ")
  expect complaint("settle\nlink A \u{1b}c").starts_with("4: links have to come before ")
  expect complaint("link \u{1b}c \u{1b}c").starts_with("3: a router's name can't have ")
  expect complaint("outages A\u{a0} # \rB").starts_with("3: U+00A0 ")
  expect complaint("outages # \rB").starts_with("3: U+000D ")
  expect parse("crash A") fails BadLine { number: 1, message: "there's no router called A" }
}

// Unicode's White_Space, less the five that separate words, and the four that have no width.
const unseen_codes: List<Text> = [
  "000B", "0085", "00A0", "1680", "2000", "2001", "2002", "2003", "2004", "2005", "2006", "2007",
  "2008", "2009", "200A", "2028", "2029", "202F", "205F", "3000", "00AD", "200B", "2060", "FEFF",
]

fn char_with(code: Str) -> Char {
  Char.of(u32(code.parse_digits(16) else panic("it's hex"))) else panic("it's a character")
}

test "an unseen character is refused by its code wherever it's pasted, except in a comment" {
  line = each("link A CD 5", "link CD A", "fail A B", "crash B", "lose 5% A B", "path A C")
  for code in unseen_codes {
    expect complaint("{line} # {char_with(code)}") == "accepted"
    for at in 0..=line.size {
      expect complaint("{line[..at]}{char_with(code)}{line[at..]}").starts_with("3: U+{code} ")
    }
  }
}

// What comments are drawn from. Those with a code begin a new line in some editors.
table Piece           | written: Str     | code: Str | is_blank: Bool {
  carriage_return     | "\r"             | "000D"    | true
  next_line           | "\u{85}"         | "0085"    | true
  line_separator      | "\u{2028}"       | "2028"    | true
  paragraph_separator | "\u{2029}"       | "2029"    | true
  spaces              | " \t\u{b}\u{c}"  | ""        | true
  pasted_spaces       | "\u{a0}\u{3000}" | ""        | true
  zero_width          | "\u{200b}"       | ""        | false
  hash                | "#"              | ""        | false
  word                | "settle"         | ""        | false
}

type Pieces = List<Piece> where it.size <= 6

test "a comment is refused just if it seems to go on to another line" (pieces: Pieces) {
  (before, line_end) = (each("", "heal "), each("", "\n", "\r\n"))
  line = "{before}#{pieces.map(piece => piece.written).join("")}{line_end}"
  if pieces.find_where(piece => piece.code != "") is some(at)
      and pieces[at..].any(piece => not piece.is_blank) {
    expect complaint(line).starts_with("3: U+{pieces[at].code} ")
  } else {
    expect parse(two_links + line).commands == parse(two_links + before).commands
  }
}

test "a name can have any other character, but for a control character" {
  unseen = unseen_codes.map(code => char_with(code))
  for code in 0..=0xffff {
    c = Char.of(code) else continue
    if c is ' ' | '#' or c.is_unsafe_to_print() or unseen.has(c) { continue }
    expect parse("link A B{c}C").topology.names == ["A", "B{c}C"]
  }
}

test "a joiner, or another spelling of a letter, makes a different router" {
  (one, other) = each(("B", "B\u{200d}"), ("\u{e9}", "e\u{301}"))
  expect parse("link {one} {other}").topology.names == [one, other]
}

test "three dots in a range aren't read as two and a decimal point" {
  expect complaint("delay 0s...8s") == "3: expected a range such as 0s..8s, but found 0s...8s"
}

test "a range has the two times that are written, or else it's refused" {
  times = [("0s", 0s), ("250ms", 250ms), ("1.5s", 1.5s), ("8s", 8s), ("1m", 1m), ("1h30m", 90m)]
  (first, shortest) = times[each(0..times.size)]
  (second, longest) = times[each(0..times.size)]
  between = each(".", "..", "...", "....", "-", ",", " .. ")
  line = "delay {first}{between}{second}"
  if between == ".." and shortest <= longest {
    expect command(line) == :set_fault(:delay(Delay { shortest, longest }), none)
  } else {
    expect complaint(line) != "accepted"
  }
}

test "a scenario can't run the clock to its end" {
  expect complaint("run 299999999h\nchaos 1h") == "accepted"
  expect complaint("run 300000000h\nwatch\nexpect recovery 1h") == "accepted"
  last = each("run 1ms", "chaos 1ms", "delay 0s..1ms A B", "run 320255973h")
  expect complaint("run 300000000h\n{last}") == "4: the times add up to more than 300000000h"
}

test "routers are numbered as they appear, and a link goes both ways" {
  topology = parse("\u{feff}# A line.\r\nlink A B\r\n\r\nlink B C 5").topology
  expect topology.names == ["A", "B", "C"]
  expect topology.links[1] == [Link { neighbor: 0, cost: 1 }, Link { neighbor: 2, cost: 5 }]
}

expect parse("settle") fails BadLine { number: 1, message: "a scenario begins with its links" }
