// Reads a scenario: the links of a network, and then a command on each line. README.md lists them.
part characters

import time
import ./faults { Delay, Fault, Percent }
import ./observer { Detail }
import ./routes { RouterId }
import ./safety { LinkCost }
import ./topology { Topology }
import ./watch { Flow }

pub data Scenario { topology: Topology, commands: List<Command> }

pub type Command =
  | set_link(a: RouterId, b: RouterId, is_up: Bool)
  | crash(RouterId)
  | restart(RouterId)
  | set_fault(fault: Fault, direction: (RouterId, RouterId)?)  // On every link, if it's none.
  | run(Duration)
  | chaos(Duration)
  | heal
  | settle
  | routes(RouterId?)
  | path(from: RouterId, to: RouterId)
  | trace(Detail)
  | watch
  | outages(only: Flow?, has_all_rows: Bool)
  | expect_recovery(only: Flow?, limit: Duration)

pub data BadLine { number: Int, message: Text }

type Mistake { message: Text }

// A Duration stops at about 320 million hours, where timers would fall due forever. This leaves
// room for the time that `settle` takes.
const max_time = 300_000_000h

const usages: List<Text> = [
  "link A B [COST]",
  "fail A B",
  "restore A B",
  "crash ROUTER",
  "restart ROUTER",
  "lose PERCENT% [FROM TO]",
  "repeat PERCENT% [FROM TO]",
  "delay TIME[..TIME] [FROM TO]",
  "run TIME",
  "chaos TIME",
  "heal",
  "settle",
  "routes [ROUTER]",
  "path FROM TO",
  "trace routes|messages|off",
  "watch",
  "outages [all | FROM TO]",
  "expect recovery TIME [FROM TO]",
]

pub fn parse(text: Str) -> Scenario {
  var reader = Reader { scenario: Scenario { topology: Topology.new(), commands: [] } }
  for index, line in text.trim_prefix("\u{feff}").lines() {
    reader.add(words_of(line)) catch mistake {
      fail BadLine { number: index + 1, message: mistake.message }
    }
  }

  reader.scenario
}

// The scenario so far, and what has to be remembered to check the lines that follow.
type Reader { scenario: Scenario, total_time: Duration = 0s, has_watch: Bool = false }

fn Reader.add(edit self, words: [Str]) {
  match words {
    [] => {}
    ["link", a, b] => @add_link(a, b, 1)
    ["link", a, b, cost] => @add_link(a, b, parse_cost(cost))
    else => @add_command(words)
  }
}

fn Reader.add_link(edit self, a_name: Str, b_name: Str, cost: LinkCost) {
  if not @scenario.commands.is_empty() {
    fail mistake("links have to come before the other commands")
  }

  refuse_unprintable(a_name)
  refuse_unprintable(b_name)

  edit topology = @scenario.topology
  (a, b) = (topology.router(a_name), topology.router(b_name))
  if a == b { fail mistake("{a_name} can't be linked to itself") }
  if topology.are_linked(a, b) { fail mistake("{a_name} and {b_name} are already linked") }
  topology.link(a, b, cost)
}

// A command comes after the links, and one that asks about outages comes after a `watch`.
fn Reader.add_command(edit self, words: [Str]) {
  if words is ["outages" | "expect", ..] and not @has_watch {
    fail mistake("{words[0]} needs a watch on an earlier line")
  }

  command = parse_command(words, @scenario.topology)
  if @scenario.topology.names.is_empty() { fail mistake("a scenario begins with its links") }
  @add_time(time_named(command))
  if command is :watch { @has_watch = true }
  @scenario.commands.push(command)
}

fn Reader.add_time(edit self, duration: Duration) {
  @total_time += duration
  if @total_time > max_time { fail mistake("the times add up to more than 300000000h") }
}

// A delay counts because `settle` waits for it.
fn time_named(command: Command) -> Duration {
  match command {
    :run(duration) | :chaos(duration) => duration
    :set_fault(:delay(delay), _) => delay.longest
    else => 0s
  }
}

fn parse_command(words: [Str], topology: Topology) -> Command {
  match words {
    ["fail" | "restore", a_name, b_name] => {
      (a, b) = parse_link(a_name, b_name, topology)
      :set_link(a, b, words[0] == "restore")
    }
    ["crash", name] => :crash(parse_router(name, topology))
    ["restart", name] => :restart(parse_router(name, topology))
    ["lose" | "repeat" | "delay", amount] => :set_fault(parse_fault(words[0], amount), none)
    ["lose" | "repeat" | "delay", amount, from, to] =>
      :set_fault(parse_fault(words[0], amount), parse_link(from, to, topology))
    ["run", duration] => :run(parse_time(duration))
    ["chaos", duration] => :chaos(parse_time(duration))
    ["heal"] => :heal
    ["settle"] => :settle
    ["routes"] => :routes(none)
    ["routes", name] => :routes(parse_router(name, topology))
    ["path", from, to] => :path(parse_router(from, topology), parse_router(to, topology))
    ["trace", word] if Detail.from_name(word) is some(detail) => :trace(detail)
    ["watch"] => :watch
    ["outages"] => :outages(none, has_all_rows: false)
    ["outages", "all"] => :outages(none, has_all_rows: true)
    ["outages", from, to] => :outages(parse_flow(from, to, topology), has_all_rows: true)
    ["expect", "recovery", limit] => :expect_recovery(none, parse_time(limit))
    ["expect", "recovery", limit, from, to] =>
      :expect_recovery(parse_flow(from, to, topology), parse_time(limit))
    else => {
      usage = usages.first_where(each => each.cut(' ').0 == words[0])
        else fail mistake("there's no command called {words[0]}")
      fail mistake("expected: {usage}")
    }
  }
}

fn parse_router(name: Str, topology: Topology) -> RouterId {
  topology.find(name) else fail mistake("there's no router called {name}")
}

fn parse_link(a_name: Str, b_name: Str, topology: Topology) -> (RouterId, RouterId) {
  (a, b) = (parse_router(a_name, topology), parse_router(b_name, topology))
  if not topology.are_linked(a, b) { fail mistake("{a_name} and {b_name} aren't linked") }
  (a, b)
}

fn parse_flow(from_name: Str, to_name: Str, topology: Topology) -> Flow {
  (from, to) = (parse_router(from_name, topology), parse_router(to_name, topology))
  if from == to { fail mistake("there's no flow from {from_name} to itself") }
  Flow { from, to }
}

fn parse_fault(kind: Str, amount: Str) -> Fault {
  match kind {
    "lose" => :lose(parse_percent(amount))
    "repeat" => :repeat(parse_percent(amount))
    else => :delay(parse_delay(amount))
  }
}

fn parse_cost(word: Str) -> LinkCost {
  if word.to_int() is some(number) and LinkCost.of(number) is some(cost) { return cost }
  fail mistake("expected a cost from 0 to 4294967295, but found {word}")
}

fn parse_percent(word: Str) -> Percent {
  if word.strip_suffix("%")?.to_int() is some(number) and Percent.of(number) is some(percent) {
    return percent
  }

  fail mistake("expected a whole percentage from 0% to 100%, but found {word}")
}

fn parse_delay(word: Str) -> Delay {
  if has_stray_dot(word) {
    fail mistake("expected a range such as 0s..8s, but found {word}")
  }

  (first, second) = word.cut_text("..")
  (shortest, longest) = (parse_time(first), parse_time(second else first))
  if shortest > longest { fail mistake("the shorter time comes first in {word}") }
  Delay { shortest, longest }
}

// A dot too many or too few would be read as a decimal point, as in 0s...8s or 0s.500ms.
fn has_stray_dot(range: Str) -> Bool {
  times = range.replace("..", " ")
  for at in 1..times.size {
    if times[at] == '.' and not times[at - 1].is_digit() { return true }
  }

  false
}

fn parse_time(word: Str) -> Duration {
  if time.parse_duration(word) is some(duration) and duration >= 0s { return duration }
  fail mistake("expected a time such as 250ms, 30s or 5m, but found \"{word}\"")
}

fn mistake(message: Str) -> Mistake { Mistake { message } }
