// Puts what the simulator knows into words.
import unicode
import ./chaos { Damage }
import ./forwarding { Journey }
import ./messages { Packet }
import ./monitor { Loop }
import ./observer { Happening }
import ./outages { CutOff, Miss, Summary }
import ./routes { RouterId }
import ./safety { Advert }
import ./settling { Settled, Unsettled }
import ./simulator { Simulator }
import ./watch { Flow }

pub fn seconds(time: Duration) -> Text { "{time.ms() / 1000}.{(time.ms() % 1000).zero_pad(3)}s" }

// A table of these routers' routes. It leaves out the destinations that a router has no route to.
pub fn route_table(simulator: Simulator, routers: [RouterId]) -> Text {
  names = simulator.topology.names
  var rows: List<List<Text>> = [["router", "to", "via", "cost", "seqno"]]
  for id in routers {
    rows_before = rows.size
    for to, name in names {
      route = simulator.route(id, to) else continue
      rows.push([
        names[id],
        name,
        names[route.next_hop],
        "{route.advert.cost}",
        "{route.advert.seqno}",
      ])
    }

    if rows.size == rows_before {
      rows.push([names[id], if simulator.is_running(id) { "(no routes)" } else { "(down)" }])
    }
  }

  unicode.format_table(rows, [:left, :left, :left, :right, :right]).trim_end()
}

pub fn journey(journey: Journey, names: [Text]) -> Text {
  last = names[journey.hops[journey.hops.size - 1]]
  outcome = match journey.end {
    :delivered => "delivered"
    :router_down => "lost, {last} is down"
    :no_route => "lost, {last} has no route"
    :link_down(to) => "lost, the link from {last} to {names[to]} is down"
    :link_loses_everything(to) => "lost, the link from {last} to {names[to]} loses everything"
  }

  "{path(journey.hops, names)}: {outcome}"
}

pub fn outages(summary: Summary, names: [Text]) -> Text {
  flows =
    "{summary.affected_count.with_commas()} of {summary.flow_count.with_noun("flow", "flows")}"
  percent = "{summary.available / 100}.{(summary.available % 100).zero_pad(2)}%"
  headline = "outages since {seconds(summary.since)}: {flows}, {percent} available"
    + cut_off(summary.cut_off)
  if summary.rows.is_empty() { return headline }

  var rows: List<List<Text>> = [
    ["from", "to", "outages", "longest", "began", "black-holed", "unrouted"],
  ]
  for row in summary.rows {
    rows.push([
      names[row.flow.from],
      names[row.flow.to],
      "{row.figures.outages}",
      seconds(row.figures.longest),
      seconds(row.figures.began),
      seconds(row.figures.black_holed),
      seconds(row.figures.unrouted),
    ])
  }

  columns = unicode.format_table(rows, [:left, :left, :right, :right, :right, :right, :right])
  "{headline}\n{columns.trim_end()}"
}

fn cut_off(cut_off: CutOff) -> Text {
  if cut_off.flow_count == 0 { return "" }
  "; {cut_off.flow_count.with_noun("flow", "flows")} cut off, for up to {seconds(cut_off.most)}"
}

pub fn recovery(only: Flow?, limit: Duration, miss: Miss?, names: [Text]) -> Text {
  scope = if only is some(one) { " for {flow(one, names)}" } else { "" }
  verdict = match miss {
    none => "met"
    some(Miss { flow_count, worst }) =>
      "missed by {flow_count.with_noun("flow", "flows")}, worst {flow(worst.flow, names)}, "
        + "out for {seconds(worst.figures.longest)} from {seconds(worst.figures.began)}"
  }

  "recovery within {seconds(limit)}{scope}: {verdict}"
}

pub fn settled(settled: Settled) -> Text {
  connected = settled.connected_pairs.with_noun("pair", "pairs")
  "settled in {seconds(settled.took)}: {connected} connected and reachable, "
    + "{settled.cut_off_pairs.with_commas()} cut off"
}

pub fn damage(damage: Damage, simulator: Simulator) -> Text {
  names = simulator.topology.names
  failed = simulator.topology.linked_pairs().filter(((a, b)) => not simulator.is_link_up(a, b))
  crashed = simulator.topology.routers().filter(id => not simulator.is_running(id))
  down = failed.map(((a, b)) => "link {names[a]} {names[b]}") + crashed.map(id => names[id])
  "chaos ends after {damage.link_failures.with_noun("link failure", "link failures")} and "
    + "{damage.crashes.with_noun("crash", "crashes")}; "
    + if down.is_empty() { "nothing is down" } else { "still down: {down.join(", ")}" }
}

pub fn unsettled(problem: Unsettled, names: [Text]) -> Text {
  match problem {
    :still_busy => "the network doesn't settle"
    :unreachable(from, to) => "{names[from]} can't reach {names[to]}, though they're connected"
    :leftover_route(from, to) => "{names[from]} has a route to {names[to]}, though it's cut off"
  }
}

pub fn forwarding_loop(found: Loop, names: [Text]) -> Text {
  "packets for {names[found.destination]} go in a loop: {path(found.hops, names)}"
}

pub fn happening(happening: Happening, names: [Text]) -> Text {
  match happening {
    :link_changed(a, b, true) => "link {names[a]} {names[b]} is restored"
    :link_changed(a, b, false) => "link {names[a]} {names[b]} fails"
    :crashed(id) => "{names[id]} crashes"
    :restarted(id) => "{names[id]} restarts"
    :route_changed(id, to, none) => "{names[id]} has no route to {names[to]}"
    :route_changed(id, to, some(route)) =>
      "{names[id]} reaches {names[to]} via {names[route.next_hop]} {advert(route.advert)}"
    :delivered(sent, sent_at) => "delivered, sent at {seconds(sent_at)}: {packet(sent, names)}"
    :lost(sent) => "lost: {packet(sent, names)}"
  }
}

fn packet(packet: Packet, names: [Text]) -> Text {
  (from, to) = (names[packet.from], names[packet.to])
  match packet.message {
    :request(request) =>
      "{from} asks {to} for seqno {request.seqno} of {names[request.destination]}"
    :update(adverts, _) if adverts.is_empty() => "{from} tells {to} it doesn't hear {to}"
    :update(adverts, _) => {
      var offers = List<Text>()
      for destination, item in adverts {
        if item is some(offer) { offers.push("{names[destination]} {advert(offer)}") }
      }

      "{from} tells {to} it reaches {offers.join(", ")}"
    }
  }
}

fn advert(advert: Advert) -> Text { "(cost {advert.cost}, seqno {advert.seqno})" }

fn flow(flow: Flow, names: [Text]) -> Text { "{names[flow.from]} to {names[flow.to]}" }

fn path(hops: [RouterId], names: [Text]) -> Text { hops.map(id => names[id]).join(" -> ") }
