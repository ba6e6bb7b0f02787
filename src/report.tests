import ./fixtures { triangle }
import ./messages { Request }
import ./outages { Row }
import ./tally { Tally }
import ./watch { Flow }

// No scenario can cause these, so they aren't among main's tests.
test "a broken rule is reported with the routers' names" {
  names: List<Text> = ["A", "B", "C"]
  expect forwarding_loop(Loop { destination: 0, hops: [2, 1, 2] }, names)
    == "packets for A go in a loop: C -> B -> C"
  expect unsettled(:unreachable(2, 0), names) == "C can't reach A, though they're connected"
  expect unsettled(:leftover_route(2, 0), names) == "C has a route to A, though it's cut off"
  expect unsettled(:still_busy, names) == "the network doesn't settle"
}

test "a delivered message shows how old it is" {
  request = Packet { from: 0, to: 1, message: :request(Request { destination: 2, seqno: 4 }) }
  expect happening(:delivered(request, 61.05s), ["A", "B", "C"])
    == "delivered, sent at 61.050s: A asks B for seqno 4 of C"
}

test "the end of chaos lists what's still down" {
  var simulator = triangle()
  expect damage(Damage { link_failures: 1, crashes: 2 }, simulator)
    == "chaos ends after 1 link failure and 2 crashes; nothing is down"

  simulator.set_link(2, 0, is_up: false)
  simulator.crash(1)
  expect damage(Damage { link_failures: 2, crashes: 1 }, simulator)
    == "chaos ends after 2 link failures and 1 crash; still down: link r0 r2, r1"
}

test "counts of outages have commas in a sentence, and none in the table" {
  var tally = Tally.new()
  for second in 0..2000 {
    tally.enter(if second % 2 == 0 { :unrouted } else { :cut_off }, second * 1s)
  }

  rows = [Row { flow: Flow { from: 1, to: 0 }, figures: tally.as_of(1999s) }]
  summary = Summary {
    since: 0s,
    flow_count: 9900,
    affected_count: 1200,
    available: 905,
    cut_off: CutOff { flow_count: 1500, most: 999s },
    rows,
  }

  expect outages(summary, ["A", "B"]) == """
    outages since 0.000s: 1,200 of 9,900 flows, 9.05% available; 1,500 flows cut off, for up to 999.000s
    from  to  outages  longest   began  black-holed   unrouted
    B     A      1000   1.000s  0.000s       0.000s  1000.000s
    """

  expect recovery(none, 5ms, Miss { flow_count: 1200, worst: rows[0] }, ["A", "B"])
    == "recovery within 0.005s: missed by 1,200 flows, worst B to A, out for 1.000s from 0.000s"
}
