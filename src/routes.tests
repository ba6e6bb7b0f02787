// Every test here is about destination 0.
fn offering(id: RouterId, link_cost: LinkCost, seqno: u8, cost: u8) -> Neighbor {
  Neighbor { id, link_cost, adverts: Frozen.of([Advert { seqno, cost }]) }
}

test "the cheapest offer wins, counting the link and not the number" {
  var entry = Entry.without_route(none)
  expect entry.choose([offering(1, 9, 7, 1), offering(2, 1, 6, 4), offering(3, 2, 7, 4)], 0)
  expect entry.route?.next_hop == 2
  expect entry.record == Advert { seqno: 6, cost: 5 }
}

test "a tie goes to the current next hop" {
  current = each(1, 2)
  var entry = Entry.without_route(none)
  _ = entry.choose([offering(current, 1, 0, 4)], 0)
  expect not entry.choose([offering(1, 1, 0, 4), offering(2, 1, 0, 4)], 0)
  expect entry.route?.next_hop == current
}

test "any other tie goes to the link that was declared first" {
  var entry = Entry.without_route(none)
  _ = entry.choose([offering(2, 1, 0, 4), offering(1, 2, 0, 3), offering(3, 1, 0, 4)], 0)
  expect entry.route?.next_hop == 2
}

test "an unsafe offer isn't worth asking about if the route is as cheap" {
  var entry = Entry.without_route(Advert { seqno: 0, cost: 3 })
  neighbors = [offering(1, 1, 0, 4), offering(2, 3, 0, 2)]
  _ = entry.choose(neighbors, 0)
  expect entry.route?.next_hop == 2 and entry.need(neighbors, 0) is none
}

test "no route is better than an unsafe one, until a fresher number comes" {
  var entry = Entry.without_route(none)
  _ = entry.choose([offering(1, 1, 0, 0)], 0)

  expect entry.choose([Neighbor { id: 1, link_cost: 1 }, offering(2, 1, 0, 2)], 0)
  expect entry.route is none and entry.record == Advert { seqno: 0, cost: 1 }

  expect entry.choose([offering(2, 1, 1, 2)], 0)
  expect entry.route?.next_hop == 2 and entry.record == Advert { seqno: 1, cost: 3 }
}

test "a route that gets dearer leaves the record as it was" {
  var entry = Entry.without_route(Advert { seqno: 0, cost: 5 })
  _ = entry.choose([offering(1, 10, 0, 4)], 0)
  expect entry.route?.advert == Advert { seqno: 0, cost: 14 }
  expect entry.record == Advert { seqno: 0, cost: 5 }
}

fn offering_at_depth(id: RouterId, link_cost: LinkCost, cost: u8, depth: u8) -> Neighbor {
  Neighbor { id, link_cost, adverts: Frozen.of([Advert { seqno: 0, cost, depth }]) }
}

test "depth breaks no tie" {
  deep = offering_at_depth(1, 0, 4, 9)
  shallow = each(offering_at_depth(2, 0, 4, 0), offering_at_depth(2, 4, 0, 0))
  var entry = Entry.without_route(none)
  _ = entry.choose([deep, shallow], 0)
  expect entry.route?.next_hop == 1

  expect not entry.is_affected_by(shallow, 0)
  _ = entry.choose([shallow, deep], 0)
  expect entry.route?.next_hop == 1
}

test "an echo across a free link is turned down, though it costs no more than the record" {
  var entry = Entry.without_route(none)
  _ = entry.choose([offering_at_depth(1, 0, 0, 0)], 0)

  neighbors = [Neighbor { id: 1, link_cost: 0 }, offering_at_depth(2, 0, 0, 2)]
  _ = entry.choose(neighbors, 0)
  expect entry.route is none and entry.need(neighbors, 0) == Need { neighbor: 2, seqno: 1 }
}
