import ./messages { Message }

// The router under test is number 1. Its neighbors are 0 and 2, at a cost of 1 and 5.
const links: List<Link> = [Link { neighbor: 0, cost: 1 }, Link { neighbor: 2, cost: 5 }]

fn advert(seqno: u8, cost: u8) -> Advert { Advert { seqno, cost } }

// A router that has just sent its first updates.
fn started() -> Router {
  var router = Router.boot(1, links, Saved { records: [none, none, none] }, 0s)
  _ = router.wake(0s)
  router
}

// Gives the router an update whose only item is about destination 0.
fn Router.hear(edit self, from: RouterId, offer: Advert?, now: Duration) {
  expect @receive(telling(from, 1, [offer, none, none]), now).is_empty()
}

fn Router.next_hop(self) -> RouterId? { @entries[0].route?.next_hop }

test "a new router sends each neighbor an update that offers nothing, and then waits" {
  var router = Router.boot(1, links, Saved { records: [none, none, none] }, 7s)
  expect router.wake_at == 7s

  message = Message.update(Frozen.of([]), Stamp { start: 0, round: 1 })
  expect router.wake(7s) == [Packet { from: 1, to: 0, message }, Packet { from: 1, to: 2, message }]
  expect router.wake_at == 11s
}

fn telling(
  from: RouterId,
  to: RouterId,
  take adverts: List<Advert?>,
  start: Int = 0,
  round: Int = 1,
) -> Packet {
  Packet { from, to, message: :update(Frozen.of(adverts), Stamp { start, round }) }
}

const only_itself: List<Advert?> = [none, advert(0, 0), none]

test "any update makes a neighbor heard, which is news the first time" {
  var router = started()
  _ = router.receive(telling(2, 1, []), 1s)
  expect router.wake_at == 1.1s
  expect router.wake(1.1s) == [telling(1, 0, [], round: 2), telling(1, 2, only_itself, round: 2)]

  _ = router.receive(telling(2, 1, []), 2s)
  expect router.wake_at == 5.1s
}

test "a neighbor is heard until it's dropped as silent, and hearing it again is news" {
  var router = started()
  _ = router.receive(telling(0, 1, []), 1s)
  _ = router.receive(telling(0, 1, []), 2s)
  expect router.wake(15.999s)[0] == telling(1, 0, only_itself, round: 2)
  expect router.wake(16s)[0] == telling(1, 0, [], round: 3)

  _ = router.receive(telling(0, 1, []), 17s)
  expect router.wake_at == 17.1s
  expect router.wake(17.1s)[0] == telling(1, 0, only_itself, round: 4)
}

test "a request is answered, but doesn't make its sender heard" {
  var router = started()
  _ = router.receive(asking(2, 1, 1, 3), 1s)
  expect router.advert(1) == advert(3, 0)
  expect router.wake(1.1s) == [telling(1, 0, [], round: 2), telling(1, 2, [], round: 2)]
}

test "a route is dropped when its next hop no longer hears the router" {
  var router = started()
  router.hear(0, advert(0, 0), 1s)
  _ = router.receive(telling(0, 1, []), 2s)
  expect router.next_hop() is none
}

test "news is passed on soon, and a repeat isn't news" {
  var router = started()
  router.hear(0, advert(3, 0), 1s)
  expect router.wake_at == 1.1s
  expect router.wake(1.1s)[0] == telling(1, 0, [advert(3, 1), advert(0, 0), none], round: 2)

  router.hear(0, advert(3, 0), 2s)
  expect router.wake_at == 5.1s
}

test "a route is dropped when its next hop withdraws it" {
  var router = started()
  router.hear(0, advert(0, 0), 1s)
  router.hear(0, none, 2s)
  expect router.next_hop() is none
}

test "a route is dropped after 14 seconds of silence" {
  var router = started()
  router.hear(0, advert(0, 0), 1s)
  _ = router.wake(14.999s)
  expect router.next_hop() == 0
  _ = router.wake(15s)
  expect router.next_hop() is none
}

test "an overtaken update changes no route, but its sender is still heard" {
  var router = started()
  _ = router.receive(telling(0, 1, [advert(0, 0), none, none], start: 2, round: 2), 1s)
  _ = router.wake(9s)
  (start, round) = each((2, 1), (1, 99))
  _ = router.receive(telling(0, 1, [], start, round), 10s)
  expect router.wake_at == 13s

  _ = router.wake(23.999s)
  expect router.next_hop() == 0
}

test "after a silence, a repeat of the newest update brings a route back, and an older doesn't" {
  var router = started()
  offers: List<Advert?> = [advert(0, 0), none, none]
  _ = router.receive(telling(0, 1, offers, round: 2), 1s)
  _ = router.wake(15s)

  _ = router.receive(telling(0, 1, offers, round: 1), 16s)
  expect router.next_hop() is none and router.wake_at == 16.1s
  _ = router.receive(telling(0, 1, offers, round: 2), 16s)
  expect router.next_hop() == 0
}

test "a stranger's update is ignored" {
  var router = started()
  router.hear(9, advert(0, 0), 1s)
  expect router.next_hop() is none
}

test "a router never takes a route to itself" {
  var router = started()
  _ = router.receive(telling(0, 1, [none, advert(9, 1), none]), 1s)
  expect router.entries[1].route is none
}

test "a restarted router turns down an echo of the route that it used to have" {
  var router = started()
  router.hear(0, advert(0, 0), 1s)

  router = Router.boot(1, links, router.saved(), 2s)
  expect router.next_hop() is none
  router.hear(2, advert(0, 6), 3s)
  expect router.next_hop() is none
  router.hear(0, advert(0, 0), 4s)
  expect router.next_hop() == 0
}

fn asking(from: RouterId, to: RouterId, destination: RouterId, seqno: Seqno) -> Packet {
  Packet { from, to, message: :request(Request { destination, seqno }) }
}

fn Router.asks(edit self, now: Duration) -> List<Packet> {
  @wake(now).filter(packet => packet.message is :request(_))
}

test "a router with only unsafe offers keeps asking until a fresher number comes" {
  var router = started()
  router.hear(0, advert(3, 0), 1s)
  router.hear(2, advert(3, 4), 1s)
  expect router.asks(1.1s).is_empty()

  router.hear(0, none, 2s)
  expect router.asks(2.1s) == [asking(1, 2, 0, 4)]
  expect router.asks(2.2s).is_empty()
  expect router.asks(6.1s) == [asking(1, 2, 0, 4)]

  router.hear(2, advert(4, 4), 7s)
  expect router.next_hop() == 2 and router.asks(7.1s).is_empty()
}

test "a router with no offers has nobody to ask" {
  var router = started()
  router.hear(0, advert(3, 0), 1s)
  router.hear(0, none, 2s)
  expect router.asks(2.1s).is_empty()
}

test "a router keeps its route while it asks about a cheaper one" {
  var router = Router.boot(1, links, Saved { records: [advert(3, 2), none, none] }, 0s)
  router.hear(2, advert(3, 1), 1s)
  router.hear(0, advert(3, 2), 1s)
  expect router.asks(1.1s) == [asking(1, 0, 0, 4)]
  expect router.next_hop() == 2
}

test "a request goes to the next hop, and isn't repeated for two seconds" {
  var router = started()
  expect router.receive(asking(2, 1, 0, 4), 1s).is_empty()

  router.hear(0, advert(3, 0), 1s)
  expect router.receive(asking(2, 1, 0, 4), 1s) == [asking(1, 0, 0, 4)]
  expect router.receive(asking(2, 1, 0, 4), 1s).is_empty()
  _ = router.wake(1.1s)
  expect router.receive(asking(2, 1, 0, 4), 2.999s).is_empty()
  expect router.receive(asking(2, 1, 0, 4), 3s) == [asking(1, 0, 0, 4)]
}

test "a request for a higher number, or to another neighbor, doesn't have to wait" {
  var router = started()
  router.hear(0, advert(3, 0), 1s)
  expect router.receive(asking(2, 1, 0, 4), 1s) == [asking(1, 0, 0, 4)]
  expect router.receive(asking(2, 1, 0, 5), 1s) == [asking(1, 0, 0, 5)]

  router.hear(0, none, 1s)
  router.hear(2, advert(3, 4), 1s)
  expect router.asks(1.1s) == [asking(1, 2, 0, 4)]
}

test "a router whose route is fresh enough answers a request itself" {
  var router = started()
  router.hear(0, advert(4, 0), 1s)
  _ = router.wake(1.1s)
  expect router.receive(asking(2, 1, 0, 4), 2s).is_empty()
  expect router.wake_at == 2.1s
}

test "a destination raises its number once, and a late request or a restart doesn't lower it" {
  var router = started()
  for seqno in [1, 2, 2, 1] { expect router.receive(asking(2, 1, 1, seqno), 1s).is_empty() }
  expect router.wake_at == 1.1s

  router = Router.boot(1, links, router.saved(), 2s)
  router.hear(0, none, 2s)
  expect router.wake(2s)[0] == telling(1, 0, [none, advert(2, 0), none], start: 1)
}
