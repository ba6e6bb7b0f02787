// The acceptance rule, which is what keeps loops out.
//
// For each destination, a router remembers its record: the best advertisement that it has ever been
// able to make. Whatever depends on this router is worse than that record, since passing a route on
// keeps its number and adds to its cost. So an advertisement that beats the record can't lead back.

// Sequence numbers only grow. They have 63 bits, so they never need to wrap.
pub type Seqno = Int where it >= 0
pub type Cost = Int where it >= 0

// A free link would let two routers each be as good as the other.
pub type LinkCost = Int where 1 <= it <= 0xffff_ffff

// What a router says of one destination: "as of its number `seqno`, I reach it at this cost".
pub data Advert { seqno: Seqno, cost: Cost }

// A fresher number always wins, and with the same number, the lower cost does.
pub fn Advert.beats(self, other: Advert) -> Bool {
  @seqno > other.seqno or (@seqno == other.seqno and @cost < other.cost)
}

// What a router can advertise if it follows this advertisement across a link.
pub fn Advert.across(self, link_cost: LinkCost) -> Advert {
  Advert { seqno: @seqno, cost: @cost + link_cost }
}

// A router with no record has never advertised the destination, so nothing can depend on it.
pub fn is_safe(advert: Advert, record: Advert?) -> Bool {
  if record is some(best) { advert.beats(best) } else { true }
}

// The record of a router that is about to make this advertisement.
pub fn improved(record: Advert?, advert: Advert) -> Advert {
  // What was unsafe stays unsafe, and an echo of the new advertisement is unsafe too.
  claim every other: Advert {
    is_safe(other, result) == (is_safe(other, record) and other.beats(advert))
  }

  if record is some(best) and best.beats(advert) { best } else { advert }
}

// The number to ask for, so that a route at this cost becomes safe.
pub fn seqno_needed(cost: Cost, record: Advert) -> Seqno {
  // It's the lowest number that will do, so the destination isn't made to raise its own for
  // nothing.
  claim every seqno: Seqno { is_safe(Advert { seqno, cost }, record) == (seqno >= result) }

  if cost < record.cost { record.seqno } else { record.seqno + 1 }
}
