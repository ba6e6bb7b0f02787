// The acceptance rule, which is what keeps loops out.
//
// For each destination, a router remembers its record: the best advertisement that it has ever been
// able to make. Whatever depends on this router is worse than that record, since passing a route on
// keeps its number and adds to its cost, or else to its depth. So an advertisement that beats the
// record can't lead back.

// Sequence numbers only grow. They have 63 bits, so they never need to wrap.
pub type Seqno = Int where it >= 0
pub type Cost = Int where it >= 0
pub type LinkCost = Int where 0 <= it <= 0xffff_ffff

// Across a free link, which costs 0, a router has the same cost as its next hop, and each could
// seem as good as the other. So it's one deeper, and across any other link its depth is 0. Depth
// only decides what's safe. It's no part of a cost, breaks no tie between routes, and is never
// printed.
pub type Depth = Int where it >= 0

// What a router says of one destination: "as of its number `seqno`, I reach it at this cost".
pub data Advert { seqno: Seqno, cost: Cost, depth: Depth = 0 }

// A fresher number always wins, then a lower cost does, and then a lower depth.
pub fn Advert.beats(self, other: Advert) -> Bool {
  if @seqno != other.seqno { return @seqno > other.seqno }
  @cost < other.cost or (@cost == other.cost and @depth < other.depth)
}

// What a router can advertise if it follows this advertisement across a link.
pub fn Advert.across(self, link_cost: LinkCost) -> Advert {
  claim @beats(result)

  depth = if link_cost == 0 { @depth + 1 } else { 0 }
  Advert { seqno: @seqno, cost: @cost + link_cost, depth }
}

// While a router's number and cost are its record's, so is its depth. Otherwise a change that
// nobody could see would be sent on as news, and be traced as a change of route.
pub fn Advert.at_recorded_depth(self, record: Advert?) -> Advert {
  if record is some(best) and best.seqno == @seqno and best.cost == @cost { best } else { self }
}

// A router with no record has never advertised the destination, so nothing can depend on it.
pub fn is_safe(advert: Advert, record: Advert?) -> Bool {
  if record is some(best) { advert.beats(best) } else { true }
}

// The record of a router that is about to make this advertisement.
pub fn improved(record: Advert?, advert: Advert) -> Advert {
  // What was unsafe stays unsafe, and an echo of the new advertisement is unsafe too.
  claim every other: Advert {
    is_safe(other, result) == (is_safe(other, record) and other.beats(advert))
  }

  if record is some(best) and best.beats(advert) { best } else { advert }
}

// The number to ask for, so that an offer at this cost and depth becomes safe.
pub fn seqno_needed(offer: Advert, record: Advert) -> Seqno {
  // It's the lowest number that will do, so the destination isn't made to raise its own for
  // nothing.
  claim every seqno: Seqno {
    is_safe(Advert { ..offer, seqno }, record) == (seqno >= result)
  }

  if (offer.cost, offer.depth) < (record.cost, record.depth) {
    record.seqno
  } else {
    record.seqno + 1
  }
}
