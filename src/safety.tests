fn advert(seqno: Seqno, cost: Cost, depth: Depth = 0) -> Advert { Advert { seqno, cost, depth } }

test is_safe {
  advert(0, 900), none             => true
  advert(3, 4), advert(3, 5)       => true
  advert(3, 5), advert(3, 5)       => false
  advert(3, 6), advert(3, 5)       => false
  advert(4, 900), advert(3, 5)     => true
  advert(2, 0), advert(3, 5)       => false
  advert(3, 5, 1), advert(3, 5, 2) => true
  advert(3, 5, 2), advert(3, 5, 2) => false
  advert(3, 4, 900), advert(3, 5)  => true
  advert(3, 6), advert(3, 5, 900)  => false
  advert(4, 5, 900), advert(3, 5)  => true
}

test improved {
  none, advert(3, 5)         => advert(3, 5)
  advert(3, 5), advert(3, 4) => advert(3, 4)
  advert(3, 5), advert(3, 9) => advert(3, 5)
  advert(3, 5), advert(4, 9) => advert(4, 9)
}

test seqno_needed {
  advert(0, 4), advert(3, 5)       => 3
  advert(0, 5), advert(3, 5)       => 4
  advert(0, 5, 1), advert(3, 5, 2) => 3
  advert(0, 5, 2), advert(3, 5, 2) => 4
}

test "a router's own advertisement is never safe when it comes back" (
  earlier: Advert?,
  seqno: Seqno,
  cost: u32,
  depth: u32,
  link_cost: LinkCost,
) {
  sent = advert(seqno, cost, depth)
  expect not is_safe(sent.across(each(0, link_cost)), improved(earlier, sent))
}
