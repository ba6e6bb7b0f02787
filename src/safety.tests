fn advert(seqno: Seqno, cost: Cost) -> Advert { Advert { seqno, cost } }

test is_safe {
  advert(0, 900), none         => true
  advert(3, 4), advert(3, 5)   => true
  advert(3, 5), advert(3, 5)   => false
  advert(3, 6), advert(3, 5)   => false
  advert(4, 900), advert(3, 5) => true
  advert(2, 0), advert(3, 5)   => false
}

test improved {
  none, advert(3, 5)         => advert(3, 5)
  advert(3, 5), advert(3, 4) => advert(3, 4)
  advert(3, 5), advert(3, 9) => advert(3, 5)
  advert(3, 5), advert(4, 9) => advert(4, 9)
}

test seqno_needed {
  4, advert(3, 5) => 3
  5, advert(3, 5) => 4
}

test "a router's own advertisement is never safe when it comes back" (
  earlier: Advert?,
  seqno: Seqno,
  cost: u32,
  link_cost: LinkCost,
) {
  sent = advert(seqno, cost)
  expect not is_safe(sent.across(link_cost), improved(earlier, sent))
}
