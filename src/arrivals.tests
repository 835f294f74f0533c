fn ip(text: Str) -> Addr { addr.parse(text) else panic("not an address") }

test "an IPv6 /64 counts as one address, and no other two addresses do" {
  (one, other, is_shared) = each(
    ("2001:db8:0:2::1", "2001:db8:0:2:ffff:ffff:ffff:ffff", true),
    ("2001:db8:0:2::1", "2001:db8:0:3::1", false),
    ("192.0.2.2", "192.0.2.3", false),
    ("0.0.0.0", "::1", false),
  )
  var arrivals = Arrivals()
  now = Clock.monotonic()
  for _ in 0..60 { expect arrivals.spend(ip(one), now) }
  expect arrivals.spend(ip(other), now) == not is_shared
}

test "an address is forgotten once it has earned everything back, and no sooner" {
  var arrivals = Arrivals()
  start = Clock.monotonic()
  for _ in 0..60 { expect arrivals.spend(:v4(0), start) }
  for number in 1..=1000 { expect arrivals.spend(:v4(u32(number)), start) }

  expect arrivals.spend(:v4(0), start + 30s) and not arrivals.spend(:v4(0), start + 30s)
  expect arrivals.buckets.size() == 1
  expect arrivals.spend(:v4(1), start + 30s + 30m)
  expect arrivals.buckets.keys() == [:v4(1)]
}
