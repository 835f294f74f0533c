const ample_memory = Size.largest()

fn ip(text: Str) -> Addr { addr.parse(text) else panic("not an address") }

test "an IPv6 /64 counts as one address, and no other two addresses do" {
  (one, other, is_shared) = each(
    ("2001:db8:0:2::1", "2001:db8:0:2:ffff:ffff:ffff:ffff", true),
    ("2001:db8:0:2::1", "2001:db8:0:3::1", false),
    ("192.0.2.2", "192.0.2.3", false),
    ("0.0.0.0", "::1", false),
  )
  var arrivals = Arrivals(1 << 20)
  now = Clock.monotonic()
  for _ in 0..60 { expect arrivals.spend(ip(one), now, ample_memory) is none }
  expect arrivals.spend(ip(other), now, ample_memory)
    == if is_shared { some(:too_many_arrivals) } else { none }
}

test "an address is forgotten once it has earned everything back, and no sooner" {
  var arrivals = Arrivals(1 << 20)
  start = Clock.monotonic()
  for _ in 0..60 { expect arrivals.spend(:v4(0), start, ample_memory) is none }
  for number in 1..=1000 {
    expect arrivals.spend(:v4(u32(number)), start, ample_memory) is none
  }

  arrivals.sweep(start + 29s)
  expect arrivals.restored_at.size == 1001
  arrivals.sweep(start + 30s)
  expect arrivals.spend(:v4(0), start + 30s, ample_memory) is none
  expect arrivals.spend(:v4(0), start + 30s, ample_memory) == :too_many_arrivals
  expect arrivals.restored_at.size == 1
  arrivals.sweep(start + 30s + 30m)
  expect arrivals.spend(:v4(1), start + 30s + 30m, ample_memory) is none
  expect arrivals.restored_at.keys() == [:v4(1)]
}

test "with no room for more counts, a new address waits, and those that are counted go on" {
  var arrivals = Arrivals(3 << 10)
  start = Clock.monotonic()
  for _ in 0..60 { expect arrivals.spend(:v4(0), start, ample_memory) is none }
  for number in 1..1000 {
    refusal = arrivals.spend(:v4(u32(number)), start, ample_memory)
    expect refusal == if number < 3 { none } else { some(:full) }
  }

  expect arrivals.spend(:v4(0), start, ample_memory) == :too_many_arrivals
  expect arrivals.spend(:v4(1), start, ample_memory) is none
  arrivals.sweep(start + 30s)
  expect arrivals.spend(:v4(999), start + 30s, ample_memory) is none
}

test "with little memory spare, there's room for fewer counts, but always for 256" {
  (spare_memory, room) = each((0, 256), (100_000, 500), (1 << 20, 1024))
  var arrivals = Arrivals(1 << 20)
  now = Clock.monotonic()
  for number in 0..1100 {
    refusal = arrivals.spend(:v4(u32(number)), now, spare_memory)
    expect refusal == if number < room { none } else { some(:full) }
  }

  expect arrivals.spend(:v4(0), now, spare_memory: 0) is none
}
