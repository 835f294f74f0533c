// Has this many new addresses give a name and leave, a millisecond apart. Returns how many were
// welcomed, and the others have to be told that it's full.
fn rush(first: Int, count: Int, start: MonotonicTime) -> Int {
  var welcomed = 0
  for done in 0..count {
    admission = admit("passer", :v4(u32(first + done)), start + 1ms * done)
    expect admission is :welcome | :turned_away(:full)
    if admission is :welcome {
      shared_state.change(Present, (here, _) => here.leave("passer"))
      welcomed += 1
    }
  }

  welcomed
}

test "after a rush that filled the paddock, newcomers are welcomed"
    with Present = paddock.new(), Gate = arrivals.Arrivals(16 << 20) {
  start = Clock.monotonic()
  expect rush(0, 17_000, start) == 16 << 10
  expect rush(17_000, 300, start + 17s + 45s) == 300
}

test "however many rushes have been, one that's 30 seconds over leaves all the room free" (
  sizes: List<u8>,
) with Present = paddock.new(), Gate = arrivals.Arrivals(100 << 10) {
  var first = 0, start = Clock.monotonic()
  for size in sizes.first_items(8) {
    expect rush(first, size, start) == min(Int(size), 100)
    first += size
    start += 1ms * Int(size) + 30s
  }
}
