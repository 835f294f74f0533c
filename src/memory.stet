// How much memory is left for what the server keeps.
import runtime
import serving

// With this percentage of the limit in use, the store refuses to grow, and a change that adds a row
// to a `shared_state` panics. Past the second, the runtime begins to end connections.
const full_percent = 75
const danger_percent = 87
const page_size = 4 << 10

// What a guest's connection may grow by in a flood of news. A few guests can't make such a flood.
const memory_per_guest = 32 << 10
const few_guests = 10

// The bytes that the store could still grow by.
pub fn spare() -> Size { max(bytes_below(full_percent), 0) }

// Whether one more may join this many guests.
pub fn has_room_beside(guests: Size) -> Bool {
  // Unlike `bytes_below`, this leaves the program's code out, as a `shared_state` does.
  if guests < few_guests { return not serving.lasts_past(full_percent, pages: 1) }
  needed = guests * memory_per_guest
  needed <= bytes_below(danger_percent) and not serving.lasts_past(full_percent, needed / page_size)
}

fn bytes_below(percent: Size) -> Int {
  limit = runtime.read(:memory_limit) else return Size.largest()
  limit / 100 * percent - (runtime.read(:memory) else 0)
}
