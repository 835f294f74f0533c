// How the server shares out its memory limit, which STET_MEMORY sets.
//
// Nothing is set aside. The store, the connections and the counts of arrivals all draw on the same
// memory, and the store never drops a name. So each of the other two has a fixed ceiling, which
// is what limits it on a new paddock, and a test of what's left, which takes over as the store
// grows. Both only turn newcomers away, so that those who are in needn't be cut off.
//
// Memory is full at 75% of the limit, and in danger at 87%. With a limit of 16 MB:
//
//                Ceiling                        Refused sooner if
//   The store    12 MB                          the others have taken that room
//   Connections  8 MB, for 64 of them           the guests couldn't each grow by 32 KB
//   Arrivals     1.6 MB, for 16,384 addresses   the counts take half as much as is spare
//
// News needs no share. Each of the seven places keeps about 64 KB, however many listen (news.stet).
import runtime
import serving

// With this percentage of the limit in use, the store refuses to grow, and a change that adds a row
// to a `shared_state` panics. Past the second, the runtime begins to end connections.
const full_percent = 75
const danger_percent = 87
const page_size = 4 << 10  // `serving.lasts_past` counts in these.

pub fn limit() -> Size { runtime.read(:memory_limit) else Size.largest() }

// The bytes that the store could still grow by.
pub fn spare() -> Size { max(bytes_below(full_percent), 0) }

fn bytes_below(percent: Size) -> Int {
  memory_limit = runtime.read(:memory_limit) else return Size.largest()
  memory_limit / 100 * percent - (runtime.read(:memory) else 0)
}

// ## Connections

// The listener fits as many of these as it can in half of the limit, which is four to each MB.
pub const memory_per_connection = 128 << 10

// What a guest's connection may grow by in a flood of news. A few guests can't make such a flood.
const growth_per_guest = 32 << 10
const few_guests = 10

// Whether one more may join this many guests.
pub fn has_room_beside(guests: Size) -> Bool {
  // Unlike `bytes_below`, this leaves the program's code out, as a `shared_state` does.
  if guests < few_guests { return not serving.lasts_past(full_percent, pages: 1) }
  needed = guests * growth_per_guest
  needed <= bytes_below(danger_percent) and not serving.lasts_past(full_percent, needed / page_size)
}

// ## Counts of arrivals

// An address's count takes about 100 bytes. Each needs this much of the limit, and of what's spare.
const limit_per_count = 1 << 10
const spare_per_count = 200
const min_counts = 256  // So that players can still come when nothing is spare.

pub fn max_counts(memory_limit: Size) -> Size { memory_limit / limit_per_count }

pub fn room_for_counts(spare_memory: Size) -> Size {
  max(spare_memory / spare_per_count, min_counts)
}
