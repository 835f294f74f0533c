// How much memory is left for what the server keeps.
import runtime
import serving

// With this percentage of the limit in use, the store refuses to grow.
const full_percent = 75

// The bytes that the store could still grow by.
pub fn spare() -> Size {
  limit = runtime.read(:memory_limit) else return Size.largest()
  max(limit / 100 * full_percent - (runtime.read(:memory) else 0), 0)
}

// If not, a change that adds a row to a `shared_state` panics. That leaves the program's code out
// of the count, so it can be true when nothing is spare.
pub fn may_add_row() -> Bool { not serving.lasts_past(full_percent, pages: 1) }
