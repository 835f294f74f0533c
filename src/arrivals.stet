// How many arrivals each address has left. None of this is saved.
import addr { Addr }
import ./budget

const burst = 60
const time_to_earn_one = 30s
const sweep_interval = 1s

pub type Refusal = too_many_arrivals | full

// This is edited in place, since a change to a `shared_state` would take memory to drop a count.
// So a panic in one of these methods would end the server.
pub shared port Gate = Arrivals { sweep, spend }

// The library's `rate.spend` won't do, since once it's full it has addresses share a count.
pub type Arrivals {
  // When each address will have earned all of its arrivals back, by `source_of`.
  restored_at: Map<Addr, MonotonicTime> = Map(),
  swept_at: MonotonicTime = MonotonicTime.distant_past(),
  max_rows: Size,
}
  claim @restored_at.size <= @max_rows
  claim every method except [sweep] { @swept_at == old @swept_at }

pub fn Arrivals.new(memory_limit: Size) -> Arrivals {
  Arrivals { max_rows: budget.max_counts(memory_limit) }
}

fn Arrivals.row_limit(self, spare_memory: Size) -> Size {
  min(@max_rows, budget.room_for_counts(spare_memory))
}

// An IPv6 /64 counts as one address, where `Connection.source` would take in a whole /48.
fn source_of(address: Addr) -> Addr {
  match address {
    :v4(_) => address
    :v6(network, _) => :v6(network, 0)
  }
}

spec fn is_same_source(one: Addr, other: Addr) -> Bool {
  one == other or (one is :v6(network, _) and other is :v6(others, _) and network == others)
}

// How long the address still needs, at this time, to earn back the arrivals that it has made.
spec fn Arrivals.debt(self, address: Addr, time: MonotonicTime) -> Duration {
  max((@restored_at.get(source_of(address)) else time) - time, 0s)
}

// Spends one of the address's arrivals. If it can't, it returns the reason.
pub fn Arrivals.spend(
  edit self,
  address: Addr,
  now: MonotonicTime,
  spare_memory: Size,
) -> Refusal? {
  spec owed = (old self).debt(address, now)
  spec has_time = now + 1h < MonotonicTime.distant_future()  // That's 18,000 years away.

  // An address is told that it has none left exactly when it has yet to earn back all 60.
  claim if has_time { (result == :too_many_arrivals) == (owed > 59 * 30s) }

  // A new address is refused exactly when the room is all in use, and the counts never outgrow it.
  spec room = min(old @max_rows, max(spare_memory / 200, 256))
  claim (result == :full)
    == (not (old @restored_at).has(source_of(address)) and old @restored_at.size >= room)
  claim @restored_at.size <= max(room, old @restored_at.size)

  // An arrival takes 30 seconds to earn back. Nobody else pays for it, and a refusal is free.
  claim every other: Addr {
    every time: MonotonicTime {
      is_charged = result is none and is_same_source(other, address)
      expected = if is_charged {
        max(owed + 30s - (time - now), 0s)
      } else {
        (old self).debt(other, time)
      }

      if has_time and time >= now { @debt(other, time) == expected }
    }
  }

  source = source_of(address)

  // Dropping another row to make room would give that address its arrivals back early.
  if not @restored_at.has(source) and @restored_at.size >= @row_limit(spare_memory) { return :full }

  restored_at = max(@restored_at.get(source) else now, now) + time_to_earn_one
  if restored_at - now > time_to_earn_one * burst { return :too_many_arrivals }
  @restored_at.put(source, restored_at)
  none
}

// Forgets the addresses that have earned all of their arrivals back, and frees their memory.
pub fn Arrivals.sweep(edit self, now: MonotonicTime) {
  claim every address: Addr {
    every time: MonotonicTime {
      if time >= now { @debt(address, time) == (old self).debt(address, time) }
    }
  }

  // No address takes up room for more than a second after that.
  claim if now - old @swept_at >= 1s {
    every _, restored_at in @restored_at { restored_at > now }
  }

  // A sweep that's skipped doesn't put the next one off, so steady arrivals can't starve it.
  claim @swept_at == if now - old @swept_at >= 1s { now } else { old @swept_at }

  if now - @swept_at < sweep_interval { return }
  @restored_at.retain((_, restored_at) => restored_at > now)
  @restored_at.shrink_to_fit()
  @swept_at = now
}

// Whoever tries to arrive and whenever, one address gets in 60 times at most, and once more for
// each 30 seconds since the first try. Nothing calls this, and it's here for its claim.
pub fn stays_within_limit(
  take arrivals: Arrivals,
  tries: [(Addr, MonotonicTime, Size)],
  watched: Addr,
) -> Bool {
  require every i in 1..tries.size { tries[i - 1].1 <= tries[i].1 }
  require every (_, time, _) in tries { time + 1h < MonotonicTime.distant_future() }
  claim result

  (_, start, _) = tries.first() else return true
  var welcomed = 0, latest = copy start
  for done, (address, now, spare_memory) in tries {
    invariant latest == tries[max(done - 1, 0)].1 and latest >= start and welcomed >= 0

    // Each arrival has added 30 seconds of debt, which only the passing of time takes away.
    invariant welcomed * 30_000_000
      <= (latest - start).micros() + arrivals.debt(watched, latest).micros()

    arrivals.sweep(now)
    if arrivals.spend(address, now, spare_memory) is none
        and source_of(address) == source_of(watched) {
      welcomed += 1
    }

    latest = now
  }

  welcomed <= 60 + (latest - start).seconds() / 30
}
