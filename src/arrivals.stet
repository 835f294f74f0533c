// How many arrivals each address has left. None of this is saved.
import addr { Addr }
import rate_limit { Bucket, BucketLimit }
import shared_state { Table, Visitor }

const allowance = BucketLimit { n: 1, per: 30s, burst: 60 }
const sweep_interval = 5s

// A row takes about 100 bytes, and twice that as it's swept, so most memory is left for the game.
const memory_per_row = 1 << 10

pub type Refusal = too_many_arrivals | too_many_addresses

// The library's `rate.spend` won't do, since once it's full it has addresses share a count.
pub type Arrivals {
  // By `source_of`. An address that has no row has all of its arrivals.
  buckets: Table<Addr, Bucket> = Table(),
  swept_at: MonotonicTime = MonotonicTime.distant_past(),
  max_rows: Size,
}

pub fn Arrivals.new(memory_limit: Size) -> Arrivals {
  Arrivals { max_rows: memory_limit / memory_per_row }
}

pub fn Arrivals.visit_tables(edit self, edit visitor: Visitor) { @buckets.visit(edit visitor) }

// An IPv6 /64 counts as one address, where `Connection.source` would take in a whole /48.
fn source_of(address: Addr) -> Addr {
  match address {
    :v4(_) => address
    :v6(network, _) => :v6(network, 0)
  }
}

// Spends one of the address's arrivals. If it can't, it returns the reason.
pub fn Arrivals.spend(edit self, address: Addr, now: MonotonicTime) -> Refusal? {
  if now - @swept_at >= sweep_interval { @sweep(now) }
  source = source_of(address)

  // Dropping another row to make room would give that address its arrivals back early.
  if not @buckets.has(source) and @buckets.size() >= @max_rows { return :too_many_addresses }

  var bucket = @buckets.get(source) else Bucket.full(allowance, now)
  if bucket.try_take(allowance, now) is :wait(_) { return :too_many_arrivals }
  @buckets.put(source, bucket)
  none
}

// Forgets the addresses that have earned all of their arrivals back.
fn Arrivals.sweep(edit self, now: MonotonicTime) {
  @buckets.retain((_, bucket) => not bucket.is_full(allowance, now))
  @swept_at = now
}
