// How many arrivals each address has left. None of this is saved.
import addr { Addr }
import rate_limit { Bucket, BucketLimit }
import shared_state { Table, Visitor }

const allowance = BucketLimit { n: 1, per: 30s, burst: 60 }
const sweep_interval = 5s

// The library's `rate.spend` won't do, since once it's full it has addresses share a count.
pub type Arrivals {
  // By `source_of`. An address that has no row has all of its arrivals.
  buckets: Table<Addr, Bucket> = Table(),
  swept_at: MonotonicTime = MonotonicTime.distant_past(),
}

pub fn Arrivals.new() -> Arrivals { Arrivals {} }

pub fn Arrivals.visit_tables(edit self, edit visitor: Visitor) { @buckets.visit(edit visitor) }

// An IPv6 /64 counts as one address, where `Connection.source` would take in a whole /48.
fn source_of(address: Addr) -> Addr {
  match address {
    :v4(_) => address
    :v6(network, _) => :v6(network, 0)
  }
}

// Spends one of the address's arrivals. Returns false if it has none left.
pub fn Arrivals.spend(edit self, address: Addr, now: MonotonicTime) -> Bool {
  if now - @swept_at >= sweep_interval { @sweep(now) }
  source = source_of(address)
  var bucket = @buckets.get(source) else Bucket.full(allowance, now)
  if bucket.try_take(allowance, now) is :wait(_) { return false }
  @buckets.put(source, bucket)
  true
}

// Forgets the addresses that have earned all of their arrivals back.
fn Arrivals.sweep(edit self, now: MonotonicTime) {
  @buckets.retain((_, bucket) => not bucket.is_full(allowance, now))
  @swept_at = now
}
