// Calls, and the limit on a crowd's noise.
part of paddock

// A call that more than `small_audience` would hear costs its place one token for each of them.
const small_audience = 100
const noise_limit = BucketLimit { n: 5_000, per: 1s, burst: 50_000 }

// Tells the others where the caller is, and returns how many heard. Returns none if it's too noisy
// there, since sending each of a crowd's calls to all of it would hold everyone up.
pub fn Paddock.call(edit self, edit tx: Tx, caller: Str, text: Str, now: MonotonicTime) -> Size? {
  // A small audience, such as a class, never has a call refused. Nobody is sent one that was.
  claim if (old self).audience_size(caller, (old self).place_of(caller)) <= 100 {
    result is not none
  }

  claim (result is none) == (Paddock.tell never called)

  place = @place_of(caller)
  listeners = @audience_size(caller, place)
  if listeners > small_audience {
    edit bucket = @noise.get_or_insert(place, Bucket.full(noise_limit, now))
    cost = min(listeners, noise_limit.burst)
    decision = bucket.try_take_many(noise_limit, now, cost) catch _ { panic("a burst covers it") }
    if decision is not :allowed { return none }
  }

  @tell(edit tx, caller, place, text)
}
