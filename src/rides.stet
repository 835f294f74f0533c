// The rules of one ride. A lean can only be played on a Turn, which already holds the broom's buck.
import codec
import sha256
import ./habits { Lean, Prediction }
import ./herd { Broom }

pub const full_ride = 40         // A broom that hasn't thrown its rider by this tick lands.
pub const streak_to_recover = 5  // This many ticks in a row without a catch win back one grip.
const seal_digits = 32

pub type FullGrip = Int where it >= 1

// A broom files what it knows of all riders under the empty name.
type RiderName = Text where it.size > 0

// A trial is a ride for a score, with no advice. A rider who takes longer than `time_to_lean`
// slides off.
pub table RideKind | time_to_lean: Duration {
  ordinary         | 2m
  trial            | 20s
}

// A broom with no prediction just hovers. The salt keeps the seal from giving the buck away.
pub data Buck { prediction: Prediction?, salt: Text }

pub fn Buck.opening(self) -> Text { "{@prediction?.lean.name else "hover"} {@salt}" }

// This is shown before the rider leans, and the opening afterward, so that anyone can check it.
pub fn Buck.seal(self) -> Text {
  // It shows 128 bits of the hash, so finding two bucks with one seal takes about 2^64 tries.
  claim result.size == 32 and codec.hex(sha256.sha256(@opening())).starts_with(result)

  codec.hex(sha256.sha256(@opening())).first_bytes(seal_digits)
}

pub data Tick { buck: Buck, lean: Lean }

pub fn Tick.is_catch(self) -> Bool {
  claim result == (@buck.prediction is some(prediction) and prediction.lean == @lean)

  @buck.prediction?.lean == @lean
}

pub type Ride {
  pub readonly broom: Broom,
  pub readonly rider: RiderName,
  pub readonly kind: RideKind,
  pub readonly full_grip: FullGrip,
  pub readonly grip: Size,
  pub readonly ticks: List<Tick> = [],
  streak: Size = 0,
}
  claim @grip <= @full_grip and @ticks.size <= full_ride

  // Nobody falls except to a catch, or before they've been caught once for each grip they had.
  claim if @grip == 0 { @ticks.size > 0 and @ticks[@ticks.size - 1].is_catch() }
  claim @ticks.count(tick => tick.is_catch()) >= @full_grip - @grip

pub fn Ride.new(broom: Broom, rider: Str, full_grip: FullGrip, kind: RideKind = :ordinary) -> Ride {
  Ride { broom, rider, kind, full_grip, grip: full_grip }
}

pub fn Ride.has_fallen(self) -> Bool { @grip == 0 }

pub fn Ride.is_over(self) -> Bool { @has_fallen() or @ticks.size == full_ride }

pub fn Ride.latest_tick(self) -> Tick { @ticks.last() else panic("the ride hasn't begun") }

// The ticks that the rider has stayed on. An ordinary ride has no score, nor has a trial with no
// lean.
pub fn Ride.score(self) -> Size? {
  if @kind is not :trial or @ticks.is_empty() { return none }
  if @has_fallen() { @ticks.size - 1 } else { @ticks.size }
}

// Whether this is the same ride, one tick on.
pub spec fn Ride.follows(self, before: Ride) -> Bool {
  @broom == before.broom
    and @rider == before.rider
    and @kind == before.kind
    and @ticks.size == before.ticks.size + 1
    and @ticks[..before.ticks.size] == before.ticks
}

// The latest `count` leans as a pattern, or none if there haven't been that many.
pub fn Ride.pattern(self, count: Size) -> Text? {
  claim (result is none) == (count > @ticks.size)
  claim if result is some(pattern) { pattern.size == count and @ends_with(pattern) }

  if count > @ticks.size { return none }
  latest = @ticks.last_items(count)
  var letters = ""
  for done, tick in latest {
    invariant letters.size == done
    invariant every i in 0..done { letters[i] == initial(latest[i].lean) }

    letters.add(tick.lean.letter)
  }

  letters
}

// Whether the pattern spells the ride's latest leans, oldest first.
pub spec fn Ride.ends_with(self, pattern: Str) -> Bool {
  start = @ticks.size - pattern.size
  start >= 0 and every i in 0..pattern.size { pattern[i] == initial(@ticks[start + i].lean) }
}

spec fn initial(lean: Lean) -> u8 {
  match lean {
    :left => 'L'
    :right => 'R'
    :forward => 'F'
  }
}

// A ride whose broom has committed to its next buck. The buck is private, so that other modules
// have only its seal to show until it has been played.
pub type Turn { pub readonly ride: Ride, buck: Buck }
  claim not @ride.is_over()

pub spec fn Turn.sealed_buck(self) -> Buck { @buck }

pub fn Turn.seal(self) -> Text { @buck.seal() }

pub fn Ride.commit(take self, take buck: Buck) -> Turn {
  require not @is_over()
  claim result.buck == old buck and result.ride == old self

  Turn { ride: self, buck }
}

pub fn Turn.play(self, lean: Lean) -> Ride {
  // Whatever the lean, it meets the buck that was committed, and earlier ticks stay as they were.
  claim result.ticks == @ride.ticks + [Tick { buck: @buck, lean }]
  claim result.follows(@ride)

  // A predicted lean costs one grip, and no other lean costs any.
  claim if @buck.prediction?.lean == lean {
    result.grip == @ride.grip - 1
  } else {
    result.grip >= @ride.grip
  }

  tick = Tick { buck: @buck, lean }
  ticks = @ride.ticks + [tick]
  if tick.is_catch() {
    return Ride { ..@ride, ticks, grip: @ride.grip - 1, streak: 0 }
  }

  if @ride.streak + 1 < streak_to_recover {
    return Ride { ..@ride, ticks, streak: @ride.streak + 1 }
  }

  Ride { ..@ride, ticks, grip: min(@ride.grip + 1, @ride.full_grip), streak: 0 }
}
