// What a broom knows about how riders lean, and how it turns that into a prediction.
import ./herd { Broom }

pub table Lean | letter: Str {
  left         | "L"
  right        | "R"
  forward      | "F"
}

// Whose leans were counted.
pub type Subject = anyone | rider(Text)

// A moment to watch for: `subject` has just made the leans in `pattern`, which has a letter for
// each, oldest first. The empty pattern fits every tick.
pub data Cue { subject: Subject, pattern: Text }

// How often each lean has followed a cue.
pub data Counts { left: Size = 0, right: Size = 0, forward: Size = 0 }

// A trick is what a stablemate had felt for itself when it last passed this cue on.
pub data Trick { teacher: Broom, counts: Counts }

// All that one broom knows about one cue. `catches` is how many riders it has caught by it.
pub data Habit { felt: Counts = Counts {}, tricks: List<Trick> = [], catches: Size = 0 }

// The lean that a broom expects, with a copy of the habit as it stood at the time.
pub data Prediction { lean: Lean, cue: Cue, habit: Habit }

pub fn Cue.occasion(self) -> Text {
  if @pattern.is_empty() { "at any time" } else { "after {@pattern}" }
}

pub fn Cue.describe(self) -> Text {
  match @subject {
    :anyone => "anyone {@occasion()}"
    :rider(name) => "{name} {@occasion()}"
  }
}

pub fn Counts.of(self, lean: Lean) -> Size {
  match lean {
    :left => @left
    :right => @right
    :forward => @forward
  }
}

pub fn Counts.add(edit self, lean: Lean) {
  claim every other: Lean {
    @of(other) == (old self).of(other) + if other == lean { 1 } else { 0 }
  }

  match lean {
    :left => @left += 1
    :right => @right += 1
    :forward => @forward += 1
  }
}

pub fn Counts.total(self) -> Int { @left + @right + @forward }

// The lean that was counted more often than each of the others, if there is one.
pub fn Counts.favorite(self) -> Lean? {
  claim every lean: Lean { (result == some(lean)) == leads(self, lean) }

  if @left > max(@right, @forward) { return :left }
  if @right > max(@left, @forward) { return :right }
  if @forward > max(@left, @right) { return :forward }
  none
}

spec fn leads(counts: Counts, lean: Lean) -> Bool {
  (lean == :left or counts.of(lean) > counts.left)
    and (lean == :right or counts.of(lean) > counts.right)
    and (lean == :forward or counts.of(lean) > counts.forward)
}

// The broom's own counts and those of its tricks, added up.
pub fn Habit.counts(self) -> Counts {
  claim result.left == @felt.left + @tricks.sum(trick => trick.counts.left)
  claim result.right == @felt.right + @tricks.sum(trick => trick.counts.right)
  claim result.forward == @felt.forward + @tricks.sum(trick => trick.counts.forward)

  Counts {
    left: @felt.left + @tricks.sum(trick => trick.counts.left),
    right: @felt.right + @tricks.sum(trick => trick.counts.right),
    forward: @felt.forward + @tricks.sum(trick => trick.counts.forward),
  }
}

spec fn sightings(habit: Habit, lean: Lean) -> Int {
  match lean {
    :left => habit.felt.left + habit.tricks.sum(trick => trick.counts.left)
    :right => habit.felt.right + habit.tricks.sum(trick => trick.counts.right)
    :forward => habit.felt.forward + habit.tricks.sum(trick => trick.counts.forward)
  }
}

spec fn all_sightings(habit: Habit) -> Int {
  sightings(habit, :left) + sightings(habit, :right) + sightings(habit, :forward)
}

// Replaces the teacher's earlier trick, so that no lean is counted twice. Returns true if there
// was none.
pub fn Habit.learn(edit self, trick: Trick) -> Bool {
  claim @tricks.has(trick) and @tricks.count(kept => kept.teacher == trick.teacher) == 1
  claim every known in old @tricks { known.teacher == trick.teacher or @tricks.has(known) }
  claim every kept in @tricks { kept == trick or (old @tricks).has(kept) }
  claim @felt == old @felt and @catches == old @catches

  is_new = not @tricks.any(known => known.teacher == trick.teacher)
  @tricks.retain(known => known.teacher != trick.teacher)
  @tricks.push(trick)
  is_new
}

// The chance that a prediction is right. It stays a fraction, since rounding would make false ties.
pub data Sureness { chances: Int, out_of: Int } where 0 < chances < out_of

pub fn Sureness.percent(self) -> i128 { 100 * i128(@chances) / i128(@out_of) }

fn Sureness.exceeds(self, other: Sureness) -> Bool {
  i128(@chances) * i128(other.out_of) > i128(other.chances) * i128(@out_of)
}

// Two imagined leans each way keep a single lucky sighting from outranking a long record.
pub fn Prediction.sureness(self) -> Sureness {
  counts = @habit.counts()
  Sureness { chances: counts.of(@lean) + 2, out_of: counts.total() + 6 }
}

// Whether a broom would sooner act on this prediction than on the other.
pub fn Prediction.outranks(self, other: Prediction) -> Bool {
  claim result == beats(self, other)

  (mine, theirs) = (@sureness(), other.sureness())
  if mine.exceeds(theirs) { return true }
  if theirs.exceeds(mine) { return false }
  if @cue.pattern.size != other.cue.pattern.size {
    return @cue.pattern.size > other.cue.pattern.size
  }

  @cue.subject is :rider(_) and other.cue.subject is :anyone
}

// The order that NOTES.md gives: by sureness, then by the pattern's length, then the rider's own.
pub spec fn beats(one: Prediction, other: Prediction) -> Bool {
  mine = (sightings(one.habit, one.lean) + 2) * (all_sightings(other.habit) + 6)
  theirs = (sightings(other.habit, other.lean) + 2) * (all_sightings(one.habit) + 6)
  mine > theirs or (mine == theirs and particularity(one.cue) > particularity(other.cue))
}

spec fn particularity(cue: Cue) -> Int {
  2 * cue.pattern.size + if cue.subject is :anyone { 0 } else { 1 }
}

// Returns a prediction for each of these habits that favors one lean.
pub fn readings(known: [(Cue, Habit)]) -> List<Prediction> {
  known.filter_map(((cue, habit)) => {
    Prediction { lean: try habit.counts().favorite(), cue, habit }
  })
}

// Picks the prediction that outranks the rest.
pub fn predict(known: [(Cue, Habit)]) -> Prediction? {
  // A prediction carries one of the given habits unchanged, and names its most common lean.
  claim if result is some(chosen) {
    known.has((chosen.cue, chosen.habit)) and leads(chosen.habit.counts(), chosen.lean)
  }

  // A broom holds back only when none of the habits favors a lean.
  claim (result is none) == known.all(((_, habit)) => habit.counts().favorite() is none)

  // No other habit is a better guide.
  claim every (cue, habit) in known {
    if habit.counts().favorite() is some(lean) {
      result is some(chosen) and not beats(Prediction { lean, cue, habit }, chosen)
    }
  }

  candidates = readings(known)
  var best: Prediction? = none
  for done, reading in candidates {
    invariant (best is none) == (done == 0)
    invariant if best is some(leader) {
      candidates.has(leader) and every i in 0..done { not beats(candidates[i], leader) }
    }

    if best is some(leader) and not reading.outranks(leader) { continue }
    best = reading
  }

  best
}
