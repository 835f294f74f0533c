import ./rides { Buck }

// Plays these leans with a grip that never runs out, and returns the ride.
fn Memories.ride(edit self, broom: Broom, rider: Str, letters: Str) -> Ride {
  var ride = Ride(broom, rider, 99)
  for letter in letters.chars {
    lean = Lean.all.first_where(it => it.letter == "{letter}") else panic("not a lean")
    buck = Buck { prediction: @predict(ride), salt: "" }
    @record(ride, Tick { buck, lean })
    ride = ride.commit(buck).play(lean)
  }

  ride
}

fn Memories.felt(self, broom: Broom, subject: Subject, pattern: Str) -> Counts? {
  @habits.get(habit_key(broom, Cue { subject, pattern }))?.felt
}

fn catches(ride: Ride) -> Int { ride.ticks.count(tick => tick.is_catch()) }

test "a broom that has never been ridden predicts nothing" {
  var memories = Memories()
  _ = memories.ride(:nettle, "ann", "LLLL")
  expect memories.predict(Ride(:hemlock, "ann", 3)) is none
}

test "leans are counted for the rider and for anyone, within the broom's span and one ride" {
  var memories = Memories()
  _ = memories.ride(:thistle, "ann", "LRL")
  _ = memories.ride(:thistle, "bo", "FLF")
  expect memories.felt(:thistle, :rider("ann"), "") == Counts { left: 2, right: 1 }
  expect memories.felt(:thistle, :rider("ann"), "L") == Counts { right: 1 }
  expect memories.felt(:thistle, :anyone, "L") == Counts { right: 1, forward: 1 }
  expect memories.felt(:thistle, :anyone, "LR") is none
}

test "a new rider meets what earlier riders taught the broom" {
  var memories = Memories()
  _ = memories.ride(:clover, "ann", "FFF")
  expect memories.predict(Ride(:clover, "bo", 3)) is some(prediction)
    and prediction.lean == :forward
    and prediction.cue.subject == :anyone
}

test "a long memory sees through a routine that fools a short one" {
  var memories = Memories()
  routine = "LLRRFF".repeat(6)
  expect catches(memories.ride(:thistle, "ann", routine)) <= 12
  expect catches(memories.ride(:bramble, "ann", routine)) >= 24
}

test "the rule against forgetting refuses a lowered count or a removed habit" {
  var before = Memories()
  _ = before.ride(:clover, "ann", "LL")
  var ridden = copy before, lowered = copy before, removed = copy before
  _ = ridden.ride(:clover, "bo", "R")
  lowered.habits.put(("clover", "ann", ""), Habit { felt: Counts { left: 1, right: 9 } })
  removed.habits.remove(("clover", "ann", ""))
  expect ridden.forgets_nothing(before)
  expect not lowered.forgets_nothing(before)
  expect not removed.forgets_nothing(before)
}

test "the rule against forgetting refuses a lost catch, though every lean is kept" {
  var before = Memories()
  _ = before.ride(:clover, "ann", "LLL")
  var after = copy before
  after.habits.put(("clover", "ann", ""), Habit { felt: Counts { left: 3 }, catches: 2 })
  expect after.forgets_nothing(before)
  after.habits.put(("clover", "ann", ""), Habit { felt: Counts { left: 3 }, catches: 1 })
  expect not after.forgets_nothing(before)
}

test "stablemates exchange their most successful tricks, and nothing that never caught anyone" {
  var memories = Memories()
  for (pattern, catches) in [("", 1), ("L", 5), ("R", 0), ("LL", 3)] {
    memories.habits.put(("bramble", "ann", pattern), Habit { felt: Counts { left: 9 }, catches })
  }

  memories.habits.put(("clover", "", ""), Habit { felt: Counts { right: 2 }, catches: 1 })
  memories.habits.put(("clover", "ann", ""), Habit { felt: Counts { right: 1 } })
  lessons = memories.exchange(:clover, :bramble, "ann")
  expect lessons.map(lesson => "{lesson.learner.name}: {lesson.cue.describe()}")
    == ["bramble: anyone at any time", "clover: ann after L", "clover: ann after LL"]
  expect memories.exchange(:clover, :bramble, "ann") == []
}

test "telling a trick again, or hearing it back, adds nothing" {
  var memories = Memories()
  _ = memories.ride(:clover, "ann", "FFF")
  _ = memories.exchange(:clover, :nettle, "ann")
  _ = memories.ride(:nettle, "ann", "F")
  for _ in 0..3 { _ = memories.exchange(:clover, :nettle, "ann") }
  expect memories.predict(Ride(each(:clover, :nettle), "ann", 3))?.habit.counts()
    == Counts { forward: 4 }
}

test "the rules refuse a trick that its teacher never felt, and one that is dropped" {
  var before = Memories()
  _ = before.ride(:clover, "ann", "LL")
  var taught = copy before, boasted = copy before, dropped = copy before
  _ = taught.exchange(:clover, :nettle, "ann")
  boast = Trick { teacher: :clover, counts: Counts { left: 3 } }
  boasted.habits.put(("nettle", "ann", ""), Habit { tricks: [boast] })
  dropped.habits.put(("nettle", "ann", ""), Habit {})
  expect taught.has_only_true_tricks(before)
  expect not boasted.has_only_true_tricks(before)
  expect not dropped.keeps_tricks(taught)
}
