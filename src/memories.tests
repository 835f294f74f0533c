import ./rides { Buck }

// Plays these leans with a grip that never runs out, and returns the ride.
fn Memories.ride(edit self, broom: Broom, rider: Str, letters: Str) -> Ride {
  var ride = Ride(broom, rider, 99)
  for letter in letters.chars {
    lean = Lean.all.first_where(it => it.letter == "{letter}") else panic("not a lean")
    buck = Buck { prediction: @predict(ride), salt: "" }
    @record(ride, Tick { buck, lean })
    ride = ride.commit(buck).play(lean)
  }

  ride
}

fn Memories.felt(self, broom: Broom, subject: Subject, pattern: Str) -> Counts? {
  @habits.get(habit_key(broom, Cue { subject, pattern }))?.felt
}

fn catches(ride: Ride) -> Int { ride.ticks.count(tick => tick.is_catch()) }

test "a broom that has never been ridden predicts nothing" {
  var memories = Memories()
  _ = memories.ride(:nettle, "ann", "LLLL")
  expect memories.predict(Ride(:hemlock, "ann", 3)) is none
}

test "leans are counted for the rider and for anyone, within the broom's span and one ride" {
  var memories = Memories()
  _ = memories.ride(:thistle, "ann", "LRL")
  _ = memories.ride(:thistle, "bo", "FLF")
  expect memories.felt(:thistle, :rider("ann"), "") == Counts { left: 2, right: 1 }
  expect memories.felt(:thistle, :rider("ann"), "L") == Counts { right: 1 }
  expect memories.felt(:thistle, :anyone, "L") == Counts { right: 1, forward: 1 }
  expect memories.felt(:thistle, :anyone, "LR") is none
}

test "a new rider meets what earlier riders taught the broom" {
  var memories = Memories()
  _ = memories.ride(:clover, "ann", "FFF")
  expect memories.predict(Ride(:clover, "bo", 3)) is some(prediction)
    and prediction.lean == :forward
    and prediction.cue.subject == :anyone
}

test "a long memory sees through a routine that fools a short one" {
  var memories = Memories()
  routine = "LLRRFF".repeat(6)
  expect catches(memories.ride(:thistle, "ann", routine)) <= 12
  expect catches(memories.ride(:bramble, "ann", routine)) >= 24
}

test "the rule against forgetting refuses a lowered count or a removed habit" {
  var before = Memories()
  _ = before.ride(:clover, "ann", "LL")
  var ridden = copy before, lowered = copy before, removed = copy before
  _ = ridden.ride(:clover, "bo", "R")
  lowered.habits.put(("clover", "ann", ""), Habit { felt: Counts { left: 1, right: 9 } })
  removed.habits.remove(("clover", "ann", ""))
  expect ridden.forgets_nothing(before)
  expect not lowered.forgets_nothing(before)
  expect not removed.forgets_nothing(before)
}
