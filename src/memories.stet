// What the herd remembers. Only this module can change it.
import server/store
import ./habits { Counts, Cue, Habit, Lean, Prediction, Subject, Trick }
import ./herd { Broom }
import ./rides { Ride, Tick }

const tricks_per_subject = 2

// The broom's name, the rider's name or "" for anyone, and the pattern.
type HabitKey = (Text, Text, Text)

pub type Memories { habits: store.Table<HabitKey, Habit> = store.Table() }

pub Memories is store.Tables

pub fn Memories.new() -> Memories { Memories {} }

fn subject_key(subject: Subject) -> Text {
  match subject {
    :anyone => ""
    :rider(name) => name
  }
}

fn habit_key(broom: Broom, cue: Cue) -> HabitKey {
  (broom.name, subject_key(cue.subject), cue.pattern)
}

// Whether a cue is about this rider or anyone, and spells their latest leans.
spec fn fits(cue: Cue, ride: Ride) -> Bool {
  (cue.subject is :anyone or (cue.subject is :rider(name) and name == ride.rider))
    and cue.pattern.size <= herd.longest_span
    and ride.ends_with(cue.pattern)
}

// The cues that fit a ride's next tick, each once.
fn cues(ride: Ride) -> List<Cue> {
  claim every cue in result { fits(cue, ride) }
  claim every cue: Cue {
    if fits(cue, ride) { result.has(cue) }
  }

  claim every i in 0..result.size {
    every j in 0..i { result[i] != result[j] }
  }

  var found = List<Cue>()
  for size in reverse 0..=herd.longest_span {
    pattern = ride.pattern(size) else continue
    found.push(Cue { subject: :rider(ride.rider), pattern })
    found.push(Cue { subject: :anyone, pattern })
  }

  found
}

// What the broom expects of a ride's next tick.
pub fn Memories.predict(self, ride: Ride) -> Prediction? {
  // The counts behind a prediction are exactly those that this broom has on record.
  claim if result is some(prediction) {
    @habits.row(habit_key(ride.broom, prediction.cue)) == some(prediction.habit)
  }

  claim if result is some(prediction) { prediction.habit.counts().favorite() == prediction.lean }

  // Its cue fits the ride, and no other habit that fits is a better guide. So the broom only hovers
  // if none of those favors a lean.
  claim if result is some(prediction) { fits(prediction.cue, ride) }
  claim every cue: Cue {
    if fits(cue, ride)
        and @habits.row(habit_key(ride.broom, cue)) is some(habit)
        and habit.counts().favorite() is some(lean) {
      result is some(chosen) and not habits.beats(Prediction { lean, cue, habit }, chosen)
    }
  }

  habits.predict(cues(ride).filter_map(cue => (cue, try @habits.get(habit_key(ride.broom, cue)))))
}

// Counts the tick that follows `ride`.
pub fn Memories.record(edit self, ride: Ride, tick: Tick) {
  claim @has_counted(old self, ride, tick)
  claim if (old self).is_honest() { @is_honest() }
  claim @remembers(old self)

  fitting = cues(ride)
  for done, cue in fitting {
    invariant every i in 0..done { @counted_for(fitting[i], old self, ride.broom, tick) }
    invariant every key: HabitKey {
      (any i in 0..done { key == habit_key(ride.broom, fitting[i]) })
        or @habits.row(key) == (old self).habits.row(key)
    }

    key = habit_key(ride.broom, cue)

    // A broom only watches for a pattern beyond its span once a stablemate has pointed it out.
    if cue.pattern.size > ride.broom.span and not @habits.has(key) { continue }
    var habit = @habits.get(key) else Habit {}
    habit.felt.add(tick.lean)
    if tick.is_catch() and tick.buck.prediction?.cue == cue { habit.catches += 1 }
    @habits.put(key, habit)
  }
}

// The tick is counted once in each of its broom's habits that fit, and no other habit has changed.
pub spec fn Memories.has_counted(self, before: Memories, ride: Ride, tick: Tick) -> Bool {
  (every cue: Cue {
    if fits(cue, ride) { @counted_for(cue, before, ride.broom, tick) }
  })
    and every key: HabitKey {
      is_about(key, ride) or @habits.row(key) == before.habits.row(key)
    }
}

// This doesn't call `habit_key`, so a mistake there can't hide one broom's counts among another's.
spec fn is_about(key: HabitKey, ride: Ride) -> Bool {
  (broom, subject, pattern) = key
  broom == ride.broom.name
    and (subject == "" or subject == ride.rider)
    and pattern.size <= herd.longest_span
    and ride.ends_with(pattern)
}

spec fn Memories.counted_for(self, cue: Cue, before: Memories, broom: Broom, tick: Tick) -> Bool {
  key = habit_key(broom, cue)
  if cue.pattern.size > broom.span and before.habits.row(key) is none {
    return @habits.row(key) is none
  }

  @habits.row(key) is some(later)
    and adds_tick(before.habits.row(key) else Habit {}, later, cue, tick)
}

spec fn adds_tick(earlier: Habit, later: Habit, cue: Cue, tick: Tick) -> Bool {
  opaque
  has_caught = tick.buck.prediction is some(used) and used.cue == cue and used.lean == tick.lean
  later.felt.left == earlier.felt.left + one_if(tick.lean == :left)
    and later.felt.right == earlier.felt.right + one_if(tick.lean == :right)
    and later.felt.forward == earlier.felt.forward + one_if(tick.lean == :forward)
    and later.catches == earlier.catches + one_if(has_caught)
    and later.tricks == earlier.tricks
}

spec fn one_if(condition: Bool) -> Int {
  if condition { 1 } else { 0 }
}

// ## Tricks

// A trick that a broom has just heard from this teacher for the first time.
pub data Lesson { teacher: Broom, learner: Broom, cue: Cue, catches: Size }

// All that a broom knows about one subject.
pub fn Memories.habits_of(self, broom: Broom, subject: Subject) -> List<(Cue, Habit)> {
  claim every (cue, habit) in result { @habits.row(habit_key(broom, cue)) == some(habit) }

  rows = @habits.all().under((broom.name, subject_key(subject))).to_list()
  rows.map(((key, habit)) => (Cue { subject, pattern: key.2 }, habit))
}

// The habits that have made the most catches. A tie goes to the longer pattern.
fn Memories.best_tricks(self, broom: Broom, subject: Subject) -> List<(Cue, Habit)> {
  claim every (cue, habit) in result {
    @habits.row(habit_key(broom, cue)) == some(habit) and habit.catches > 0
  }

  var successful = @habits_of(broom, subject).filter(((_, habit)) => habit.catches > 0)
  successful.sort_by(((cue, habit)) => (-habit.catches, -cue.pattern.size))
  successful.truncate(tricks_per_subject)
  successful
}

// Has two brooms teach each other their best tricks against this rider, and against anyone.
pub fn Memories.exchange(edit self, one: Broom, other: Broom, rider: Str) -> List<Lesson> {
  require one != other
  claim @has_felt_the_same(old self)
  claim if (old self).is_honest() { @is_honest() and @remembers(old self) }

  var lessons = List<Lesson>()
  for (teacher, learner) in [(one, other), (other, one)] {
    invariant if (old self).is_honest() { @is_honest() and @remembers(old self) }

    for (cue, habit) in @best_tricks(teacher, :rider(rider)) + @best_tricks(teacher, :anyone) {
      if @teach(teacher, learner, cue) {
        lessons.push(Lesson { teacher, learner, cue, catches: habit.catches })
      }
    }
  }

  lessons
}

// Returns true if the learner hadn't heard this trick from this teacher before.
fn Memories.teach(edit self, teacher: Broom, learner: Broom, cue: Cue) -> Bool {
  require teacher != learner
  claim @has_felt_the_same(old self)
  claim if (old self).is_honest() { @is_honest() and @remembers(old self) }

  // The learner now has all that the teacher has felt of this cue.
  claim @habits.row(habit_key(teacher, cue)) is some(known)
    and @habits.row(habit_key(learner, cue)) is some(heard)
    and heard.tricks.has(Trick { teacher, counts: known.felt })

  source = @habits.get(habit_key(teacher, cue)) else panic("a broom teaches only what it knows")
  key = habit_key(learner, cue)
  var learned = @habits.get(key) else Habit {}

  // Only what the teacher felt itself is passed on, or counts would echo from stall to stall.
  is_new = learned.learn(Trick { teacher, counts: source.felt })
  @habits.put(key, learned)
  is_new
}

// Every trick on record is from another broom, and holds only leans that it has felt.
pub spec fn Memories.is_honest(self) -> Bool {
  every key: HabitKey {
    if @habits.row(key) is some(habit) {
      every trick in habit.tricks {
        trick.teacher.name != key.0
          and @habits.row((trick.teacher.name, key.1, key.2)) is some(source)
          and is_within(trick.counts, source.felt)
      }
    }
  }
}

// No habit, lean, catch or trick has been lost.
pub spec fn Memories.remembers(self, before: Memories) -> Bool {
  every key: HabitKey {
    if before.habits.row(key) is some(earlier) {
      @habits.row(key) is some(later)
        and is_within(earlier.felt, later.felt)
        and earlier.catches <= later.catches
        and every trick in earlier.tricks {
          any kept in later.tricks {
            kept.teacher == trick.teacher and is_within(trick.counts, kept.counts)
          }
        }
    }
  }
}

// No broom has gained or lost a lean or a catch of its own.
pub spec fn Memories.has_felt_the_same(self, before: Memories) -> Bool {
  every key: HabitKey {
    earlier = before.habits.row(key) else Habit {}
    later = @habits.row(key) else Habit {}
    later.felt == earlier.felt and later.catches == earlier.catches
  }
}

// ## Rules for every change

pub fn Memories.forgets_nothing(self, before: Memories) -> Bool {
  @habits.all_changes(before.habits, (_, old_habit, new_habit) => {
    earlier = old_habit else return true
    later = new_habit else return false
    is_within(earlier.felt, later.felt) and earlier.catches <= later.catches
  })
}

pub fn Memories.keeps_tricks(self, before: Memories) -> Bool {
  @habits.all_changes(before.habits, (_, old_habit, new_habit) => {
    earlier = old_habit else return true
    later = new_habit else return false
    earlier.tricks.all(trick => {
      later.tricks.any(
        kept => kept.teacher == trick.teacher and is_within(trick.counts, kept.counts)
      )
    })
  })
}

// Whether each trick holds only leans that its teacher, another broom, has felt.
pub fn Memories.has_only_true_tricks(self, before: Memories) -> Bool {
  @habits.all_changes(before.habits, (key, _, new_habit) => {
    habit = new_habit else return true
    (learner, subject, pattern) = key
    habit.tricks.all(trick => {
      source = @habits.get((trick.teacher.name, subject, pattern)) else return false
      trick.teacher.name != learner and is_within(trick.counts, source.felt)
    })
  })
}

fn is_within(part: Counts, whole: Counts) -> Bool {
  part.left <= whole.left and part.right <= whole.right and part.forward <= whole.forward
}
