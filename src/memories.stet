// What the herd remembers. Only this module can change it.
import server/store
import ./habits { Counts, Cue, Habit, Lean, Prediction, Subject }
import ./herd { Broom }
import ./rides { Ride, Tick }

// The broom's name, the rider's name or "" for anyone, and the pattern.
type HabitKey = (Text, Text, Text)

pub type Memories { habits: store.Table<HabitKey, Habit> = store.Table() }

pub Memories is store.Tables

pub fn Memories.new() -> Memories { Memories {} }

fn subject_key(subject: Subject) -> Text {
  match subject {
    :anyone => ""
    :rider(name) => name
  }
}

fn habit_key(broom: Broom, cue: Cue) -> HabitKey {
  (broom.name, subject_key(cue.subject), cue.pattern)
}

// The cues that fit a ride's next tick. The most particular come first, since those win a tie.
fn cues(ride: Ride) -> List<Cue> {
  var found = List<Cue>()
  for size in reverse 0..=herd.longest_span {
    pattern = ride.pattern(size) else continue
    found.push(Cue { subject: :rider(ride.rider), pattern })
    found.push(Cue { subject: :anyone, pattern })
  }

  found
}

// What the broom expects of a ride's next tick.
pub fn Memories.predict(self, ride: Ride) -> Prediction? {
  // The counts behind a prediction are exactly those that this broom has on record.
  claim if result is some(prediction) {
    @habits.row(habit_key(ride.broom, prediction.cue)) == some(prediction.habit)
  }

  habits.predict(cues(ride).filter_map(cue => (cue, try @habits.get(habit_key(ride.broom, cue)))))
}

// Counts the tick that follows `ride`.
pub fn Memories.record(edit self, ride: Ride, tick: Tick) {
  for cue in cues(ride) {
    key = habit_key(ride.broom, cue)

    // A broom only watches for a pattern beyond its span once a stablemate has pointed it out.
    if cue.pattern.size > ride.broom.span and not @habits.has(key) { continue }
    var habit = @habits.get(key) else Habit {}
    habit.felt.add(tick.lean)
    if tick.is_catch() and tick.buck.prediction?.cue == cue { habit.catches += 1 }
    @habits.put(key, habit)
  }
}

// ## Rules for every change

pub fn Memories.forgets_nothing(self, before: Memories) -> Bool {
  @habits.all_changes(before.habits, (_, old_habit, new_habit) => {
    earlier = old_habit else return true
    new_habit is some(later) and is_within(earlier.felt, later.felt)
  })
}

fn is_within(part: Counts, whole: Counts) -> Bool {
  part.left <= whole.left and part.right <= whole.right and part.forward <= whole.forward
}
