import ./boards
import ./habits { Counts, Cue, Lean, Prediction }
import ./rides { Buck }

fn is_allowed(before: State, after: State) -> Bool {
  var tx = saved_state.fake_tx("", Moment.epoch())
  saved_state.run_rules(before, after, edit tx)
  tx.broken_rule is none
}

fn with_trust(trust: Size) -> State {
  var state = State {}
  state.apprentices.put("ann", Apprentice { bonds: Map.of_pairs([("nettle", Bond { trust })]) })
  state
}

test "a change that takes trust away is refused" {
  expect is_allowed(with_trust(2), with_trust(3))
  expect not is_allowed(with_trust(2), with_trust(1))
  expect not is_allowed(with_trust(2), State {})
}

fn with_best(broom: Broom, score: Size) -> State {
  var state = State {}
  state.scores.raise("ann", broom, score)
  state
}

test "a change that lowers or loses a best score is refused" {
  expect is_allowed(with_best(:nettle, 2), with_best(:nettle, 3))
  expect not is_allowed(with_best(:nettle, 2), with_best(:nettle, 1))
  expect not is_allowed(with_best(:nettle, 2), with_best(:clover, 3))
  expect not is_allowed(with_best(:nettle, 2), State {})
}

test "a tamed broom ranks above more trust that is spread over several" {
  var state = with_trust(10)
  bonds: Map<Text, Bond> =
    Map.of_pairs([("clover", Bond { trust: 9 }), ("nettle", Bond { trust: 9 })])
  state.apprentices.put("al", Apprentice { bonds })
  expect state.best_apprentices(2).map(((name, _)) => name) == ["ann", "al"]
}

// Gives Clover each of these leans as a ride of one tick.
fn carry(edit state: State, rider: Str, lean: Lean, times: Int) {
  for _ in 0..times {
    ride = Ride(:clover, rider, 3)
    state.record(ride, ride.commit(Buck { prediction: none, salt: "" }).play(lean))
  }
}

test "a study lists the surer of two close habits first, and the broom acts on that one" {
  var state = State {}
  for (lean, times) in [(Lean.left, 12), (:right, 4), (:forward, 3)] {
    carry(edit state, "ann", lean, times)
  }

  for (lean, times) in [(Lean.left, 9), (:right, 4), (:forward, 3)] {
    carry(edit state, "bo", lean, times)
  }

  expect boards.study(state, :clover, "ann", none).lines()[2..] == [
    "anyone at any time  left     56%   21  8  6  0",
    "ann at any time     left     56%   12  4  3  0",
  ]
  expect state.memories.predict(Ride(:clover, "ann", 3))?.cue.subject == :anyone
}

// ## An audit of every prediction, against a plain diary of the rides

type Who = ann | bo
type Step = ride(Broom, Who, List<Lean>) | swap(Broom, Broom)

// One tick. `earlier` is the ride's leans before it.
data Entry { broom: Broom, rider: Text, earlier: Text, lean: Lean }

// `taught` is how long the diary was when each broom first heard of each cue, and `told` is how
// long it was each time that two brooms met.
type Diary {
  entries: List<Entry> = [],
  taught: Map<(Broom, Cue), Int> = Map(),
  told: List<(Broom, Broom, Int)> = [],
}

// What a broom should have felt of a cue within the diary's first `end` ticks.
fn Diary.recount(self, broom: Broom, cue: Cue, end: Int) -> Counts {
  start = if cue.pattern.size <= broom.span { 0 } else { @taught.get((broom, cue)) else end }
  if start >= end { return Counts {} }
  leans = @entries[start..end]
    .filter(entry => entry.broom == broom and entry.earlier.ends_with(cue.pattern))
    .filter(entry => cue.subject == :anyone or cue.subject == :rider(entry.rider))
    .map(entry => entry.lean)
  Counts {
    left: leans.count(lean => lean == :left),
    right: leans.count(lean => lean == :right),
    forward: leans.count(lean => lean == :forward),
  }
}

fn Diary.audit(self, broom: Broom, rider: Str, earlier: Str, prediction: Prediction) {
  cue = prediction.cue
  expect earlier.ends_with(cue.pattern)
  expect cue.subject == :anyone or cue.subject == :rider(rider)
  expect prediction.habit.felt == @recount(broom, cue, @entries.size)
  for trick in prediction.habit.tricks {
    expect @told.any(((one, other, end)) => {
      (one, other) == (broom, trick.teacher) and trick.counts == @recount(trick.teacher, cue, end)
    })
  }
}

fn Diary.go_to_shed(edit self, state: State, broom: Broom, lessons: [Lesson]) {
  for mate in Broom.all.filter(it => it != broom and state.stall_of(it) == state.stall_of(broom)) {
    @told.extend([(broom, mate, @entries.size), (mate, broom, @entries.size)])
  }

  for lesson in lessons {
    _ = @taught.get_or_insert((lesson.learner, lesson.cue), @entries.size)
  }
}

test "every count behind a prediction can be recounted from the rides" (steps: List<Step>) {
  var state = State {}, diary = Diary {}
  for step in steps {
    before = copy state
    match step {
      :ride(broom, who, leans) => {
        var ride = Ride(broom, who.name, 5), earlier = ""
        for lean in leans {
          if ride.is_over() { break }
          prediction = state.memories.predict(ride)
          if prediction is some(made) { diary.audit(broom, who.name, earlier, made) }
          next = ride.commit(Buck { prediction, salt: "" }).play(lean)
          state.record(ride, next)
          diary.entries.push(Entry { broom, rider: who.name, earlier, lean })
          earlier.add(lean.letter)
          ride = next
        }

        lessons = state.finish(ride, [])
        diary.go_to_shed(state, broom, lessons)
      }
      :swap(one, other) => {
        if state.stall_of(one) == state.stall_of(other) { continue }
        lessons = state.swap(one, other, "ann", [])
        for broom in [one, other] { diary.go_to_shed(state, broom, lessons) }
      }
    }

    expect is_allowed(before, state)
  }
}
