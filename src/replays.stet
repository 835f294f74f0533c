// A finished ride, shown again with the counts behind each buck.
import ./habits { Counts, Lean, Prediction }
import ./herd { Broom }
import ./rides { Ride, RideKind, Tick }

pub data Replay {
  broom: Broom,
  rider: Text,
  has_fallen: Bool,
  ticks: List<Tick>,
  kind: RideKind = :ordinary,
}

pub fn Replay.of(ride: Ride) -> Replay {
  claim result.ticks == ride.ticks and result.has_fallen == ride.has_fallen()

  // Every fall has a habit to blame.
  claim if ride.has_fallen() { giveaway(result.ticks) is not none }

  Replay {
    broom: ride.broom,
    rider: ride.rider,
    has_fallen: ride.has_fallen(),
    ticks: ride.ticks,
    kind: ride.kind,
  }
}

// Whether the rider was caught on this tick making the same lean after the same pattern.
fn is_caught_by(tick: Tick, habit: Prediction) -> Bool {
  tick.buck.prediction is some(used)
    and used.lean == tick.lean
    and used.lean == habit.lean
    and used.cue.pattern == habit.cue.pattern
}

fn times_caught(ticks: [Tick], habit: Prediction) -> Int {
  ticks.count(tick => is_caught_by(tick, habit))
}

// The habit that caught the rider most often, as the broom knew it at its last catch. Of two that
// caught equally often, it's the later.
fn giveaway(ticks: [Tick]) -> Prediction? {
  claim (result is not none) == ticks.any(tick => tick.is_catch())
  claim if result is some(blamed) {
    any at in 0..ticks.size {
      ticks[at].buck.prediction == blamed and is_most_to_blame(ticks, at, ticks.size)
    }
  }

  var blamed: Prediction? = none, most = 0
  spec var blamed_at = 0
  for at, tick in ticks {
    invariant (blamed is not none) == ticks[..at].any(earlier => earlier.is_catch())
    invariant if blamed is some(habit) {
      0 <= blamed_at < at
        and ticks[blamed_at].buck.prediction == habit
        and most == catches_like(ticks, ticks[blamed_at])
        and is_most_to_blame(ticks, blamed_at, at)
    }

    habit = tick.buck.prediction else continue
    times = times_caught(ticks, habit)
    if tick.is_catch() and (blamed is none or times >= most) {
      blamed = habit
      most = times
      spec blamed_at = at
    }
  }

  blamed
}

// Of the catches before `end`, the one at `at` is the last by a habit that caught most often.
spec fn is_most_to_blame(ticks: [Tick], at: Int, end: Int) -> Bool {
  0 <= at < end <= ticks.size and ticks[at].is_catch() and every other in 0..end {
    if ticks[other].is_catch() {
      catches_like(ticks, ticks[other])
        < catches_like(ticks, ticks[at]) + if other <= at { 1 } else { 0 }
    }
  }
}

// How often the rider was caught making this tick's lean after this tick's pattern.
spec fn catches_like(ticks: [Tick], sample: Tick) -> Int {
  ticks.count(tick => {
    tick.is_catch()
      and tick.lean == sample.lean
      and tick.buck.prediction?.cue.pattern == sample.buck.prediction?.cue.pattern
  })
}

// ## Text

pub fn Replay.text(self) -> Text {
  var lines: List<Text> = [
    "--- Replay: {@rider} on {@broom.title}{if @kind is :trial { " (trial)" } else { "" }} ---",
    "tick  lean     expected       L    R    F  counted for",
  ]
  for index, tick in @ticks { lines.append(tick_rows(index + 1, tick)) }
  if @has_fallen { lines.append(@verdict()) }
  lines.join("\n")
}

fn tick_rows(number: Int, tick: Tick) -> List<Text> {
  start = "{"{number}".pad_start(4)}  {tick.lean.name.pad_end(9)}"
  prediction = tick.buck.prediction else return ["{start}-"]
  expected = "{prediction.lean.name}{if tick.is_catch() { " !!" } else { "" }}".pad_end(11)
  habit = prediction.habit
  var rows: List<Text> = ["{start}{expected}{columns(habit.counts())}  {prediction.cue.describe()}"]
  for trick in habit.tricks {
    indent = " ".repeat(start.size + expected.size)
    rows.push("{indent}{columns(trick.counts)}    of those came from {trick.teacher.title}'s trick")
  }

  rows
}

fn Replay.verdict(self) -> List<Text> {
  blamed = giveaway(@ticks) else panic("a fall ends with a catch")
  var numbers = List<Text>()
  for index, tick in @ticks {
    if is_caught_by(tick, blamed) { numbers.push("{index + 1}") }
  }

  counts = blamed.habit.counts()
  who = match blamed.cue.subject {
    :anyone => "riders in general"  // "riders" alone could be a name.
    :rider(name) => name
  }

  habit = "leaning {blamed.lean.name} {blamed.cue.occasion()}"
  when = "{if numbers.size == 1 { "tick" } else { "ticks" }} {numbers.join(", ")}"
  record = "{counts.of(blamed.lean)} of {counts.total().with_noun("time", "times")}"
  [
    "What gave {@rider} away: {habit}, caught on {when}.",
    "By then {@broom.title} knew that {who} had done so {record}.",
  ]
}

// Lists what each seal was made from.
pub fn Replay.seals(self) -> Text {
  var lines: List<Text> = ["Each seal is the start of the SHA-256 of the text in quotes."]
  for index, tick in @ticks {
    lines.push("{"{index + 1}".pad_start(4)}  {tick.buck.seal()}  \"{tick.buck.opening()}\"")
  }

  lines.join("\n")
}

fn columns(counts: Counts) -> Text {
  Lean.all.map(lean => " " + "{counts.of(lean)}".pad_start(4)).join("")
}
