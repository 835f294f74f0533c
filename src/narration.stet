// The words for a ride as it happens.
import ./habits { Lean }
import ./memories { Lesson }
import ./rides { Ride, Turn }
import ./scores { Marks }
import ./trust

fn grip_bar(ride: Ride) -> Text {
  "#".repeat(ride.grip) + "-".repeat(ride.full_grip - ride.grip)
}

pub fn mounting(ride: Ride) -> Text {
  purpose = if ride.kind is :trial { ", for a trial" } else { "" }
  "{ride.rider} swings onto {ride.broom.title}, {ride.broom.temper}{purpose}."
}

// All that a rider is told before leaning.
pub fn prompt(turn: Turn) -> Text {
  ride = turn.ride
  "Tick {ride.ticks.size + 1}  grip {grip_bar(ride)}  buck sealed {turn.seal()}"
}

// Two bucks with the same seal get the same prompt, so it says no more about one than its seal
// does.
pub proof fn prompt_shows_only_the_seal(one: Turn, other: Turn) {
  require one.ride == other.ride and one.sealed_buck().seal() == other.sealed_buck().seal()
  claim prompt(one) == prompt(other)
}

// Tells of the tick that took a ride from `before` to `after`.
pub fn latest_tick(before: Ride, after: Ride) -> Text {
  tick = after.latest_tick()
  title = before.broom.title
  leaned = "{before.rider} leans {tick.lean.name}."
  prediction =
    tick.buck.prediction else return "{leaned} {title} hovers, watching.{recovery(before, after)}"
  if tick.is_catch() {
    return "{leaned} {title} saw it coming and {counter(tick.lean)}. CAUGHT!"
  }

  wasted = "{counter(prediction.lean)} for nothing"
  "{leaned} {title} expected {prediction.lean.name}, and {wasted}.{recovery(before, after)}"
}

table counter(expected: Lean) -> Str {
  :left    => "rolls"
  :right   => "corkscrews"
  :forward => "nosedives"
}

fn recovery(before: Ride, after: Ride) -> Str {
  if after.grip > before.grip { " Grip regained!" } else { "" }
}

// `total` includes the trust that was just earned.
pub fn trust_earned(ride: Ride, total: Size) -> Text {
  title = ride.broom.title
  news = "{ride.ticks.size} ticks! {title}'s trust in {ride.rider} rises to {total}."
  standing = trust.standing(total)
  if standing.from != total { return news }
  "{news} {title} is now {standing.name}, and will allow {standing.grip} grip."
}

// Tells how a ride ended. One that isn't over was ended by its rider.
pub fn ending(ride: Ride) -> Text {
  title = ride.broom.title
  if ride.has_fallen() {
    return "{title} throws {ride.rider} into the hay on tick {ride.ticks.size}!"
  }

  if ride.is_over() {
    return "{title} gives up and lands. {ride.rider} rode all {ride.ticks.size} ticks!"
  }

  "{ride.rider} slides off {title} after {ride.ticks.size.with_noun("tick", "ticks")}."
}

// Returns the line that follows the end of a scored trial, with a line break before it.
pub fn score(ride: Ride, marks: Marks) -> Text {
  ticks = ride.score() else return ""
  "\n{ride.rider} scores {ticks} in a trial on {ride.broom.title}.{praise(ticks, marks)}"
}

fn praise(ticks: Size, marks: Marks) -> Str {
  if ticks > marks.record { return " A paddock record!" }
  if ticks > marks.own_best { " A personal best!" } else { "" }
}

// Returns a line for each lesson, each with a line break before it.
pub fn lessons(taught: [Lesson]) -> Text {
  lines = taught.map(lesson => {
    record = lesson.catches.with_noun("catch", "catches")
    trick = "watch {lesson.cue.describe()} ({record})"
    "\nIn the shed, {lesson.teacher.title} shows {lesson.learner.title} a trick: {trick}."
  })

  lines.join("")
}
