import ./habits { Counts, Cue, Habit }

fn against_left() -> Buck {
  cue = Cue { subject: :anyone, pattern: "" }
  habit = Habit { felt: Counts { left: 1 } }
  Buck { prediction: Prediction { lean: :left, cue, habit }, salt: "00ff" }
}

// Rides a broom that always expects a lean to the left.
fn ride_of(letters: Str, kind: RideKind = :ordinary) -> Ride {
  var ride = Ride(:clover, "ann", 3, kind)
  for letter in letters.chars {
    ride = ride.commit(against_left()).play(if letter == 'L' { :left } else { :right })
  }

  ride
}

test "the third catch is a fall" {
  expect ride_of("LRL").grip == 1 and not ride_of("LRL").is_over()
  expect ride_of("LRLL").has_fallen() and ride_of("LRLL").is_over()
}

test "five clean ticks in a row win back one grip, up to the full grip" {
  expect ride_of("LLRRRR").grip == 1
  expect ride_of("LLRRRRR").grip == 2
  expect ride_of("LLRRRRRRRRR").grip == 2
  expect ride_of("LLRRRRRRRRRR").grip == 3
  expect ride_of("LRRRLRR").grip == 1
  expect ride_of("RRRRR").grip == 3
}

test "a ride ends at tick 40, where it can still be a fall" {
  expect not ride_of("R".repeat(39)).is_over()
  expect ride_of("R".repeat(40)).is_over() and not ride_of("R".repeat(40)).has_fallen()
  expect ride_of("R".repeat(37) + "LLL").has_fallen()
}

test "a trial with a lean scores each tick but the one that throws its rider" {
  expect ride_of("", :trial).score() is none and ride_of("RR").score() is none
  expect ride_of("L", :trial).score() == 1 and ride_of("LLL", :trial).score() == 2
  expect ride_of("R".repeat(40), :trial).score() == 40
  expect ride_of("R".repeat(37) + "LLL", :trial).score() == 39
}

test "a hovering broom catches nobody" {
  turn = Ride(:clover, "ann", 1).commit(Buck { prediction: none, salt: "" })
  expect turn.play(each(Lean.all)).grip == 1
}

test "a pattern is the latest leans, oldest first" {
  expect ride_of("RRL").pattern(2) == "RL"
  expect ride_of("RRL").pattern(0) == ""
  expect ride_of("RRL").pattern(4) is none
}

// The digits are from sha256sum.
expect against_left().seal() == "15eb378deffd9cc383dae5041be52698"

test "two bucks whose hashes begin alike have different seals" {
  left = Buck { ..against_left(), salt: "000000005affba3d96ac4fff" }
  right = Buck {
    prediction: left.prediction.map(it => Prediction { ..it, lean: :right }),
    salt: "000000008faec180a4e976aa",
  }

  expect left.seal() != right.seal()
  expect left.seal() == "4c5b845d67d7777789524ab8e96bff42"
  expect right.seal() == "4c5b845d67d777776985268cd1da76a0"
}
