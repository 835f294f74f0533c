import ./habits { Cue, Habit }
import ./rides { Buck }

// A tick on which the broom expected a lean to the left after this pattern.
fn tick_after(pattern: Str, left: Size, lean: Lean) -> Tick {
  habit = Habit { felt: Counts { left } }
  prediction = Prediction { lean: :left, cue: Cue { subject: :anyone, pattern }, habit }
  Tick { buck: Buck { prediction, salt: "" }, lean }
}

test "the habit that caught most often is blamed, with the counts of its last catch" {
  ticks = [
    tick_after("R", 1, :left),
    tick_after("R", 2, :left),
    tick_after("R", 3, :right),
    tick_after("F", 9, :left),
  ]
  expect giveaway(ticks) == ticks[1].buck.prediction
}

test "of habits that caught equally often, the last is blamed" {
  ticks = [tick_after("R", 1, :left), tick_after("R", 2, :right), tick_after("F", 1, :left)]
  expect giveaway(ticks)?.cue.pattern == "F"
}
