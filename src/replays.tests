import ./command
import ./habits { Cue, Habit, Subject, Trick }
import ./rides { Buck }

// A tick on which the broom expected a lean to the left after this pattern.
fn tick_after(pattern: Str, left: Size, lean: Lean) -> Tick {
  habit = Habit { felt: Counts { left } }
  prediction = Prediction { lean: :left, cue: Cue { subject: :anyone, pattern }, habit }
  Tick { buck: Buck { prediction, salt: "" }, lean }
}

test "the habit that caught most often is blamed, with the counts of its last catch" {
  ticks = [
    tick_after("R", 1, :left),
    tick_after("R", 2, :left),
    tick_after("R", 3, :right),
    tick_after("F", 9, :left),
  ]
  expect giveaway(ticks) == ticks[1].buck.prediction
}

test "of habits that caught equally often, the last is blamed" {
  ticks = [tick_after("R", 1, :left), tick_after("R", 2, :right), tick_after("F", 1, :left)]
  expect giveaway(ticks)?.cue.pattern == "F"
}

test "a replay tells each trick's counts from the total, and says whose leans they were" {
  (subject, counted_for, who) =
    each((Subject.anyone, "anyone", "riders in general"), (:rider("ann"), "ann", "ann"))
  habit = Habit {
    felt: Counts { left: 1, right: 2, forward: 3 },
    tricks: [
      Trick { teacher: :nettle, counts: Counts { left: 10, right: 20 } },
      Trick { teacher: :sorrel, counts: Counts { left: 100, forward: 40 } },
    ],
  }

  prediction = Prediction { lean: :left, cue: Cue { subject, pattern: "" }, habit }
  fall = Ride(:clover, "ann", 1).commit(Buck { prediction, salt: "" }).play(:left)
  expect Replay.of(fall).text() == """
    --- Replay: ann on Clover ---
    tick  lean     expected       L    R    F  counted for
       1  left     left !!      111   22   43  {counted_for} at any time
                                 10   20    0    of those came from Nettle's trick
                                100    0   40    of those came from Sorrel's trick
    What gave ann away: leaning left at any time, caught on tick 1.
    By then Clover knew that {who} had done so 111 of 176 times.
    """
}

// The lines of a fall that's blamed on this subject's counts.
fn fall_blamed_on(subject: Subject, rider: Str) -> List<Text> {
  habit = Habit { felt: Counts { left: 3 } }
  prediction = Prediction { lean: :left, cue: Cue { subject, pattern: "" }, habit }
  fall = Ride(:clover, rider, 1).commit(Buck { prediction, salt: "" }).play(:left)
  Replay.of(fall).text().lines().map(line => copy line)
}

// Only one of a replay's own words could pass for everyone, so this tries each as a name.
test "whatever a rider is named, each line that says whose counts they are tells theirs apart" {
  for line in fall_blamed_on(:anyone, "ann") {
    for word in line.words() {
      name = command.parse_name(word.trim_chars(ascii_set(".,:"))) catch _ { continue }
      (own, everyones) = (fall_blamed_on(:rider(name), name), fall_blamed_on(:anyone, name))
      for at, anns in fall_blamed_on(:rider("ann"), "ann") {
        if anns != fall_blamed_on(:anyone, "ann")[at] { expect own[at] != everyones[at] }
      }
    }
  }
}
