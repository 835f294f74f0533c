fn after(pattern: Str, felt: Counts, tricks: List<Trick> = []) -> (Cue, Habit) {
  (Cue { subject: :anyone, pattern }, Habit { felt, tricks })
}

test "with nothing counted, or only ties, there is no prediction" {
  expect predict([]) is none
  expect predict([after("", Counts {}), after("L", Counts { left: 4, right: 4, forward: 1 })])
    is none
}

test "a clear habit beats a vague one that has more counts" {
  vague = after("", Counts { left: 40, right: 30, forward: 30 })
  clear = after("L", Counts { right: 4 })
  expect predict([vague, clear])?.lean == :right
}

test "a single sighting doesn't outrank a long record" {
  record = after("", Counts { left: 50, right: 25, forward: 25 })
  sighting = after("L", Counts { right: 1 })
  expect predict([sighting, record])?.lean == :left
}

test "21 of 35 is surer than 12 of 19, though they agree to three places" {
  longer = after("L", Counts { left: 12, right: 4, forward: 3 })
  surer = after("", Counts { left: 7, right: 21, forward: 7 })
  expect predict(each([longer, surer], [surer, longer]))?.lean == :right
}

test "one lean makes a habit surer, however large its counts are" {
  many = 1 << 55
  longer = after("L", Counts { left: many, right: 9 })
  surer = after("", Counts { right: many, left: 8 })
  expect predict([longer, surer])?.lean == :right
}

test "of two equally sure habits, the longer pattern is used, and then the rider's own" {
  longer = after("L", Counts { right: 2 })
  shorter = after("", Counts { left: 2 })
  own = (Cue { subject: :rider("ann"), pattern: "" }, Habit { felt: Counts { forward: 2 } })
  expect predict(each([longer, shorter], [shorter, longer], [own, longer]))?.lean == :right
  expect predict(each([own, shorter], [shorter, own]))?.lean == :forward
}

test "a trick is weighed together with what the broom has felt" {
  trick = Trick { teacher: :nettle, counts: Counts { forward: 3 } }
  expect predict([after("R", Counts { left: 2 }, [trick])])?.lean == :forward
  expect predict([after("R", Counts { left: 4 }, [trick])])?.lean == :left
}
