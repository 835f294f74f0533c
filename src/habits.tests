fn after(pattern: Str, felt: Counts, tricks: List<Trick> = []) -> (Cue, Habit) {
  (Cue { subject: :anyone, pattern }, Habit { felt, tricks })
}

test "with nothing counted, or only ties, there is no prediction" {
  expect predict([]) is none
  expect predict([after("", Counts {}), after("L", Counts { left: 4, right: 4, forward: 1 })])
    is none
}

test "a clear habit beats a vague one that has more counts" {
  vague = after("", Counts { left: 40, right: 30, forward: 30 })
  clear = after("L", Counts { right: 4 })
  expect predict([vague, clear])?.lean == :right
}

test "a single sighting doesn't outrank a long record" {
  record = after("", Counts { left: 50, right: 25, forward: 25 })
  sighting = after("L", Counts { right: 1 })
  expect predict([sighting, record])?.lean == :left
}

test "of two equally sure habits, the first is used" {
  known = [after("L", Counts { right: 2 }), after("", Counts { left: 2 })]
  expect predict(known)?.lean == :right
}

test "a trick is weighed together with what the broom has felt" {
  trick = Trick { teacher: :nettle, counts: Counts { forward: 3 } }
  expect predict([after("R", Counts { left: 2 }, [trick])])?.lean == :forward
  expect predict([after("R", Counts { left: 4 }, [trick])])?.lean == :left
}
