// Looking up what a broom expects.
import server/scenarios
import ./players { join, ride, send, with_server }
import ./replies { longer_patterns, rows_of }

with scenarios

// ann rides Hemlock five times, and it teaches Thistle longer patterns than Thistle would find.
fn teach_thistle() {
  for _ in 0..5 {
    expect ride("ann", "hemlock", "llrr".repeat(10)).contains("throws ann")
  }
}

test "a spectator who studies a broom can tell what it will do, but its rider can't look" {
  with_server(() => {
    join(["ann", "bo"])
    expect send("bo", "study thistle") == "Thistle doesn't know what to expect of bo yet.\n"
    _ = ride("ann", "thistle", "lrlrl")
    study = """
      Thistle bucks against the first of these that fits.
      Habit               Expects  Sure  L  R  F  Catches  Tricks from
      ann after L         right    50%   0  2  0  0
      ann after R         left     50%   2  0  0  1
      anyone after L      right    50%   0  2  0  0
      anyone after R      left     50%   2  0  0  0
      ann at any time     left     45%   3  2  0  0
      anyone at any time  left     45%   3  2  0  0

      """
    expect send("bo", "study thistle") == study
    narrowed = send("bo", "study thistle after lrlr").lines()
    expect narrowed.size == 6 and narrowed[2].starts_with("ann after R ")
    expect not send("bo", "study thistle cy").contains("ann")
    expect send("ann", "study thistle").starts_with("You can't study from up there.")
    expect send("ann", "f").contains("Thistle expected right")
  })
}

test "a study counts a broom's tricks with its own leans, and names their teacher" {
  with_server(() => {
    join(["ann", "bo"])
    _ = ride("ann", "clover", "ffff")
    _ = ride("ann", "bramble", "l")
    _ = send("bo", "watch bramble")
    expect rows_of(send("bo", "study bramble"))[1] == "ann at any time forward 54% 1 0 4 0 Clover"
  })
}

test "a study with too few leans says how many to give" {
  with_server(() => {
    join(["ann"])
    teach_thistle()
    [_, _, row, warning] = send("ann", "study thistle ann after l").lines() else panic("one row")
    expect row.starts_with("ann at any time ") and warning == longer_patterns("Thistle", 2)
    for latest in ["r", "rr", "lrr"] {
      expect send("ann", "study thistle ann after {latest}")
        .ends_with("\n{longer_patterns("Thistle", 4)}\n")
    }

    expect rows_of(send("ann", "study thistle ann after ll"))[1].starts_with("ann after LL right ")
    for ending in [" after ll", " after llrr", " after f", ""] {
      expect not send("ann", "study thistle ann{ending}").contains("longer patterns")
    }
  })
}

test "a study lists 12 habits, and says how to narrow the rest" {
  with_server(() => {
    join(["ann"])
    _ = ride("ann", "hemlock", "llrfl", then: "off")
    lines = send("ann", "study hemlock").lines()
    expect lines.size == 15 and lines[2..14].all(line => line.contains("%"))
    expect lines[14]
      == "It has 6 more that it's no surer of. To narrow them: study hemlock ann after LEANS"
  })
}

test "a study in which no habit fits still says that there are longer patterns" {
  with_server(() => {
    join(["ann"])
    _ = ride("ann", "bramble", "lrf".repeat(3), then: "off")
    expect send("ann", "study clover after r") == """
      Clover doesn't know what to expect of ann yet.
      Clover also knows longer patterns. If the ride has had more leans, give the last 2.

      """
  })
}
