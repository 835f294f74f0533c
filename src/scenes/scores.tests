// The scores of trials, their praise and their boards.
import server/scenarios { close, kill, power_loss, set_disk_fault, start }
import ./players { heard, join, past_thistle, qualify, ride, score, send, trial, with_server }
import ./replies { no_scores, rows_of }

with scenarios

test "the tick that throws a rider doesn't count, and all who hear of the fall hear the score" {
  with_server(() => {
    join(["ann", "bo", "cy"])
    qualify("ann")
    _ = send("bo", "watch clover")
    told = trial("ann", "clover", "lrflrflrfllll")
    expect told.contains("10 ticks! Clover's trust in ann rises to 4.\nTick 11  grip ###  ")
    expect told.count("CAUGHT!") == 3
    for news in [told, heard("bo"), heard("cy")] {
      expect news.contains("""
        Clover throws ann into the hay on tick 13!
        ann scores 12 in a trial on Clover. A paddock record!

        """)
    }

    replay = send("cy", "replay ann")
    expect replay.starts_with("--- Replay: ann on Clover (trial) ---\n") and told.contains(replay)
    expect replay.ends_with("By then Clover knew that ann had done so 16 of 42 times.\n")
  })
}

test "a score is praised if it beats everyone's or the rider's own, and a tie beats nothing" {
  with_server(() => {
    join(["ann", "bo"])
    for name in ["ann", "bo"] { qualify(name) }
    expect score("bo", 6) == "bo scores 6 in a trial on Clover. A paddock record!"
    expect score("ann", 6) == "ann scores 6 in a trial on Clover. A personal best!"
    expect score("bo", 3) == "bo scores 3 in a trial on Clover."
    qualify("ann")
    expect score("bo", 6) == "bo scores 6 in a trial on Clover."
    expect rows_of(send("ann", "trials clover")) == ["1 bo 6", "2 ann 6"]
    expect score("ann", 9) == "ann scores 9 in a trial on Clover. A paddock record!"
    expect rows_of(send("ann", "trials clover")) == ["1 ann 9", "2 bo 6"]
  })
}

test "spectators hear the score of a rider who leaves, and it stands" {
  with_server(() => {
    join(["ann", "bo", "cy"])
    for name in ["ann", "bo"] { qualify(name) }
    _ = send("bo", "watch clover") + trial("ann", "clover", "lrf")
    if each(false, true) { close("ann") } else { _ = send("ann", "quit") }
    for name in ["bo", "cy"] {
      expect heard(name)
        .ends_with("after 3 ticks.\nann scores 3 in a trial on Clover. A paddock record!\n")
    }

    expect score("bo", 3) == "bo scores 3 in a trial on Clover. A personal best!"
  })
}

test "a trial that a failed save calls off scores the ticks before it" {
  with_server(() => {
    join(["ann", "bo"])
    qualify("ann")
    (letters, line) =
      each(("", ""), ("lrf", "ann scores 3 in a trial on Clover. A paddock record!\n"))
    _ = send("bo", "watch clover") + trial("ann", "clover", letters) + heard("bo")
    set_disk_fault(:full)
    expect send("ann", "l")
      == "That tick may not have been saved, so the ride is called off.\n{line}"
    expect heard("bo") == "ann's ride is called off.\n{line}"
  })
}

test "a trial's score stands after a crash, which opens its broom again" {
  with_server(() => {
    join(["ann"])
    qualify("ann")
    _ = trial("ann", "clover", "lrflrflrf")
    if each(false, true) { kill() } else { power_loss() }

    start([])
    close("ann")
    join(["ann"])
    expect rows_of(send("ann", "trials clover")) == ["1 ann 9"]

    // Its totals are level, so it has no habit to list.
    expect send("ann", "study clover") == "Clover doesn't know what to expect of ann yet.\n"
    expect trial("ann", "clover", "lrf".repeat(13) + "l")
      .contains("ann rode all 40 ticks!\nann scores 40 in a trial on Clover. A paddock record!\n")
  })
}

test "a board lists ten riders, and then the viewer if they have a score further down" {
  with_server(() => {
    names: List<Text> = ["ann"] + List.filled_by(10, at => "p{at + 2}") + ["bo"]
    for name in names { join([name]) }
    _ = ride("ann", "thistle", past_thistle.0, then: "off")
    _ = trial("ann", "thistle", past_thistle.1, then: "off")
    for at, name in names {
      qualify(name)
      _ = score(name, at + 1)

      // This levels Clover's totals again.
      _ = ride(name, "clover", "lrf"[(at + 1) % 3..], then: "off")
    }

    ten = List.filled_by(10, at => "{at + 1} {names[11 - at]} {12 - at}")
    expect rows_of(send("ann", "trials clover")) == ten + ["12 ann 1"]
    expect rows_of(send("p2", "trials clover")) == ten + ["11 p2 2"]
    for name in ["bo", "p3"] { expect rows_of(send(name, "trials clover")) == ten }
    expect send("bo", "trials thistle") == "Place  Apprentice  Score\n1      ann         14\n"
    expect send("bo", "trials nettle") == no_scores
    expect send("ann", "trials").lines()[..3] == [
      "Place  Apprentice  Total  Clover  Thistle  Sorrel  Bramble  Nettle  Hemlock",
      "1      ann         15     1       14       -       -        -       -",
      "2      bo          12     12      -        -       -        -       -",
    ]
    expect rows_of(send("p2", "trials"))[9..] == ["10 p4 4 4 - - - - -", "12 p2 2 2 - - - - -"]
  })
}
