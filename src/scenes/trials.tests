// Who may ride a trial, and what it shuts out. Its score is in scores.tests.
import tasks
import server/scenarios { close, send_sigterm, set_disk_fault, start, wait, write_bytes }
import ./players {
  every_command_but_a_lean, heard, join, qualify, read_for, ride, send, trial, with_server,
}
import ./replies { no_scores }

with scenarios

const on_trial = "Clover is on trial. Study it afterward.\n"

test "a trial takes 3 trust from that broom, and has 3 grip whatever the trust" {
  with_server(() => {
    join(["ann", "bo"])
    expect trial("ann", "clover", "")
      == "Clover doesn't trust you enough for a trial. It takes 3 trust.\n"
    expect send("ann", "l").starts_with("You aren't on a broom.")
    qualify("ann")
    expect send("ann", "trial thistle")
      == "Thistle doesn't trust you enough for a trial. It takes 3 trust.\n"

    _ = heard("bo")
    news = "ann swings onto Clover, a dozy hearth brush, for a trial."
    told = trial("ann", "clover", "")
    expect told.starts_with(news) and told.contains("Tick 1  grip ###  ")
    expect heard("bo") == "{news} To see it, type: watch clover\n"
    expect trial("bo", "clover", "") == "Someone is riding Clover already.\n"
    expect send("bo", "brooms").contains("on trial with ann")
    expect send("ann", "off") == "ann slides off Clover after 0 ticks.\n"
    expect send("ann", "trials") == no_scores
    expect ride("ann", "clover", "").contains("Tick 1  grip ####  ")
  })
}

test "2 trust is too little for a trial, and a refusal leaves a spectator where they were" {
  with_server(() => {
    join(["ann", "bo"])
    _ = ride("ann", "clover", "lrf".repeat(9), then: "off\nwatch nettle")
    expect trial("ann", "clover", "").starts_with("Clover doesn't trust you enough")
    expect send("bo", "watch nettle\ncall hello").ends_with("Heard by 1.\n")
    expect ride("bo", "clover", "").contains("Tick 1")
  })
}

test "a trial is refused as a ride is, and takes the same breath" {
  with_server(() => {
    join(["ann"])
    for words in ["", " mop", " clover now"] {
      expect send("ann", "trial{words}") == send("ann", "ride{words}")
    }

    _ = ride("ann", "nettle", "")
    wait(10s)
    expect send("ann", "trial clover\nride clover\n".repeat(6))
      == "You're still on Nettle.\n".repeat(10)
        + "Catch your breath, and try again in a second.\n".repeat(2)
  })
}

test "a trial's replay says that it was one, even after a restart" {
  with_server(() => {
    join(["ann"])
    qualify("ann")
    _ = trial("ann", "clover", "l")
    send_sigterm()

    start([])
    join(["bo"])
    expect send("bo", "replay ann").starts_with("--- Replay: ann on Clover (trial) ---\n")
  })
}

test "a trial gives 20 seconds for each lean, and the next ordinary ride has its two minutes" {
  with_server(() => {
    join(["ann"])
    qualify("ann")
    _ = trial("ann", "clover", "")
    for lean in ["l", "r", "f"] {
      wait(19s)
      expect send("ann", lean).starts_with("ann leans ")
    }

    wait(19s)
    expect heard("ann") == ""
    wait(1s)
    expect heard("ann") == """
      You've sat still for too long.
      ann slides off Clover after 3 ticks.
      ann scores 3 in a trial on Clover. A paddock record!

      """

    _ = ride("ann", "clover", "")
    wait(100s)
    expect send("ann", "l").starts_with("ann leans left.")
  })
}

test "no line but a lean keeps a trial going past 20 seconds, however many go unread" {
  with_server(() => {
    join(["ann", "bo"])
    qualify("ann")
    _ = trial("ann", "clover", "l")
    wait(12s)
    _ = write_bytes("ann", "{each(every_command_but_a_lean)}\n".repeat(each(1, 4000)), 0s)
    wait(5s)
    expect send("bo", "brooms").contains("on trial with ann")
    wait(5s)
    expect send("bo", "ride clover").contains("Tick 1")
  })
}

test "a trial shuts out studies and calls, and the next ordinary ride doesn't" {
  with_server(() => {
    join(["ann", "bo", "cy"])
    qualify("ann")
    for name in ["bo", "cy"] { _ = send(name, "watch clover") }
    bramble = send("bo", "study bramble")
    _ = trial("ann", "clover", "")
    for form in ["", " ann", " after l", " bo after l"] {
      expect send("bo", "study clover{form}") == on_trial
    }

    expect send("bo", "study bramble") == bramble
    for broom in ["clover", "bramble"] {
      expect send("ann", "study {broom}") == "You can't study from up there.\n"
    }

    _ = heard("cy")
    expect send("bo", "call not left") == "Heard by 1.\n"
    expect heard("cy") == "bo calls: not left\n"
    told = write_bytes("ann", "l\noff\n", 5s).bytes().utf8_lossy() + heard("ann")
    expect told.contains("ann slides off") and not told.contains("not left")
    expect heard("cy").starts_with("ann leans left.")
    expect send("bo", "study clover").starts_with("Clover bucks against")

    _ = ride("ann", "clover", "")
    expect send("bo", "study clover").starts_with("Clover bucks against")
    expect send("bo", "call not right") == "Heard by 2.\n"
    expect heard("ann") == "bo calls: not right\n"
  })
}

test "a rider on trial can still call, and a rider elsewhere is told of the trial" {
  with_server(() => {
    join(["ann", "bo"])
    qualify("ann")
    _ = trial("ann", "clover", "") + send("bo", "watch clover")
    expect send("bo", "call hello") == "Nobody is near enough to hear.\n"
    expect send("ann", "call quiet") == "Heard by 1.\n"
    _ = ride("bo", "nettle", "")
    expect send("bo", "study clover") == on_trial
    expect send("bo", "study nettle")
      == "You can't study from up there. Listen to the spectators!\n"
  })
}

test "no command gets a rider on trial any word that another player has typed but their name" {
  with_server(() => {
    join(["ann", "bo"])
    qualify("ann")
    _ = trial("ann", "clover", "l")
    _ = send("bo", "call psst\nride nettle\ncall psst\nl\noff\nwatch clover\ncall psst\npsst")
    _ = send("bo", "study bramble psst\nreplay psst\nsign psst")
    commands = every_command_but_a_lean + ["seals bo", "trials clover", "r", "off"]
    told = read_for(5s, "ann", after: "{commands.join("\n")}\n")
    expect told.contains("ann scores 2 ") and not told.contains("psst")
  })
}

test "a call that is still waiting as a trial is asked for comes before it begins" {
  with_server(() => {
    join(["ann", "bo"])
    qualify("ann")

    // Bo calls while the end of ann's ride is being saved, with her next command already sent.
    _ = ride("ann", "clover", "l") + send("bo", "watch clover")
    set_disk_fault(:slow(1s))
    _ = write_bytes("ann", "off\ntrial clover\n", 0s)
    expect write_bytes("bo", "call before\n", 100ms).bytes() == "Heard by 1.\n"
    wait(2s)
    set_disk_fault(:ok)
    _ = send("bo", "call during")

    (before, during) = heard("ann").cut_text("for a trial.")
    expect before.contains("bo calls: before") and during?.contains("calls") == false
  })
}

test "a call that races the start of a trial is heard before it, after it or not at all" {
  with_server(() => {
    join(["ann", "bo"])
    qualify("ann")
    _ = send("ann", "watch clover") + send("bo", "watch clover")
    lines: List<(Str, Str)> = [("ann", "trial clover\n"), ("bo", "call psst\n")]
    replies = simulate(only: [], () => tasks.map(lines, ((name, line)) => {
      read_for(1s, name, after: line)
    }))

    expect replies[0].cut_text("for a trial.").1?.contains("psst") == false
    told = replies[0] + send("ann", "off") + heard("ann")
    expect told.contains("psst") == replies[1].contains("Heard by 1.")
  })
}

test "however a trial ends, its broom can be studied again" {
  with_server(() => {
    join(["ann", "bo"])
    qualify("ann")
    _ = trial("ann", "clover", "l")
    match each("off", "quit", "l\nl\nl", "hang up", "sit still", "full disk") {
      "hang up" => close("ann")
      "sit still" => wait(20s)
      "full disk" => {
        set_disk_fault(:full)
        _ = send("ann", "r")
      }
      lines => _ = send("ann", lines)
    }

    expect send("bo", "study clover").starts_with("Clover bucks against")
  })
}
