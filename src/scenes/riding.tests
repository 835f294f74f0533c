// Mounting, leaning and falling, and the time that a rider has to lean.
import tasks
import server/scenarios { close, power_loss, set_disk_fault, start, wait, write_bytes }
import ./players { every_command_but_a_lean, heard, join, ride, send, stop_reading, with_server }

with scenarios

test "a rider who keeps leaning one way is thrown, and the broom is free again" {
  with_server(() => {
    join(["ann", "bo"])
    expect ride("ann", "clover", "").contains("Tick 1  grip ###  buck sealed ")
    expect send("ann", "l")
      .starts_with("ann leans left. Clover hovers, watching.\nTick 2  grip ###")
    expect send("ann", "l").contains("CAUGHT!\nTick 3  grip ##-")
    expect send("ann", "r").contains("Clover expected left")
    expect send("ann", "l").contains("grip #--")
    expect send("ann", "l").contains("Clover throws ann into the hay on tick 5!")
    expect send("ann", "l").starts_with("You aren't on a broom.")
    expect ride("bo", "clover", "").starts_with("bo swings onto Clover")
  })
}

test "the fifth clean tick in a row wins back a grip, and no earlier one does" {
  with_server(() => {
    join(["ann"])
    earlier = ride("ann", "clover", "llrrff")
    expect earlier.count("CAUGHT!") == 1 and earlier.contains("CAUGHT!\nTick 3  grip ##-  ")
    expect not earlier.contains("Grip regained!")
    expect send("ann", "l")
      .starts_with("ann leans left. Clover hovers, watching. Grip regained!\nTick 8  grip ###  ")
  })
}

test "nobody else can take, steer or end a ride" {
  with_server(() => {
    join(["ann", "bo"])
    _ = ride("ann", "clover", "l")
    expect send("bo", "ride clover") == "Someone is riding Clover already.\n"
    expect send("bo", "l").starts_with("You aren't on a broom.")
    expect send("bo", "off") == "You aren't on a broom.\n"
    expect send("bo", "brooms").contains("out with ann")
    close("bo")
    expect send("ann", "ride nettle") == "You're still on Clover.\n"
    expect send("ann", "off").starts_with("ann slides off Clover after 1 tick.")
  })
}

test "of riders who reach for a broom at once, one gets it" {
  with_server(() => {
    names: List<Str> = ["ann", "bo", "cy"]
    join(names)
    replies = simulate(only: [], () => tasks.map(names, name => send(name, "ride nettle")))
    expect replies.count(reply => reply.contains("Tick 1  grip")) == 1
  })
}

test "a broom remembers through a dropped connection, a new rider and a power failure" {
  with_server(() => {
    join(["ann", "bo"])
    _ = ride("ann", "clover", "ff")
    close("ann")
    _ = heard("bo")
    expect ride("bo", "clover", "l").contains("Clover expected forward")

    power_loss()
    start([])
    join(["cy"])
    expect ride("cy", "clover", "f").contains("CAUGHT!")
  })
}

test "a tick that can't be saved calls the ride off, and reveals nothing" {
  with_server(() => {
    join(["ann"])
    _ = ride("ann", "clover", "l")
    set_disk_fault(:full)
    expect send("ann", "l") == "That tick may not have been saved, so the ride is called off.\n"
    set_disk_fault(:ok)
    expect ride("ann", "clover", "l").contains("CAUGHT!")
  })
}

test "a rider who doesn't lean for two minutes gives the broom up, whatever else they send" {
  with_server(() => {
    join(["ann", "bo"])
    _ = ride("ann", "clover", "")
    wait(100s)
    _ = send("ann", "l")
    wait(100s)
    _ = write_bytes("ann", each("", "help\n", "half a li"), 1s)
    expect send("bo", "ride clover") == "Someone is riding Clover already.\n"
    wait(20s)
    expect heard("ann").starts_with("You've sat still for too long.\nann slides off Clover")
    expect send("bo", "ride clover").contains("Tick 1")
  })
}

test "a rider who leaves their replies unread still has only two minutes" {
  with_server(() => {
    join(["ann", "bo"])
    _ = ride("ann", "clover", "l")
    wait(110s)
    stop_reading("ann")
    wait(15s)
    expect send("bo", "ride clover").contains("Tick 1")
  })
}

test "no line but a lean keeps a broom past two minutes, however many go unread" {
  with_server(() => {
    join(["ann", "bo"])
    _ = ride("ann", "clover", "l")
    wait(110s)
    _ = write_bytes("ann", "{each(every_command_but_a_lean)}\n".repeat(each(1, 4000)), 0s)
    wait(5s)
    expect send("bo", "brooms").contains("out with ann")
    wait(7s)
    expect send("bo", "ride clover").contains("Tick 1")
    expect send("bo", "replay ann").contains("   1  left")
  })
}
