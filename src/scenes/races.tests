// Players who act at once, and saves that fail partway.
import tasks
import server/scenarios { close, send_sigterm, set_disk_fault, start, wait, write_bytes }
import ../model { Mount }
import ./players { heard, join, past_thistle, qualify, ride, score, send, trial, with_server }
import ./replies { rows_of }

with scenarios

test "stablemates whose riders fall at once lose no lean, and count none twice" {
  with_server(() => {
    join(["ann", "bo"])
    _ = ride("ann", "clover", "lll")
    _ = ride("bo", "bramble", "lll")
    names: List<Str> = ["ann", "bo"]
    told = simulate(only: [], () => tasks.map(names, name => send(name, "l")))
    expect told.all(reply => reply.contains("--- Replay"))
    expect send("ann", "study clover").contains("ann at any time     left     60%   4  0  0  3")
    expect send("bo", "study bramble").contains("anyone at any time  left     60%   4  0  0  0")
  })
}

test "stablemates whose rides end together still exchange their tricks" {
  with_server(() => {
    join(["ann", "bo"])
    _ = ride("ann", "clover", "lll")
    _ = ride("bo", "bramble", "rrr")
    set_disk_fault(:slow(500ms))
    if each(false, true) {
      for (name, line) in [("ann", "l\n"), ("bo", "r\n")] { _ = write_bytes(name, line, 0s) }
    }

    send_sigterm()

    set_disk_fault(:ok)
    start([])
    join(["cy"])

    // Only the tricks against the rider who came in last are shared.
    expect send("cy", "study clover bo").contains("Bramble")
      or send("cy", "study bramble ann").contains("Clover")
  })
}

test "a broom that is mounted as it hears a trick picks its first buck with that trick" {
  with_server(() => {
    join(["ann", "bo"])
    _ = ride("ann", "clover", "llll") + ride("bo", "clover", "lll")
    set_disk_fault(:slow(1s))
    _ = write_bytes("bo", "swap bramble nettle\n", 0s)
    _ = write_bytes("ann", "ride nettle\n", 0s)
    wait(5s)
    set_disk_fault(:ok)
    expect heard("bo").contains("Clover shows Nettle a trick: watch anyone at any time")
    expect send("ann", "l").contains("CAUGHT!")
  })
}

// This runs many times, with a crash, a power loss or a bad disk at each write in turn.
test "whatever fails, a tick and its trust are saved together, and one that was shown is kept" {
  with_server(() => {
    join(["ann"])
    _ = ride("ann", "clover", "lrflrflrf")
    reply = simulate(() => send("ann", "l"))

    join(["bo"])
    has_tick = send("bo", "study clover ann").contains("4  3  3")
    has_trust = send("bo", "ranks").ends_with("0 of 6  1\n")
    expect has_tick == has_trust
    expect has_tick or not reply.contains("ann leans left")
  })
}

test "whatever fails, a trial's tick and its score are saved together, and no best goes down" {
  with_server(() => {
    join(["ann"])
    qualify("ann")
    _ = score("ann", 3) + trial("ann", "clover", "lrf")
    reply = simulate(() => send("ann", "l"))

    close("ann")
    join(["bo"])
    has_tick = send("bo", "study clover ann").contains("13  12  12")
    expect rows_of(send("bo", "trials clover")) == ["1 ann {if has_tick { 4 } else { 3 }}"]
    expect has_tick or not reply.contains("ann leans left")
  })
}

test "two trials at once each keep their own broom shut, and their own score" {
  with_server(() => {
    join(["ann", "bo", "cy"])
    qualify("ann")
    _ = ride("bo", "thistle", past_thistle.0, then: "off")
    _ = trial("ann", "clover", "lr") + trial("bo", "thistle", past_thistle.1.first_bytes(2))
    expect send("ann", "study thistle") == "You can't study from up there.\n"
    names: List<Str> = ["ann", "bo"]
    _ = simulate(only: [], () => tasks.map(names, name => send(name, "f")))

    expect send("ann", "off").contains("ann scores 3 in a trial on Clover. A paddock record!")
    expect send("cy", "study thistle") == "Thistle is on trial. Study it afterward.\n"
    expect send("bo", "off").contains("bo scores 3 in a trial on Thistle. A paddock record!")
    (anns, bos) = ("ann 3 3 - - - - -", "bo 3 - 3 - - - -")
    totals = rows_of(send("cy", "trials"))
    expect totals == ["1 {anns}", "2 {bos}"] or totals == ["1 {bos}", "2 {anns}"]
  })
}

test "of players who sign and reach for one broom at once, each keeps their sign and one rides" {
  with_server(() => {
    names: List<Str> = ["ann", "bo", "cy"]
    join(names)
    replies = simulate(only: [], () => tasks.map(names, name => {
      send(name, "sign by {name}\nride nettle\nwho")
    }))

    rider = names[replies.find_where(reply => reply.contains("Tick 1")) else panic("no rider")]
    rows: List<Text> = ["{rider} riding Nettle by {rider}"]
      + names.filter(name => name != rider).map(name => "{name} at the fence by {name}")
    expect replies.all(reply => reply.count("  riding Nettle  ") == 1)
    for name in names { expect rows_of(send(name, "who")) == rows }
  })
}

// ## Two players at once

// What a player does in the shed, or on the way to or from it.
type Act = fall(Text) | slide_off(Text) | swap(Text) | mount(Text)

// Clover and Bramble begin in one stall, and Sorrel and Nettle in another.
const acts: List<Act> = [
  :fall("clover"),
  :fall("bramble"),
  :slide_off("bramble"),
  :slide_off("nettle"),
  :swap("clover nettle"),
  :swap("bramble sorrel"),
  :mount("bramble"),
  :mount("nettle"),
]

// Returns the line that carries the act out.
fn prepare(name: Str, act: Act) -> Text {
  if act is :fall(broom) | :slide_off(broom) {
    told = ride(name, broom, "ll")
    expect told.contains("Tick 3  grip #--") or told.starts_with("Someone is riding")
  }

  match act {
    :fall(_) => "l\n"
    :slide_off(_) => "off\n"
    :swap(brooms) => "swap {brooms}\n"
    :mount(broom) => "ride {broom}\n"
  }
}

// Has ann and bo act in the given order, `gap` apart, on a disk that takes a second to save.
// Returns where each broom then is, what it knows, and the counts behind any buck that it sealed.
fn paddock_after(ann: Act, bo: Act, order: [Str], gap: Duration) -> Text {
  var seen = ""
  with_server(() => {
    join(["ann", "bo", "cy"])

    // So that a new rider is caught by what a broom knows of anyone, which makes that a trick.
    for broom in ["clover", "bramble", "nettle"] { _ = ride("cy", broom, "l", then: "off") }

    (anns_line, bos_line) = (prepare("ann", ann), prepare("bo", bo))
    set_disk_fault(:slow(1s), optional: true)
    for name in order {
      _ = write_bytes(name, if name == "ann" { anns_line } else { bos_line }, 0s)
      wait(gap)
    }

    wait(5s)
    set_disk_fault(:ok)
    studies = Mount.all.map(broom => "study {broom.name} ann\nstudy {broom.name} bo\n")
    seen = send("cy", "{studies.join("")}brooms")
    for name in ["ann", "bo"] {
      _ = send(name, "l\noff")
      seen.add(send(name, "replay"))
    }
  })

  seen
}

test "what two players do at once ends as it would if one had gone first" {
  (ann, bo) = (each(acts), each(acts))
  at_once = paddock_after(ann, bo, ["ann", "bo"], 0s)
  expect at_once == paddock_after(ann, bo, ["ann", "bo"], 5s)
    or at_once == paddock_after(ann, bo, ["bo", "ann"], 5s)
}
