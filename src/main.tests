// These tests run the real main on a simulated network, disk and clock.
import codec
import net
import random
import runtime
import sha256
import tasks
import server/scenarios {
  close, host, kill, partition, power_loss, send_sigterm, set_disk_fault, start, wait, write_bytes,
}
import ./habits { Lean }
import ./model { Allowance, Crowd, Model, Mount, Person }
import ./scenes/players {
  every_command_but_a_lean, heard, heckle, join, keep_heckling, long_call, mount_and_lean,
  past_thistle, qualify, read_for, read_to_end, ride, score, send, stop_reading, trial, visit_from,
  with_server,
}
import ./scenes/replies { longer_patterns, no_scores, rows_of, seals_in, shed_lines, single_spaced }

with scenarios

test "a name belongs to one connection at a time" {
  with_server(() => {
    join(["ann"])
    expect send("other", "ANN").contains("Someone called ann is here already.")
    expect send("other", "ann lee").starts_with("A name is 1 to 16 letters")
    close("ann")
    _ = heard("other")
    expect send("other", "ann").starts_with("Welcome, ann.")
  })
}

test "of players who give the same name at once, one gets it" {
  with_server(() => {
    replies = simulate(only: [], () => tasks.map_index(3, i => send("client-{i}", "ann")))
    expect replies.count(reply => reply.contains("Welcome, ann.")) == 1
  })
}

test "a word that means something here isn't a name, and quit hangs up with nothing said" {
  with_server(() => {
    for word in ["help", "Clover"] {
      expect send("newcomer", word)
        == "That word already means something here.\nWhat's your name, apprentice?\n"
    }

    reply = write_bytes("newcomer", "QUIT\n", 1s)
    expect reply.bytes().is_empty() and reply.is_closed()
  })
}

test "a newcomer who gives no name for five minutes is shut out" {
  with_server(() => {
    expect heard("newcomer").ends_with("What's your name, apprentice?\n")
    wait(299s)
    expect heard("newcomer") == ""
    reply = write_bytes("newcomer", "", 1s)
    expect reply.bytes() == "You've been quiet for a while, so the gate swings shut.\n"
    expect reply.is_closed()
  })
}

test "the herd is listed, and a typing mistake doesn't end the visit" {
  with_server(() => {
    join(["ann"])
    expect send("ann", "brums") == "That isn't a command. Type help to see them.\n"
    expect send("ann", "brooms").contains("Bramble  1      last 2 leans")
    expect write_bytes("ann", "quit\n", 1s).is_closed()
  })
}

test "a command that lacks its broom or misspells its leans gets a hint, and ? is help" {
  with_server(() => {
    join(["ann"])
    for word in ["ride", "trial", "watch", "study"] {
      expect send("ann", word)
        == "Which broom? The brooms are clover, thistle, sorrel, bramble, nettle, hemlock.\n"
    }

    help = send("ann", "help")
    expect help.ends_with("help, quit\n") and send("ann", "?") == help
    expect send("ann", "study clover after up")
      == "Write the leans as letters, oldest first, as in: after llf\n"
  })
}

test "a shutdown says goodbye" {
  with_server(() => {
    join(["ann"])
    send_sigterm()
    expect heard("ann") == "The paddock is closing. The brooms will remember you.\n"
  })
}

// ## Arrivals

const too_many_arrivals = "Too many arrivals from your address. Try again in a minute.\n"

// Gives a good name and quits, and returns whether the name was accepted.
fn arrive_from(machine: Str) -> Bool {
  told = visit_from(machine, "guest\nquit")
  is_welcomed = told.contains("Welcome, guest.")
  expect is_welcomed or told.ends_with("What's your name, apprentice?\n{too_many_arrivals}")
  is_welcomed
}

// Of this many who try at once, the first `welcomed` get in, and no others.
fn expect_arrivals(machine: Str, tries: Int, welcomed: Int) {
  for done in 0..tries { expect arrive_from(machine) == (done < welcomed) }
}

test "a heckler who keeps coming back under new names is heard 600 times" {
  with_server(() => {
    join(["ann"])
    _ = ride("ann", "nettle", "")
    for number in 0..100 {
      _ = heckle("h{number}", "watch nettle", "boo")
      wait(30ms)
    }

    expect read_for(5s, "ann").count("calls: boo") == 600
  })
}

test "the 61st from an address is turned away, which leaves the name free and the ride going" {
  with_server(() => {
    join(["ann"])
    _ = ride("ann", "clover", "")
    for number in 0..59 {
      expect write_bytes("p{number}", "p{number}\nquit\n", 1s).bytes().contains("Welcome")
    }

    _ = heard("bo")
    reply = write_bytes("bo", "bo\nride nettle\n", 1s)
    expect reply.bytes() == too_many_arrivals and reply.is_closed()
    expect visit_from("elsewhere", "bo\nquit").contains("Welcome, bo.")
    expect send("ann", "l").starts_with("ann leans left. Clover hovers, watching.\nTick 2")
  })
}

test "being turned away costs nothing, and an address earns back 60 arrivals at most" {
  with_server(() => {
    expect_arrivals("school", 60, welcomed: 60)
    for _ in 0..20 {
      wait(1s)
      expect not arrive_from("school")
    }

    wait(11s)
    expect_arrivals("school", 2, welcomed: 1)
    wait(1h)
    expect_arrivals("school", 61, welcomed: 60)
  })
}

test "a name that is badly formed or already here costs nothing, and is answered as ever" {
  with_server(() => {
    join(["ann"])
    refused = "a b\n".repeat(100) + "ann\n".repeat(100)
    question = "What's your name, apprentice?\n"
    answers = "A name is 1 to 16 letters or digits, with no spaces.\n{question}".repeat(100)
      + "Someone called ann is here already.\n{question}".repeat(100)
    expect send("second", "{refused}bo").starts_with("{answers}Welcome, bo.")
    for number in 0..58 {
      expect write_bytes("p{number}", "p{number}\n", 1s).bytes().contains("Welcome")
    }

    expect send("last", "{refused}cy") == answers + too_many_arrivals
  })
}

test "of players from one address who give their names at once, only 60 get in" {
  with_server(() => {
    expect_arrivals("school", 58, welcomed: 58)
    told = simulate(only: [], () => tasks.map_index(4, i => visit_from("school", "p{i}\nquit")))
    expect told.count(it => it.contains("Welcome")) == 2
    expect told.count(it => it.ends_with(too_many_arrivals)) == 2
  })
}

test "while memory is short a newcomer is told that it's full, and those who are in stay" {
  with_server(() => {
    join(["ann"])
    expect_arrivals("school", each(0, 1, 59), welcomed: 60)
    wait(each(0s, 1h))
    runtime.simulate_memory_shortage(true)
    expect visit_from("school", "bo").ends_with("?\nThe paddock is full. Try again soon.\n")
    expect send("ann", "who").ends_with("ann         at the fence\n")

    runtime.simulate_memory_shortage(false)
    expect visit_from("school", "bo\nquit").contains("Welcome, bo.")
  })
}

test "whoever comes and goes, each address gets just the arrivals that a model gives" (seed: u64) {
  with_server(() => {
    join(["ann"])
    var dice = random.new(seed), allowances = List.filled(3, Allowance {})
    for _ in 0..16 {
      at = dice.below(3)
      for _ in 0..[1, 2, 30, 61][dice.below(4)] {
        name = ["guest", "guest", "guest", "guest", "ann", "a b"][dice.below(6)]
        if name == "guest" {
          expect arrive_from("machine{at}") == allowances[at].arrive()
        } else {
          expect visit_from("machine{at}", "{name}\nquit").ends_with("apprentice?\n")
        }
      }

      seconds = [0, 1, 14, 29, 30, 31, 95, 1799][dice.below(8)]
      wait(Duration.from_seconds(seconds), jumps: 1)
      for edit allowance in allowances { allowance.pass(seconds) }
    }

    expect send("ann", "ranks") == "Nobody has ridden yet.\n"
  })
}

// ## Riding

test "a rider who keeps leaning one way is thrown, and the broom is free again" {
  with_server(() => {
    join(["ann", "bo"])
    expect ride("ann", "clover", "").contains("Tick 1  grip ###  buck sealed ")
    expect send("ann", "l")
      .starts_with("ann leans left. Clover hovers, watching.\nTick 2  grip ###")
    expect send("ann", "l").contains("CAUGHT!\nTick 3  grip ##-")
    expect send("ann", "r").contains("Clover expected left")
    expect send("ann", "l").contains("grip #--")
    expect send("ann", "l").contains("Clover throws ann into the hay on tick 5!")
    expect send("ann", "l").starts_with("You aren't on a broom.")
    expect ride("bo", "clover", "").starts_with("bo swings onto Clover")
  })
}

test "the fifth clean tick in a row wins back a grip, and no earlier one does" {
  with_server(() => {
    join(["ann"])
    earlier = ride("ann", "clover", "llrrff")
    expect earlier.count("CAUGHT!") == 1 and earlier.contains("CAUGHT!\nTick 3  grip ##-  ")
    expect not earlier.contains("Grip regained!")
    expect send("ann", "l")
      .starts_with("ann leans left. Clover hovers, watching. Grip regained!\nTick 8  grip ###  ")
  })
}

test "nobody else can take, steer or end a ride" {
  with_server(() => {
    join(["ann", "bo"])
    _ = ride("ann", "clover", "l")
    expect send("bo", "ride clover") == "Someone is riding Clover already.\n"
    expect send("bo", "l").starts_with("You aren't on a broom.")
    expect send("bo", "off") == "You aren't on a broom.\n"
    expect send("bo", "brooms").contains("out with ann")
    close("bo")
    expect send("ann", "ride nettle") == "You're still on Clover.\n"
    expect send("ann", "off").starts_with("ann slides off Clover after 1 tick.")
  })
}

test "of riders who reach for a broom at once, one gets it" {
  with_server(() => {
    names: List<Str> = ["ann", "bo", "cy"]
    join(names)
    replies = simulate(only: [], () => tasks.map(names, name => send(name, "ride nettle")))
    expect replies.count(reply => reply.contains("Tick 1  grip")) == 1
  })
}

test "a broom remembers through a dropped connection, a new rider and a power failure" {
  with_server(() => {
    join(["ann", "bo"])
    _ = ride("ann", "clover", "ff")
    close("ann")
    _ = heard("bo")
    expect ride("bo", "clover", "l").contains("Clover expected forward")

    power_loss()
    start([])
    join(["cy"])
    expect ride("cy", "clover", "f").contains("CAUGHT!")
  })
}

test "a tick that can't be saved calls the ride off, and reveals nothing" {
  with_server(() => {
    join(["ann"])
    _ = ride("ann", "clover", "l")
    set_disk_fault(:full)
    expect send("ann", "l") == "That tick may not have been saved, so the ride is called off.\n"
    set_disk_fault(:ok)
    expect ride("ann", "clover", "l").contains("CAUGHT!")
  })
}

test "a rider who doesn't lean for two minutes gives the broom up, whatever else they send" {
  with_server(() => {
    join(["ann", "bo"])
    _ = ride("ann", "clover", "")
    wait(100s)
    _ = send("ann", "l")
    wait(100s)
    _ = write_bytes("ann", each("", "help\n", "half a li"), 1s)
    expect send("bo", "ride clover") == "Someone is riding Clover already.\n"
    wait(20s)
    expect heard("ann").starts_with("You've sat still for too long.\nann slides off Clover")
    expect send("bo", "ride clover").contains("Tick 1")
  })
}

test "a rider who leaves their replies unread still has only two minutes" {
  with_server(() => {
    join(["ann", "bo"])
    _ = ride("ann", "clover", "l")
    wait(110s)
    stop_reading("ann")
    wait(15s)
    expect send("bo", "ride clover").contains("Tick 1")
  })
}

test "no line but a lean keeps a broom past two minutes, however many go unread" {
  with_server(() => {
    join(["ann", "bo"])
    _ = ride("ann", "clover", "l")
    wait(110s)
    _ = write_bytes("ann", "{each(every_command_but_a_lean)}\n".repeat(each(1, 4000)), 0s)
    wait(5s)
    expect send("bo", "brooms").contains("out with ann")
    wait(7s)
    expect send("bo", "ride clover").contains("Tick 1")
    expect send("bo", "replay ann").contains("   1  left")
  })
}

test "a line may come in pieces, but one that is too long ends the visit and frees the broom" {
  with_server(() => {
    join(["ann", "bo"])
    _ = write_bytes("ann", "ride clo", 1s)
    expect send("ann", "ver\r").contains("Tick 1")
    expect write_bytes("ann", "x".repeat(1002) + each("", "\n"), 1s).bytes()
      == "That line is too long.\n"
    expect send("bo", "ride clover").contains("Tick 1")
  })
}

test "a spectator may stay silent for a long time" {
  with_server(() => {
    join(["bo"])
    wait(20m)
    expect send("bo", "ranks") == "Nobody has ridden yet.\n"
  })
}

// ## Replays

test "a fall ends with a replay that shows the habit and its counts" {
  with_server(() => {
    join(["ann", "bo"])
    replay = """
      --- Replay: ann on Thistle ---
      tick  lean     expected       L    R    F  counted for
         1  left     -
         2  right    left           1    0    0  ann at any time
         3  left     -
         4  right    left           2    1    0  ann at any time
         5  left     left !!        1    0    0  ann after R
         6  right    right !!       0    2    0  ann after L
         7  left     left !!        2    0    0  ann after R
      What gave ann away: leaning left after R, caught on ticks 5, 7.
      By then Thistle knew that ann had done so 2 of 2 times.
      """
    expect ride("ann", "thistle", "lrlrlrl").contains("on tick 7!\n{replay}\n")
    expect send("bo", "replay ann") == "{replay}\n"
    expect send("bo", "replay") == "bo hasn't finished a ride yet.\n"
  })
}

test "a verdict tells a player named riders from riders in general" {
  with_server(() => {
    join(["riders", "bo"])
    expect ride("riders", "clover", "llll")
      .contains("\nBy then Clover knew that riders had done so 3 of 3 times.\n")
    expect ride("bo", "clover", "lll")
      .contains("\nBy then Clover knew that riders in general had done so 6 of 6 times.\n")
  })
}

test "a ride that ends with a dropped connection can be replayed" {
  with_server(() => {
    join(["ann", "bo"])
    _ = ride("ann", "clover", "lr")
    close("ann")
    _ = heard("bo")
    expect send("bo", "replay ann")
      .ends_with("2  right    left           1    0    0  ann at any time\n")
  })
}

test "every ride that a shutdown ends can be replayed, and its tricks are shared" {
  with_server(() => {
    join(["ann", "bo"])
    _ = ride("ann", "clover", "llr")
    _ = ride("bo", "nettle", "f")
    set_disk_fault(each(:ok, :slow(500ms)))
    send_sigterm()
    expect heard("ann").ends_with("The paddock is closing. The brooms will remember you.\n")

    set_disk_fault(:ok)
    start([])
    join(["cy"])
    expect send("cy", "replay ann") == """
      --- Replay: ann on Clover ---
      tick  lean     expected       L    R    F  counted for
         1  left     -
         2  left     left !!        1    0    0  ann at any time
         3  right    left           2    0    0  ann at any time

      """
    expect send("cy", "seals ann").count("\"") == 2 * 3
    expect send("cy", "replay bo").ends_with("1  forward  -\n")
    expect send("cy", "study bramble ann").contains("Clover")
  })
}

test "a lean that is being saved as a shutdown begins is in the replay" {
  with_server(() => {
    join(["ann"])
    _ = ride("ann", "clover", "ll")
    set_disk_fault(:slow(each(500ms, 2s, 4s)))
    expect write_bytes("ann", "r\n", 100ms).bytes().is_empty()
    send_sigterm()

    set_disk_fault(:ok)
    start([])
    join(["bo"])
    expect send("bo", "replay ann").lines().last()?.starts_with("   3  right") == true
  })
}

test "a rider who has stopped reading still has a replay after a shutdown" {
  with_server(() => {
    join(["ann"])
    _ = ride("ann", "clover", "llr")
    stop_reading("ann")
    wait(1s)
    send_sigterm()

    start([])
    join(["bo"])
    expect send("bo", "replay ann").contains("   3  right")
  })
}

test "the seal shown before a lean opens to the buck that met it, whichever lean that is" {
  with_server(() => {
    join(["ann"])
    _ = ride("ann", "clover", "f")
    prompt = send("ann", "f").lines()[1]
    _ = send("ann", each("l", "r", "f"))
    _ = send("ann", "off")

    opening = send("ann", "seals").lines()[3].split('"').get(1) else panic("no opening")
    expect opening.starts_with("forward ")
    expect prompt.contains("buck sealed {codec.hex(sha256.sha256(opening)).first_bytes(32)}")
    expect not prompt.contains("forward")
  })
}

test "every seal that a rider or a spectator sees is 32 digits of the hash of its opening" {
  with_server(() => {
    join(["ann", "bo"])
    (broom, letters) = (each(Mount.all).name, each("l", "lrl", "ffff", "lrf".repeat(14)))
    _ = send("bo", "watch {broom}")
    told = ride("ann", broom, letters, then: "off")
    seen = seals_in(told)
    expect seals_in(heard("bo")) == seen

    // A rider who gets off leaves one buck unplayed.
    rows = send("bo", "seals ann").lines()[1..].map(row => copy row)
    expect rows.size == told.count("ann leans ")
    expect seen.size == rows.size + told.count("ann slides off")
    for at, row in rows {
      opening = row.split('"').get(1) else panic("no opening")
      expect seen[at] == codec.hex(sha256.sha256(opening)).first_bytes(32)
      expect row.words().get(1) == seen[at]
    }
  })
}

// A server whose seals had 16 digits saved this folder, less the zeros at the end of its log.
const short_seals = embed "../test/short_seals/"

test "a ride that was saved when seals were shorter opens to the same texts, with 32 digits" {
  files: List<(Str, [u8])> = short_seals.map(((name, bytes)) => (name, bytes))
  scenarios.run(main, settings: ["--listen", ":8090", "--data", "."], files: files, () => {
    join(["bo"])

    // Ann saw bb7ad58fb7fd841a, 37765f3b055fbe89 and 19a69e2238ca442b.
    expect send("bo", "seals ann") == """
      Each seal is the start of the SHA-256 of the text in quotes.
         1  bb7ad58fb7fd841ab4e8b68f2a3918cd  "hover e9121f65de5aa68128ac1ad1"
         2  37765f3b055fbe8993c608e5dc42cd46  "left a3be824b078b2b290e17a81c"
         3  19a69e2238ca442b6478d4d42405f738  "hover a6e8a52135f0fcb513a1a96c"

      """
  })
}

// ## The secret of the buck

// Has Clover expect this lean, or none, and returns all that ann can get the server to say before
// she leans, without the seal's digits.
fn told_before_leaning(expected: Lean?) -> Text {
  var told = ""
  with_server(() => {
    join(["bo"])
    _ = ride("bo", "clover", expected.map(lean => lean.letter) else "", then: "off")
    _ = ride("bo", "nettle", "l", then: "off")

    join(["ann"])
    told = send("ann", "ride clover")
    [seal] = seals_in(told) else panic("one buck is sealed")
    expect seal.size == 32
    for line in every_command_but_a_lean { told.add(send("ann", line)) }
    told = told.replace(seal, "")

    reply = send("ann", "l")
    expect reply.contains(match expected {
      none => "hovers"
      some(:left) => "CAUGHT!"
      some(lean) => "expected {lean.name}"
    })
  })

  told
}

test "apart from the seal's digits, a rider is told the same whatever the buck is" {
  expect told_before_leaning(each(Lean.all)) == told_before_leaning(none)
}

test "no salt is used twice, so the seals that were opened don't help to read the next" {
  with_server(() => {
    var seals = List<Text>(), salts = List<Text>()
    for _ in 0..2 {
      join(["ann", "bo"])
      for name in ["ann", "bo", "ann"] {
        seals.append(seals_in(ride(name, "clover", "lll")))
        _ = send(name, "off")
        for line in send(name, "seals").lines()[1..] {
          salts.push(line.words().last()?.trim_suffix("\"") else panic("no salt"))
        }
      }

      send_sigterm()
      for name in ["ann", "bo"] { close(name) }
      start([])
    }

    expect salts.size == 18 and Set.of(salts).size == 18 and salts.all(salt => salt.size == 24)
    expect Set.of(seals).size == seals.size
  })
}

// ## Trust

test "a long ride earns trust, which outlasts a fall and a restart, and then gives more grip" {
  with_server(() => {
    join(["ann", "bo"])

    // Clover only knows totals, so it never catches a rider who keeps all three level.
    told = ride("ann", "clover", "lrf".repeat(13) + "l")
    expect told.count("Clover's trust in ann rises") == 4
    expect told.contains("30 ticks! Clover's trust in ann rises to 3. Clover is now curious")
    expect told.contains("Clover gives up and lands. ann rode all 40 ticks!")
    expect ride("ann", "clover", "llll").contains("throws ann into the hay on tick 4!")
    expect ride("bo", "clover", "r").contains("grip ###  ")

    power_loss()
    start([])
    close("ann")
    join(["ann"])
    expect send("ann", "brooms").contains("4 (curious)  40")
    expect send("ann", "ranks")
      == "Apprentice  Tamed   Trust\nann         0 of 6  4\nbo          0 of 6  0\n"
    expect ride("ann", "clover", "").contains("grip ####  ")
  })
}

test "a broom is tame at 10 trust, and then gives 5 grip" {
  with_server(() => {
    join(["ann"])
    for _ in 0..3 { _ = ride("ann", "clover", "lrf".repeat(10), then: "off") }

    told = ride("ann", "clover", "lrflrflrfl", then: "off")
    expect told.contains("Tick 1  grip ####  ")
    expect told.contains("rises to 10. Clover is now tame, and will allow 5 grip.")
    expect ride("ann", "clover", "").contains("grip #####  ")
    expect send("ann", "ranks").ends_with("1 of 6  10\n")
  })
}

test "short rides earn nothing, however many there are, and nor does a fall on the tenth tick" {
  with_server(() => {
    join(["ann"])
    for _ in 0..2 { _ = ride("ann", "clover", "lrflrflrf", then: "off") }

    expect ride("ann", "clover", "lrflrfllll").contains("throws ann into the hay on tick 10!")
    expect send("ann", "ranks").ends_with("0 of 6  0\n")
  })
}

test "ranks lists ten riders, the most trusted first and the rest by name" {
  with_server(() => {
    names = List.filled_by(12, at => "p{(at + 1).zero_pad(2)}")
    for name in names {
      join([name])
      _ = ride(name, "clover", "lrf".repeat(if name == "p12" { 4 } else { 1 }), then: "off")
    }

    expected: List<Text> = ["p12 0 of 6 1"] + names[..9].map(name => "{name} 0 of 6 0")
    expect rows_of(send("p12", "ranks")) == expected
  })
}

// ## The shed

test "a broom catches a rider that it has never carried, by its stablemate's trick" {
  with_server(() => {
    join(["ann"])
    told = ride("ann", "bramble", "llrrffllrrf", then: "off")
    expect told.contains("In the shed, Bramble shows Clover a trick: watch ann after LR (1 catch).")

    // Clover couldn't have found a pattern of two leans by itself.
    expect ride("ann", "clover", "flrr").contains("CAUGHT!")
    _ = send("ann", "off")
    expect send("ann", "replay").contains("of those came from Bramble's trick")

    // Nettle is in another stall.
    expect not ride("ann", "nettle", "flrr").contains("CAUGHT!")
  })
}

test "brooms that trade stalls learn from their new stablemates" {
  with_server(() => {
    join(["ann", "bo"])
    _ = ride("ann", "clover", "ffff")
    expect send("ann", "swap clover bramble") == "Pick brooms from two different stalls.\n"
    _ = ride("bo", "sorrel", "")
    for swap in ["swap clover sorrel", "swap sorrel clover"] {
      expect send("ann", swap) == "Wait until both brooms are back in the shed.\n"
    }

    expect send("bo", "swap clover thistle") == "You can't reach the shed from up there.\n"
    _ = send("bo", "off")
    expect send("ann", "swap clover sorrel").contains("Clover shows Nettle a trick")
    expect send("ann", "brooms").contains("Clover   3")
    expect ride("ann", "nettle", "f").contains("CAUGHT!")
  })
}

test "a broom that is out on a ride hears no tricks" {
  with_server(() => {
    join(["ann", "bo"])
    _ = ride("bo", "bramble", "")
    expect not ride("ann", "clover", "ffff").contains("In the shed")
    expect not ride("ann", "clover", "f", then: "off").contains("In the shed")

    // Nor does it hear from a broom that is moved in beside it.
    _ = ride("ann", "nettle", "ffff")
    told = send("ann", "swap clover nettle")
    expect told.contains("Clover shows Sorrel") and not told.contains("Bramble")
  })
}

// ## Spectators

test "a spectator sees what the rider sees, and those at the fence get the headlines" {
  with_server(() => {
    join(["ann", "bo", "cy", "di"])
    _ = send("bo", "watch clover")
    _ = send("di", "watch nettle")
    told = ride("ann", "clover", "llll")
    expect told.contains("What gave ann away")
    expect heard("bo") == told.replace(" Lean l, r or f, but not the way it expects.", "")
    expect heard("cy") == """
      ann swings onto Clover, a dozy hearth brush. To see it, type: watch clover
      Clover throws ann into the hay on tick 4!

      """
    expect heard("di") == ""
  })
}

test "a spectator can wander to a broom and back, and all at the fence are told of a swap" {
  with_server(() => {
    join(["ann", "bo"])
    expect send("ann", "watch nettle") == "You're watching Nettle, who has no rider yet.\n"
    expect send("ann", "unwatch") == "You wander back to the fence.\n"
    news = "ann has Clover and Thistle trade stalls.\n"
    expect send("ann", "swap clover thistle") == news
    expect heard("bo") == news and heard("ann") == ""
  })
}

test "advice reaches the rider and the others who are watching" {
  with_server(() => {
    join(["ann", "bo", "cy", "di"])
    _ = ride("ann", "clover", "l")
    for name in ["bo", "cy"] {
      expect send(name, "watch clover") == "You're watching ann on Clover.\n"
    }

    _ = heard("di")
    expect send("bo", "call Not LEFT!") == "Heard by 2.\n"
    for name in ["ann", "cy"] { expect heard(name) == "bo calls: Not LEFT!\n" }
    expect heard("di") == ""
    _ = send("cy", "unwatch")
    expect send("ann", "call thanks") == "Heard by 1.\n"
    expect send("ann", "watch nettle") == "You need both eyes on your own broom.\n"
  })
}

test "a heckler runs out of breath, and the ride goes on" {
  with_server(() => {
    join(["ann", "bo"])
    _ = ride("ann", "clover", "l")
    _ = send("bo", "watch clover")
    expect send("bo", "call boo\n".repeat(30)).count("Catch your breath") == 20
    expect heard("ann") == "bo calls: boo\n".repeat(10)
    expect send("ann", "r").contains("Tick 3")
    wait(1s)
    expect send("bo", "call sorry") == "Heard by 1.\n"
  })
}

test "a heckler can't knock off a rider who has fallen behind" {
  with_server(() => {
    join(["ann", "bo"])
    _ = ride("ann", "clover", "l")
    keep_heckling(20, ["watch clover"], long_call)
    wait(105s)
    expect send("bo", "brooms").contains("out with ann")
  })
}

test "however much is called, a rider's leans are played, and no call is missed without notice" {
  with_server(() => {
    join(["ann", "bo"])
    _ = ride("ann", "clover", "")
    (visits, size, pause) = (each(1, 3, 10), each(1, 100, 990), each(0s, 100s))

    // Ann reads nothing between her leans.
    var told = ""
    for (letter, counts) in [("l", "1  0  0"), ("l", "2  0  0"), ("r", "2  1  0")] {
      keep_heckling(visits, ["watch clover"], "o".repeat(size))
      wait(pause)
      told.add(write_bytes("ann", "{letter}\n", 0s).bytes().utf8_lossy())
      wait(1s)
      expect send("bo", "study clover ann").contains(counts)
    }

    told.add(read_for(5s, "ann"))
    call = "heckler calls: {"o".repeat(size)}"
    calls = told.lines().count(line => line == call)
    has_missed_news = told.contains("(You fell behind, and missed some news.)\n")
    expect seals_in(told).size == 3 and told.count("heckler") == calls
    expect has_missed_news == (calls < 3 * 10 * visits)
    expect not has_missed_news or calls * (call.size + 1) > 60_000
  })
}

test "a crowd that has stopped reading keeps nobody else waiting" {
  with_server(() => {
    crowd = List.filled_by(40, number => "p{number}")
    join(crowd)
    for name in crowd { stop_reading(name) }
    wait(1s)
    began = Clock.monotonic()
    expect visit_from("elsewhere", "bo\nwho\nquit").contains("And 11 more.")
    expect Clock.monotonic() - began < 1s
  })
}

test "a class that calls at once hears every call in order, and all of it before a later reply" {
  with_server(() => {
    class = List.filled_by(60, number => "p{number}")
    join(class)
    calls = List.filled_by(10, number => "call {number}\n").join("")
    var told = class.map(name => write_bytes(name, calls, 0s).bytes().utf8_lossy())
    wait(1s)
    for at, name in class {
      told[at].add(read_for(5s, name, after: "quit\n"))
      expect told[at].ends_with("Mind the gate on your way out.\n")
      for caller in class.filter(it => it != name) {
        words = told[at].lines().filter_map(line => line.strip_prefix("{caller} calls: "))
        expect words.join("") == "0123456789"
      }
    }
  })
}

test "while memory is short, those who are in can move, call and get off without being cut off" {
  with_server(() => {
    join(["ann", "bo"])
    _ = ride("ann", "clover", "l")
    runtime.simulate_memory_shortage(true)
    _ = send("bo", "watch nettle\nwatch clover")
    for _ in 0..10 {
      expect send("bo", "call {long_call}") == "Heard by 1.\n"
      expect heard("ann") == "bo calls: {long_call}\n"
    }

    expect send("ann", "off").starts_with("ann slides off Clover after 1 tick.")
    expect heard("bo").starts_with("ann slides off Clover after 1 tick.")
  })
}

test "a spectator who studies a broom can tell what it will do, but its rider can't look" {
  with_server(() => {
    join(["ann", "bo"])
    expect send("bo", "study thistle") == "Thistle doesn't know what to expect of bo yet.\n"
    _ = ride("ann", "thistle", "lrlrl")
    study = """
      Thistle bucks against the first of these that fits.
      Habit               Expects  Sure  L  R  F  Catches  Tricks from
      ann after L         right    50%   0  2  0  0
      ann after R         left     50%   2  0  0  1
      anyone after L      right    50%   0  2  0  0
      anyone after R      left     50%   2  0  0  0
      ann at any time     left     45%   3  2  0  0
      anyone at any time  left     45%   3  2  0  0

      """
    expect send("bo", "study thistle") == study
    narrowed = send("bo", "study thistle after lrlr").lines()
    expect narrowed.size == 6 and narrowed[2].starts_with("ann after R ")
    expect not send("bo", "study thistle cy").contains("ann")
    expect send("ann", "study thistle").starts_with("You can't study from up there.")
    expect send("ann", "f").contains("Thistle expected right")
  })
}

test "a study counts a broom's tricks with its own leans, and names their teacher" {
  with_server(() => {
    join(["ann", "bo"])
    _ = ride("ann", "clover", "ffff")
    _ = ride("ann", "bramble", "l")
    _ = send("bo", "watch bramble")
    expect rows_of(send("bo", "study bramble"))[1] == "ann at any time forward 54% 1 0 4 0 Clover"
  })
}

// ann rides Hemlock five times, and it teaches Thistle longer patterns than Thistle would find.
fn teach_thistle() {
  for _ in 0..5 {
    expect ride("ann", "hemlock", "llrr".repeat(10)).contains("throws ann")
  }
}

test "a study with too few leans says how many to give" {
  with_server(() => {
    join(["ann"])
    teach_thistle()
    [_, _, row, warning] = send("ann", "study thistle ann after l").lines() else panic("one row")
    expect row.starts_with("ann at any time ") and warning == longer_patterns("Thistle", 2)
    for latest in ["r", "rr", "lrr"] {
      expect send("ann", "study thistle ann after {latest}")
        .ends_with("\n{longer_patterns("Thistle", 4)}\n")
    }

    expect rows_of(send("ann", "study thistle ann after ll"))[1].starts_with("ann after LL right ")
    for ending in [" after ll", " after llrr", " after f", ""] {
      expect not send("ann", "study thistle ann{ending}").contains("longer patterns")
    }
  })
}

test "a study lists 12 habits, and says how to narrow the rest" {
  with_server(() => {
    join(["ann"])
    _ = ride("ann", "hemlock", "llrfl", then: "off")
    lines = send("ann", "study hemlock").lines()
    expect lines.size == 15 and lines[2..14].all(line => line.contains("%"))
    expect lines[14]
      == "It has 6 more that it's no surer of. To narrow them: study hemlock ann after LEANS"
  })
}

test "a study in which no habit fits still says that there are longer patterns" {
  with_server(() => {
    join(["ann"])
    _ = ride("ann", "bramble", "lrf".repeat(3), then: "off")
    expect send("ann", "study clover after r") == """
      Clover doesn't know what to expect of ann yet.
      Clover also knows longer patterns. If the ride has had more leans, give the last 2.

      """
  })
}

// ## Trials

test "a trial takes 3 trust from that broom, and has 3 grip whatever the trust" {
  with_server(() => {
    join(["ann", "bo"])
    expect trial("ann", "clover", "")
      == "Clover doesn't trust you enough for a trial. It takes 3 trust.\n"
    expect send("ann", "l").starts_with("You aren't on a broom.")
    qualify("ann")
    expect send("ann", "trial thistle")
      == "Thistle doesn't trust you enough for a trial. It takes 3 trust.\n"

    _ = heard("bo")
    news = "ann swings onto Clover, a dozy hearth brush, for a trial."
    told = trial("ann", "clover", "")
    expect told.starts_with(news) and told.contains("Tick 1  grip ###  ")
    expect heard("bo") == "{news} To see it, type: watch clover\n"
    expect trial("bo", "clover", "") == "Someone is riding Clover already.\n"
    expect send("bo", "brooms").contains("on trial with ann")
    expect send("ann", "off") == "ann slides off Clover after 0 ticks.\n"
    expect send("ann", "trials") == no_scores
    expect ride("ann", "clover", "").contains("Tick 1  grip ####  ")
  })
}

test "2 trust is too little for a trial, and a refusal leaves a spectator where they were" {
  with_server(() => {
    join(["ann", "bo"])
    _ = ride("ann", "clover", "lrf".repeat(9), then: "off\nwatch nettle")
    expect trial("ann", "clover", "").starts_with("Clover doesn't trust you enough")
    expect send("bo", "watch nettle\ncall hello").ends_with("Heard by 1.\n")
    expect ride("bo", "clover", "").contains("Tick 1")
  })
}

test "a trial is refused as a ride is, and takes the same breath" {
  with_server(() => {
    join(["ann"])
    for words in ["", " mop", " clover now"] {
      expect send("ann", "trial{words}") == send("ann", "ride{words}")
    }

    _ = ride("ann", "nettle", "")
    wait(10s)
    expect send("ann", "trial clover\nride clover\n".repeat(6))
      == "You're still on Nettle.\n".repeat(10)
        + "Catch your breath, and try again in a second.\n".repeat(2)
  })
}

test "a trial's replay says that it was one, even after a restart" {
  with_server(() => {
    join(["ann"])
    qualify("ann")
    _ = trial("ann", "clover", "l")
    send_sigterm()

    start([])
    join(["bo"])
    expect send("bo", "replay ann").starts_with("--- Replay: ann on Clover (trial) ---\n")
  })
}

test "a trial gives 20 seconds for each lean, and the next ordinary ride has its two minutes" {
  with_server(() => {
    join(["ann"])
    qualify("ann")
    _ = trial("ann", "clover", "")
    for lean in ["l", "r", "f"] {
      wait(19s)
      expect send("ann", lean).starts_with("ann leans ")
    }

    wait(19s)
    expect heard("ann") == ""
    wait(1s)
    expect heard("ann") == """
      You've sat still for too long.
      ann slides off Clover after 3 ticks.
      ann scores 3 in a trial on Clover. A paddock record!

      """

    _ = ride("ann", "clover", "")
    wait(100s)
    expect send("ann", "l").starts_with("ann leans left.")
  })
}

test "no line but a lean keeps a trial going past 20 seconds, however many go unread" {
  with_server(() => {
    join(["ann", "bo"])
    qualify("ann")
    _ = trial("ann", "clover", "l")
    wait(12s)
    _ = write_bytes("ann", "{each(every_command_but_a_lean)}\n".repeat(each(1, 4000)), 0s)
    wait(5s)
    expect send("bo", "brooms").contains("on trial with ann")
    wait(5s)
    expect send("bo", "ride clover").contains("Tick 1")
  })
}

const on_trial = "Clover is on trial. Study it afterward.\n"

test "a trial shuts out studies and calls, and the next ordinary ride doesn't" {
  with_server(() => {
    join(["ann", "bo", "cy"])
    qualify("ann")
    for name in ["bo", "cy"] { _ = send(name, "watch clover") }
    bramble = send("bo", "study bramble")
    _ = trial("ann", "clover", "")
    for form in ["", " ann", " after l", " bo after l"] {
      expect send("bo", "study clover{form}") == on_trial
    }

    expect send("bo", "study bramble") == bramble
    for broom in ["clover", "bramble"] {
      expect send("ann", "study {broom}") == "You can't study from up there.\n"
    }

    _ = heard("cy")
    expect send("bo", "call not left") == "Heard by 1.\n"
    expect heard("cy") == "bo calls: not left\n"
    told = write_bytes("ann", "l\noff\n", 5s).bytes().utf8_lossy() + heard("ann")
    expect told.contains("ann slides off") and not told.contains("not left")
    expect heard("cy").starts_with("ann leans left.")
    expect send("bo", "study clover").starts_with("Clover bucks against")

    _ = ride("ann", "clover", "")
    expect send("bo", "study clover").starts_with("Clover bucks against")
    expect send("bo", "call not right") == "Heard by 2.\n"
    expect heard("ann") == "bo calls: not right\n"
  })
}

test "a rider on trial can still call, and a rider elsewhere is told of the trial" {
  with_server(() => {
    join(["ann", "bo"])
    qualify("ann")
    _ = trial("ann", "clover", "") + send("bo", "watch clover")
    expect send("bo", "call hello") == "Nobody is near enough to hear.\n"
    expect send("ann", "call quiet") == "Heard by 1.\n"
    _ = ride("bo", "nettle", "")
    expect send("bo", "study clover") == on_trial
    expect send("bo", "study nettle")
      == "You can't study from up there. Listen to the spectators!\n"
  })
}

test "no command gets a rider on trial any word that another player has typed but their name" {
  with_server(() => {
    join(["ann", "bo"])
    qualify("ann")
    _ = trial("ann", "clover", "l")
    _ = send("bo", "call psst\nride nettle\ncall psst\nl\noff\nwatch clover\ncall psst\npsst")
    _ = send("bo", "study bramble psst\nreplay psst\nsign psst")
    commands = every_command_but_a_lean + ["seals bo", "trials clover", "r", "off"]
    told = read_for(5s, "ann", after: "{commands.join("\n")}\n")
    expect told.contains("ann scores 2 ") and not told.contains("psst")
  })
}

test "a call that is still waiting as a trial is asked for comes before it begins" {
  with_server(() => {
    join(["ann", "bo"])
    qualify("ann")

    // Bo calls while the end of ann's ride is being saved, with her next command already sent.
    _ = ride("ann", "clover", "l") + send("bo", "watch clover")
    set_disk_fault(:slow(1s))
    _ = write_bytes("ann", "off\ntrial clover\n", 0s)
    expect write_bytes("bo", "call before\n", 100ms).bytes() == "Heard by 1.\n"
    wait(2s)
    set_disk_fault(:ok)
    _ = send("bo", "call during")

    (before, during) = heard("ann").cut_text("for a trial.")
    expect before.contains("bo calls: before") and during?.contains("calls") == false
  })
}

test "a call that races the start of a trial is heard before it, after it or not at all" {
  with_server(() => {
    join(["ann", "bo"])
    qualify("ann")
    _ = send("ann", "watch clover") + send("bo", "watch clover")
    lines: List<(Str, Str)> = [("ann", "trial clover\n"), ("bo", "call psst\n")]
    replies = simulate(only: [], () => tasks.map(lines, ((name, line)) => {
      read_for(1s, name, after: line)
    }))

    expect replies[0].cut_text("for a trial.").1?.contains("psst") == false
    told = replies[0] + send("ann", "off") + heard("ann")
    expect told.contains("psst") == replies[1].contains("Heard by 1.")
  })
}

test "however a trial ends, its broom can be studied again" {
  with_server(() => {
    join(["ann", "bo"])
    qualify("ann")
    _ = trial("ann", "clover", "l")
    match each("off", "quit", "l\nl\nl", "hang up", "sit still", "full disk") {
      "hang up" => close("ann")
      "sit still" => wait(20s)
      "full disk" => {
        set_disk_fault(:full)
        _ = send("ann", "r")
      }
      lines => _ = send("ann", lines)
    }

    expect send("bo", "study clover").starts_with("Clover bucks against")
  })
}

// ## Scores

test "the tick that throws a rider doesn't count, and all who hear of the fall hear the score" {
  with_server(() => {
    join(["ann", "bo", "cy"])
    qualify("ann")
    _ = send("bo", "watch clover")
    told = trial("ann", "clover", "lrflrflrfllll")
    expect told.contains("10 ticks! Clover's trust in ann rises to 4.\nTick 11  grip ###  ")
    expect told.count("CAUGHT!") == 3
    for news in [told, heard("bo"), heard("cy")] {
      expect news.contains("""
        Clover throws ann into the hay on tick 13!
        ann scores 12 in a trial on Clover. A paddock record!

        """)
    }

    replay = send("cy", "replay ann")
    expect replay.starts_with("--- Replay: ann on Clover (trial) ---\n") and told.contains(replay)
    expect replay.ends_with("By then Clover knew that ann had done so 16 of 42 times.\n")
  })
}

test "a score is praised if it beats everyone's or the rider's own, and a tie beats nothing" {
  with_server(() => {
    join(["ann", "bo"])
    for name in ["ann", "bo"] { qualify(name) }
    expect score("bo", 6) == "bo scores 6 in a trial on Clover. A paddock record!"
    expect score("ann", 6) == "ann scores 6 in a trial on Clover. A personal best!"
    expect score("bo", 3) == "bo scores 3 in a trial on Clover."
    qualify("ann")
    expect score("bo", 6) == "bo scores 6 in a trial on Clover."
    expect rows_of(send("ann", "trials clover")) == ["1 bo 6", "2 ann 6"]
    expect score("ann", 9) == "ann scores 9 in a trial on Clover. A paddock record!"
    expect rows_of(send("ann", "trials clover")) == ["1 ann 9", "2 bo 6"]
  })
}

test "spectators hear the score of a rider who leaves, and it stands" {
  with_server(() => {
    join(["ann", "bo", "cy"])
    for name in ["ann", "bo"] { qualify(name) }
    _ = send("bo", "watch clover") + trial("ann", "clover", "lrf")
    if each(false, true) { close("ann") } else { _ = send("ann", "quit") }
    for name in ["bo", "cy"] {
      expect heard(name)
        .ends_with("after 3 ticks.\nann scores 3 in a trial on Clover. A paddock record!\n")
    }

    expect score("bo", 3) == "bo scores 3 in a trial on Clover. A personal best!"
  })
}

test "a trial that a failed save calls off scores the ticks before it" {
  with_server(() => {
    join(["ann", "bo"])
    qualify("ann")
    (letters, line) =
      each(("", ""), ("lrf", "ann scores 3 in a trial on Clover. A paddock record!\n"))
    _ = send("bo", "watch clover") + trial("ann", "clover", letters) + heard("bo")
    set_disk_fault(:full)
    expect send("ann", "l")
      == "That tick may not have been saved, so the ride is called off.\n{line}"
    expect heard("bo") == "ann's ride is called off.\n{line}"
  })
}

test "a trial's score stands after a crash, which opens its broom again" {
  with_server(() => {
    join(["ann"])
    qualify("ann")
    _ = trial("ann", "clover", "lrflrflrf")
    if each(false, true) { kill() } else { power_loss() }

    start([])
    close("ann")
    join(["ann"])
    expect rows_of(send("ann", "trials clover")) == ["1 ann 9"]

    // Its totals are level, so it has no habit to list.
    expect send("ann", "study clover") == "Clover doesn't know what to expect of ann yet.\n"
    expect trial("ann", "clover", "lrf".repeat(13) + "l")
      .contains("ann rode all 40 ticks!\nann scores 40 in a trial on Clover. A paddock record!\n")
  })
}

test "a board lists ten riders, and then the viewer if they have a score further down" {
  with_server(() => {
    names: List<Text> = ["ann"] + List.filled_by(10, at => "p{at + 2}") + ["bo"]
    for name in names { join([name]) }
    _ = ride("ann", "thistle", past_thistle.0, then: "off")
    _ = trial("ann", "thistle", past_thistle.1, then: "off")
    for at, name in names {
      qualify(name)
      _ = score(name, at + 1)

      // This levels Clover's totals again.
      _ = ride(name, "clover", "lrf"[(at + 1) % 3..], then: "off")
    }

    ten = List.filled_by(10, at => "{at + 1} {names[11 - at]} {12 - at}")
    expect rows_of(send("ann", "trials clover")) == ten + ["12 ann 1"]
    expect rows_of(send("p2", "trials clover")) == ten + ["11 p2 2"]
    for name in ["bo", "p3"] { expect rows_of(send(name, "trials clover")) == ten }
    expect send("bo", "trials thistle") == "Place  Apprentice  Score\n1      ann         14\n"
    expect send("bo", "trials nettle") == no_scores
    expect send("ann", "trials").lines()[..3] == [
      "Place  Apprentice  Total  Clover  Thistle  Sorrel  Bramble  Nettle  Hemlock",
      "1      ann         15     1       14       -       -        -       -",
      "2      bo          12     12      -        -       -        -       -",
    ]
    expect rows_of(send("p2", "trials"))[9..] == ["10 p4 4 4 - - - - -", "12 p2 2 2 - - - - -"]
  })
}

// A server that had no trials saved this folder after ann qualified, less the zeros at the end of
// its log.
const before_trials = embed "../test/before_trials/"

test "a folder from before there were trials reads as it did, and its trust counts for one" {
  files: List<(Str, [u8])> = before_trials.map(((name, bytes)) => (name, bytes))
  scenarios.run(main, settings: ["--listen", ":8090", "--data", "."], files: files, () => {
    join(["ann"])
    expect send("ann", "replay") == """
      --- Replay: ann on Clover ---
      tick  lean     expected       L    R    F  counted for
         1  left     -
         2  right    left           1    0    0  ann at any time
         3  forward  -
         4  left     -
         5  right    left           2    1    1  ann at any time
         6  forward  -
         7  left     -
         8  right    left           3    2    2  ann at any time
         9  forward  -
        10  left     -
        11  right    left           4    3    3  ann at any time
        12  forward  -
        13  left     -
        14  right    left           5    4    4  ann at any time
        15  forward  -
        16  left     -
        17  right    left           6    5    5  ann at any time
        18  forward  -
        19  left     -
        20  right    left           7    6    6  ann at any time
        21  forward  -
        22  left     -
        23  right    left           8    7    7  ann at any time
        24  forward  -
        25  left     -
        26  right    left           9    8    8  ann at any time
        27  forward  -
        28  left     -
        29  right    left          10    9    9  ann at any time
        30  forward  -

      """
    expect send("ann", "study clover") == "Clover doesn't know what to expect of ann yet.\n"
    expect send("ann", "ranks") == "Apprentice  Tamed   Trust\nann         0 of 6  3\n"
    expect send("ann", "trials") == no_scores
    expect score("ann", 1) == "ann scores 1 in a trial on Clover. A paddock record!"
    expect send("ann", "study clover").contains("11  10  10")
  })
}

// ## Who is here

test "who lists the viewer, and nobody who has yet to give a name" {
  with_server(() => {
    join(["ann"])
    expect heard("nameless").ends_with("What's your name, apprentice?\n")
    expect send("ann", "who") == "Apprentice  Where         Sign\nann         at the fence\n"
  })
}

test "who lists riders and then the rest, each by name with digits before letters" {
  with_server(() => {
    join(["zed", "ab", "a9", "yo", "a10", "a", "7up"])
    _ = ride("zed", "clover", "") + ride("yo", "hemlock", "") + send("a9", "watch clover")
    expect rows_of(send("ab", "who")) == [
      "yo riding Hemlock",
      "zed riding Clover",
      "7up at the fence",
      "a at the fence",
      "a10 at the fence",
      "a9 watching Clover",
      "ab at the fence",
    ]
  })
}

test "who lists 30 at most, and counts the others" {
  with_server(() => {
    names = List.filled_by(33, at => "p{(at + 1).zero_pad(2)}")
    for name in names { join([name]) }
    _ = ride("p33", "clover", "")
    thirty: List<Text> = ["p33 riding Clover"] + names[..29].map(name => "{name} at the fence")
    for (name, more) in [("p30", 3), ("p31", 2), ("p32", 1)] {
      expect rows_of(send("p01", "who")) == thirty + ["And {more} more."]
      _ = send(name, "quit")
    }

    expect rows_of(send("p01", "who")) == thirty
  })
}

// ## Lost networks

// A scene only counts bytes as undelivered once its client has 32 KB unread, and it has no
// keepalive. slow/lost_networks.py has players who are sent a line, or nothing at all.
const fill_buffer: Text = "\nhelp".repeat(28)

const clover_and_fence: [Str; 2] = ["watch clover", "unwatch"]

// Connects from a machine of the player's own, sends their name and these lines, and reads nothing.
fn join_from_afar(name: Str, lines: Str) -> net.Conn {
  connection = host(name).run_function(() => {
    opened = net.connect("server", 8090)
    opened.add("{name}\n{lines}\n")
    opened
  })

  wait(1s)
  connection
}

test "five minutes after players lose their networks, they're gone and their names are free" {
  with_server(() => {
    afar = [
      join_from_afar("ann", "sign hello\nride clover\nl{fill_buffer}"),
      join_from_afar("bo", "watch nettle{fill_buffer}"),
    ]
    join(["cy", "di"])
    _ = send("cy", "watch nettle") + send("di", "watch sorrel")
    expect rows_of(send("cy", "who")).size == 4
    partition([host("ann"), host("bo")])
    for _ in 0..10 {
      _ = send("cy", "call anyone there?")
      wait(29s)
    }

    expect rows_of(send("cy", "who")) == ["cy watching Nettle", "di watching Sorrel"]
    join(["ann"])
    expect rows_of(send("ann", "who"))[0] == "ann at the fence"
    expect rows_of(send("ann", "replay ann"))[1..] == ["1 left -"]
    _ = afar
  })
}

test "whatever a player was doing, and whatever news follows, a lost network frees their name" {
  with_server(() => {
    join(["ann"])
    qualify("ann")
    close("ann")
    wait(1s)
    ann = join_from_afar("ann", each("", "watch clover", "ride clover\nl", "trial clover\nl"))
    partition([host("ann")])

    // The first news may come as late as keepalive would have noticed, and a flood may follow it.
    (first_news, flood) = (each(25, 90, 200), each(none, some(0), some(55)))
    for second in 0..295 by 5 {
      if second == first_news { keep_heckling(4, clover_and_fence, long_call) }
      if flood is some(later) and second == first_news + later {
        keep_heckling(12, clover_and_fence, long_call)
      }

      wait(5s)
    }

    expect visit_from("home", "ann\nquit").contains("Welcome, ann.")
    _ = ann
  })
}

test "a player who is silent but reads may stay, however seldom or much they're sent" {
  with_server(() => {
    join(["bo"])
    (pause, visits) = (each(1s, 50s), each(1, 8))
    for _ in 0..3 {
      keep_heckling(visits, clover_and_fence, long_call)
      wait(pause)
      expect read_for(5s, "bo").contains("heckler calls: ")
      wait(each(0s, 10m))
    }

    expect rows_of(send("bo", "who")) == ["bo at the fence"]
  })
}

test "a rider who reads nothing stays on, and has a minute afterward to see their fall" {
  with_server(() => {
    join(["bo"])
    _ = send("bo", "watch sorrel")
    ann = join_from_afar("ann", "ride clover")
    for _ in 0..4 {
      keep_heckling(8, clover_and_fence, long_call)
      wait(100s)
      expect rows_of(send("bo", "who"))[0] == "ann riding Clover"
      host("ann").run_function(() => ann.add("l\n"))
    }

    wait(55s)
    told = host("ann").run_function(() => {
      ann.add("quit\n")
      read_to_end(ann)
    })

    expect told.contains("What gave ann away") and told.ends_with("on your way out.\n")
  })
}

// ## Signs

const sign_is_up = "Your sign is up.\n"

test "a sign is kept as typed, tells nobody, and stays up as its holder moves about" {
  with_server(() => {
    join(["cy", "bo", "ann"])
    expect send("cy", "SIGN   Need a caller,  PLEASE!  ") == sign_is_up
    _ = send("cy", "who")
    for name in ["ann", "bo"] { expect heard(name) == "" }

    _ = ride("cy", "nettle", "") + send("bo", "watch nettle")
    expect send("ann", "who") == """
      Apprentice  Where            Sign
      cy          riding Nettle    Need a caller,  PLEASE!
      ann         at the fence
      bo          watching Nettle

      """

    _ = send("cy", "off")
    on_the_ground = """
      Apprentice  Where            Sign
      ann         at the fence
      bo          watching Nettle
      cy          at the fence     Need a caller,  PLEASE!

      """
    expect send("ann", "who") == on_the_ground

    _ = send("cy", "watch sorrel")
    expect ride("cy", "clover", "llll").contains("throws cy into the hay")
    expect send("ann", "who") == on_the_ground
  })
}

test "a sign can be replaced or taken down, and neither it nor who takes any breath" {
  with_server(() => {
    join(["ann", "bo"])
    _ = send("ann", "sign one\nsign two")
    expect rows_of(send("bo", "who")) == ["ann at the fence two", "bo at the fence"]
    for _ in 0..2 { expect send("ann", "sign") == "Your sign is down.\n" }
    expect rows_of(send("bo", "who")) == ["ann at the fence", "bo at the fence"]

    told = send("ann", "{"sign again\nwho\n".repeat(20)}ride clover")
    expect told.count(sign_is_up) == 20 and told.count("again") == 20
    expect told.contains("Tick 1")
  })
}

test "a sign that is too long or isn't plain text is refused, and the earlier one stays up" {
  with_server(() => {
    join(["ann"])
    longest = each("é".repeat(60), "🧹".repeat(60), "e\u{301}".repeat(30), "a\u{a0}".repeat(30))
    expect send("ann", "sign  {longest} ") == sign_is_up
    for words in ["a".repeat(61), longest + "\u{301}"] {
      expect send("ann", "sign {words}") == "A sign can have 60 characters at most.\n"
    }

    for words in ["\u{1b}[2J", "\u{1b}{"a".repeat(61)}", "a\tb", "a\rb", "\u{202e}a", "a\u{200e}"] {
      expect send("ann", "call {words}") == "A call has to be plain text.\n"
      expect send("ann", "sign {words}") == "A sign has to be plain text.\n"
    }

    expect send("ann", "who").ends_with("at the fence  {longest}\n")
  })
}

test "a sign goes when its holder quits or drops, or the server restarts" {
  with_server(() => {
    join(["ann", "bo", "cy"])
    for name in ["ann", "bo"] { expect send(name, "sign hello") == sign_is_up }
    _ = send("ann", "quit")
    close("bo")
    expect rows_of(send("cy", "who")) == ["cy at the fence"]

    close("ann")
    join(["ann", "bo"])
    _ = send("cy", "sign hello")
    expect rows_of(send("cy", "who"))
      == ["ann at the fence", "bo at the fence", "cy at the fence hello"]

    send_sigterm()
    start([])
    close("cy")
    join(["cy"])
    expect rows_of(send("cy", "who")) == ["cy at the fence"]
  })
}

test "a rider who leaves is gone from who at once, however long their ride takes to save" {
  with_server(() => {
    join(["ann", "bo"])
    _ = ride("ann", "clover", "l") + send("ann", "sign hello") + send("bo", "watch clover")
    set_disk_fault(:slow(3s))
    match each("hang up", "quit", "x".repeat(1002)) {
      "hang up" => close("ann")
      line => _ = write_bytes("ann", "{line}\n", 0s)
    }

    expect rows_of(send("bo", "who")) == ["bo watching Clover"]
    expect send("bo", "ride clover") == "Someone is riding Clover already.\n"

    wait(10s)
    expect send("again", "ann").contains("Welcome, ann.")
    expect rows_of(send("bo", "who")) == ["ann at the fence", "bo watching Clover"]
  })
}

test "a rider can put up a sign and read the others, and the buck stays sealed" {
  with_server(() => {
    join(["ann", "bo"])
    _ = send("bo", "sign I can call")
    [seal] = seals_in(ride("ann", "clover", "")) else panic("one buck is sealed")
    expect send("ann", "sign thanks") == sign_is_up
    expect rows_of(send("ann", "who")) == ["ann riding Clover thanks", "bo at the fence I can call"]

    _ = send("ann", "l\noff")
    rows = rows_of(send("ann", "seals"))
    expect rows.size == 1 and rows[0].starts_with("1 {seal} ")
  })
}

test "a rider on trial sees no sign but their own until it's over, and others see them all" {
  with_server(() => {
    join(["ann", "bo", "cy"])
    qualify("ann")
    _ = send("cy", "sign before\nride nettle") + trial("ann", "clover", "l")
    _ = send("bo", "watch clover\nsign not left")
    expect send("ann", "sign hush") == sign_is_up
    expect send("ann", "who") == """
      Apprentice  Where            Sign
      ann         riding Clover    hush
      cy          riding Nettle
      bo          watching Clover

      """

    in_full: List<Text> = [
      "ann riding Clover hush",
      "cy riding Nettle before",
      "bo watching Clover not left",
    ]
    for name in ["bo", "cy"] { expect rows_of(send(name, "who")) == in_full }
    _ = send("ann", "off\nride clover")
    expect rows_of(send("ann", "who")) == in_full
  })
}

// ## Races and failures

test "stablemates whose riders fall at once lose no lean, and count none twice" {
  with_server(() => {
    join(["ann", "bo"])
    _ = ride("ann", "clover", "lll")
    _ = ride("bo", "bramble", "lll")
    names: List<Str> = ["ann", "bo"]
    told = simulate(only: [], () => tasks.map(names, name => send(name, "l")))
    expect told.all(reply => reply.contains("--- Replay"))
    expect send("ann", "study clover").contains("ann at any time     left     60%   4  0  0  3")
    expect send("bo", "study bramble").contains("anyone at any time  left     60%   4  0  0  0")
  })
}

test "stablemates whose rides end together still exchange their tricks" {
  with_server(() => {
    join(["ann", "bo"])
    _ = ride("ann", "clover", "lll")
    _ = ride("bo", "bramble", "rrr")
    set_disk_fault(:slow(500ms))
    if each(false, true) {
      for (name, line) in [("ann", "l\n"), ("bo", "r\n")] { _ = write_bytes(name, line, 0s) }
    }

    send_sigterm()

    set_disk_fault(:ok)
    start([])
    join(["cy"])

    // Only the tricks against the rider who came in last are shared.
    expect send("cy", "study clover bo").contains("Bramble")
      or send("cy", "study bramble ann").contains("Clover")
  })
}

test "a broom that is mounted as it hears a trick picks its first buck with that trick" {
  with_server(() => {
    join(["ann", "bo"])
    _ = ride("ann", "clover", "llll") + ride("bo", "clover", "lll")
    set_disk_fault(:slow(1s))
    _ = write_bytes("bo", "swap bramble nettle\n", 0s)
    _ = write_bytes("ann", "ride nettle\n", 0s)
    wait(5s)
    set_disk_fault(:ok)
    expect heard("bo").contains("Clover shows Nettle a trick: watch anyone at any time")
    expect send("ann", "l").contains("CAUGHT!")
  })
}

// This runs many times, with a crash, a power loss or a bad disk at each write in turn.
test "whatever fails, a tick and its trust are saved together, and one that was shown is kept" {
  with_server(() => {
    join(["ann"])
    _ = ride("ann", "clover", "lrflrflrf")
    reply = simulate(() => send("ann", "l"))

    join(["bo"])
    has_tick = send("bo", "study clover ann").contains("4  3  3")
    has_trust = send("bo", "ranks").ends_with("0 of 6  1\n")
    expect has_tick == has_trust
    expect has_tick or not reply.contains("ann leans left")
  })
}

test "whatever fails, a trial's tick and its score are saved together, and no best goes down" {
  with_server(() => {
    join(["ann"])
    qualify("ann")
    _ = score("ann", 3) + trial("ann", "clover", "lrf")
    reply = simulate(() => send("ann", "l"))

    close("ann")
    join(["bo"])
    has_tick = send("bo", "study clover ann").contains("13  12  12")
    expect rows_of(send("bo", "trials clover")) == ["1 ann {if has_tick { 4 } else { 3 }}"]
    expect has_tick or not reply.contains("ann leans left")
  })
}

test "two trials at once each keep their own broom shut, and their own score" {
  with_server(() => {
    join(["ann", "bo", "cy"])
    qualify("ann")
    _ = ride("bo", "thistle", past_thistle.0, then: "off")
    _ = trial("ann", "clover", "lr") + trial("bo", "thistle", past_thistle.1.first_bytes(2))
    expect send("ann", "study thistle") == "You can't study from up there.\n"
    names: List<Str> = ["ann", "bo"]
    _ = simulate(only: [], () => tasks.map(names, name => send(name, "f")))

    expect send("ann", "off").contains("ann scores 3 in a trial on Clover. A paddock record!")
    expect send("cy", "study thistle") == "Thistle is on trial. Study it afterward.\n"
    expect send("bo", "off").contains("bo scores 3 in a trial on Thistle. A paddock record!")
    (anns, bos) = ("ann 3 3 - - - - -", "bo 3 - 3 - - - -")
    totals = rows_of(send("cy", "trials"))
    expect totals == ["1 {anns}", "2 {bos}"] or totals == ["1 {bos}", "2 {anns}"]
  })
}

test "of players who sign and reach for one broom at once, each keeps their sign and one rides" {
  with_server(() => {
    names: List<Str> = ["ann", "bo", "cy"]
    join(names)
    replies = simulate(only: [], () => tasks.map(names, name => {
      send(name, "sign by {name}\nride nettle\nwho")
    }))

    rider = names[replies.find_where(reply => reply.contains("Tick 1")) else panic("no rider")]
    rows: List<Text> = ["{rider} riding Nettle by {rider}"]
      + names.filter(name => name != rider).map(name => "{name} at the fence by {name}")
    expect replies.all(reply => reply.count("  riding Nettle  ") == 1)
    for name in names { expect rows_of(send(name, "who")) == rows }
  })
}

// ## Two players at once

// What a player does in the shed, or on the way to or from it.
type Act = fall(Text) | slide_off(Text) | swap(Text) | mount(Text)

// Clover and Bramble begin in one stall, and Sorrel and Nettle in another.
const acts: List<Act> = [
  :fall("clover"),
  :fall("bramble"),
  :slide_off("bramble"),
  :slide_off("nettle"),
  :swap("clover nettle"),
  :swap("bramble sorrel"),
  :mount("bramble"),
  :mount("nettle"),
]

// Returns the line that carries the act out.
fn prepare(name: Str, act: Act) -> Text {
  if act is :fall(broom) | :slide_off(broom) {
    told = ride(name, broom, "ll")
    expect told.contains("Tick 3  grip #--") or told.starts_with("Someone is riding")
  }

  match act {
    :fall(_) => "l\n"
    :slide_off(_) => "off\n"
    :swap(brooms) => "swap {brooms}\n"
    :mount(broom) => "ride {broom}\n"
  }
}

// Has ann and bo act in the given order, `gap` apart, on a disk that takes a second to save.
// Returns where each broom then is, what it knows, and the counts behind any buck that it sealed.
fn paddock_after(ann: Act, bo: Act, order: [Str], gap: Duration) -> Text {
  var seen = ""
  with_server(() => {
    join(["ann", "bo", "cy"])

    // So that a new rider is caught by what a broom knows of anyone, which makes that a trick.
    for broom in ["clover", "bramble", "nettle"] { _ = ride("cy", broom, "l", then: "off") }

    (anns_line, bos_line) = (prepare("ann", ann), prepare("bo", bo))
    set_disk_fault(:slow(1s), optional: true)
    for name in order {
      _ = write_bytes(name, if name == "ann" { anns_line } else { bos_line }, 0s)
      wait(gap)
    }

    wait(5s)
    set_disk_fault(:ok)
    studies = Mount.all.map(broom => "study {broom.name} ann\nstudy {broom.name} bo\n")
    seen = send("cy", "{studies.join("")}brooms")
    for name in ["ann", "bo"] {
      _ = send(name, "l\noff")
      seen.add(send(name, "replay"))
    }
  })

  seen
}

test "what two players do at once ends as it would if one had gone first" {
  (ann, bo) = (each(acts), each(acts))
  at_once = paddock_after(ann, bo, ["ann", "bo"], 0s)
  expect at_once == paddock_after(ann, bo, ["ann", "bo"], 5s)
    or at_once == paddock_after(ann, bo, ["bo", "ann"], 5s)
}

// ## The server against a plain model

test "each broom remembers as many leans as the model's does" {
  with_server(() => {
    join(["ann"])
    broom = each(Mount.all)
    _ = ride("ann", broom.name, "llrfl", then: "off")
    study = send("ann", "study {broom.name} after llrf")
    for size in 1..=4 {
      expect study.contains("ann after {"LLRF".last_bytes(size)} ") == (size <= broom.span)
    }
  })
}

// A new paddock's first rides are much alike, so this plays a long evening from a seed.
test "every replay and every trick is what a plain model gives" (seed: u64) {
  with_server(() => {
    var dice = random.new(seed), model = Model()
    names: List<Str> = ["ann", "bo"]
    join(names)
    for _ in 0..32 {
      wait(1s)
      (name, broom) = (names[dice.below(2)], Mount.all[dice.below(6)])
      if dice.below(4) == 0 {
        other = Mount.all[dice.below(6)]
        told = send(name, "swap {broom.name} {other.name}")
        expect shed_lines(told) == model.swap(broom, other, name)
        continue
      }

      // A routine gives the broom something to learn, and a long one is as good as dice.
      routine = List.filled_by(1 + dice.below(20), _ => Lean.all[dice.below(3)].letter).join("")
      letters = routine.repeat(60).first_bytes(1 + dice.below(60))
      outcome = model.ride(broom, name, letters, is_trial: false)
      told = ride(name, broom.name, letters.first_bytes(outcome.ticks), then: "off")
      replay = send(name, "replay")
      expect single_spaced(replay) == outcome.replay
      expect told.contains(replay) == outcome.has_fallen
      expect shed_lines(told) == outcome.shed
    }
  })
}

// These leans, and every ride of up to five that ends in them. No pattern is that long.
fn rides_ending_in(latest: Str) -> List<Text> {
  if latest.size == 5 { return [latest] }
  [Text(latest)] + Lean.all.flat_map(lean => rides_ending_in(lean.letter + latest))
}

test "a study with no warning shows first what's expected after any ride that ends so" (seed: u64) {
  with_server(() => {
    var dice = random.new(seed), model = Model()
    (names, stall) = (["ann", "bo"], each([Mount.thistle, :hemlock], [Mount.clover, :bramble]))
    join(names)
    for _ in 0..8 {
      (name, broom) = (names[dice.below(2)], stall[dice.below(2)])
      routine = List.filled_by(1 + dice.below(6), _ => Lean.all[dice.below(3)].letter).join("")
      letters = routine.repeat(20).first_bytes(1 + dice.below(20))
      outcome = model.ride(broom, name, letters, is_trial: false)
      _ = ride(name, broom.name, letters.first_bytes(outcome.ticks), then: "off")
    }

    for _ in 0..20 {
      (name, broom) = (names[dice.below(2)], stall[dice.below(2)])
      given = List.filled_by(1 + dice.below(4), _ => Lean.all[dice.below(3)].letter).join("")
      study = send("bo", "study {broom.name} {name} after {given}")
      if not study.contains("longer patterns") {
        first_row = rows_of(study).get(1)
        for whole in rides_ending_in(given) {
          match model.expectation(broom, name, whole) {
            some(expected) => expect first_row?.starts_with("{expected} ") == true
            none => expect study == "{broom.title} doesn't know what to expect of {name} yet.\n"
          }
        }
      }

      match model.leans_wanted(broom, name, given) {
        some(size) => expect study.ends_with("\n{longer_patterns(broom.title, size)}\n")
        none => expect not study.contains("longer patterns")
      }
    }
  })
}

test "every trial, score and board is what a plain model gives" (seed: u64) {
  with_server(() => {
    var dice = random.new(seed), model = Model()
    names: List<Str> = ["ann", "bo"]
    join(names)
    for name in names {
      qualify(name)
      _ = model.ride(:clover, name, "LRF".repeat(10), is_trial: false)
    }

    for _ in 0..24 {
      wait(1s)
      (name, broom) = (names[dice.below(2)], [Mount.clover, :thistle][dice.below(2)])
      var is_trial = dice.below(4) > 0
      if is_trial and not model.allows_trial(broom, name) {
        expect send(name, "trial {broom.name}").contains("doesn't trust you enough")
        is_trial = false
      }

      size = [1, 3, 3, 6, 12, 40][dice.below(6)]
      letters = List.filled_by(size, _ => Lean.all[dice.below(3)].letter).join("")
      outcome = model.ride(broom, name, letters, is_trial)
      mount = "{if is_trial { "trial" } else { "ride" }} {broom.name}"
      told = mount_and_lean(name, mount, letters.first_bytes(outcome.ticks), then: "off")
      expect told.lines().map(line => copy line).filter(line => line.contains(" scores "))
        == outcome.score
      expect single_spaced(send(name, "replay")) == outcome.replay
      expect shed_lines(told) == outcome.shed
      expect rows_of(send(name, "trials {broom.name}")) == model.trials.board([broom], name)
      expect rows_of(send(name, "trials")) == model.trials.board(Mount.all, name)
    }
  })
}

test "whoever comes, moves, signs or goes, who is what a plain model gives" (seed: u64) {
  with_server(() => {
    var dice = random.new(seed), crowd = Crowd {}
    names: List<Str> = ["bo", "ann", "a1", "cy"]
    for name in names {
      join([name])
      qualify(name)
      close(name)
    }

    // These take under 20 seconds in all, so no trial runs out of time.
    for step in 0..30 {
      (name, broom) = (names[dice.below(4)], Mount.all[dice.below(2)])
      if not crowd.people.has(name) {
        join([name])
        crowd.people[name] = Person { name }
      }

      match dice.below(8) {
        0 => {
          _ = send(name, "ride {broom.name}")
          crowd.go(name, "riding", broom)
        }
        1 => {
          _ = send(name, "trial clover")
          crowd.go(name, "riding", :clover, is_trial: true)
        }
        2 => {
          _ = send(name, "watch {broom.name}")
          crowd.go(name, "watching", broom)
        }
        3 => {
          _ = send(name, "off")
          crowd.stop(name, "riding")
        }
        4 => {
          _ = send(name, "unwatch")
          crowd.stop(name, "watching")
        }
        5 => {
          close(name)
          _ = crowd.people.swap_remove(name)
        }
        else => {
          words = if dice.below(4) == 0 { "" } else { "step {step}" }
          _ = send(name, "sign {words}")
          crowd.people[name].sign = words
        }
      }

      viewer = names[dice.below(4)]
      if crowd.people.has(viewer) { expect rows_of(send(viewer, "who")) == crowd.who(viewer) }
    }
  })
}
