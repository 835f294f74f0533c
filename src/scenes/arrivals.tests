// The limit on arrivals, and a paddock that is full.
import random
import runtime
import tasks
import server/scenarios { wait, write_bytes }
import ../model { Allowance }
import ./players { heard, heckle, join, read_for, ride, send, visit_from, with_server }

with scenarios

const too_many_arrivals = "Too many arrivals from your address. Try again in a minute.\n"

// Gives a good name and quits, and returns whether the name was accepted.
fn arrive_from(machine: Str) -> Bool {
  told = visit_from(machine, "guest\nquit")
  is_welcomed = told.contains("Welcome, guest.")
  expect is_welcomed or told.ends_with("What's your name, apprentice?\n{too_many_arrivals}")
  is_welcomed
}

// Of this many who try at once, the first `welcomed` get in, and no others.
fn expect_arrivals(machine: Str, tries: Int, welcomed: Int) {
  for done in 0..tries { expect arrive_from(machine) == (done < welcomed) }
}

test "a heckler who keeps coming back under new names is heard 600 times" {
  with_server(() => {
    join(["ann"])
    _ = ride("ann", "nettle", "")
    for number in 0..100 {
      _ = heckle("h{number}", "watch nettle", "boo")
      wait(30ms)
    }

    expect read_for(5s, "ann").count("calls: boo") == 600
  })
}

test "the 61st from an address is turned away, which leaves the name free and the ride going" {
  with_server(() => {
    join(["ann"])
    _ = ride("ann", "clover", "")
    for number in 0..59 {
      expect write_bytes("p{number}", "p{number}\nquit\n", 1s).bytes().contains("Welcome")
    }

    _ = heard("bo")
    reply = write_bytes("bo", "bo\nride nettle\n", 1s)
    expect reply.bytes() == too_many_arrivals and reply.is_closed()
    expect visit_from("elsewhere", "bo\nquit").contains("Welcome, bo.")
    expect send("ann", "l").starts_with("ann leans left. Clover hovers, watching.\nTick 2")
  })
}

test "being turned away costs nothing, and an address earns back 60 arrivals at most" {
  with_server(() => {
    expect_arrivals("school", 60, welcomed: 60)
    for _ in 0..20 {
      wait(1s)
      expect not arrive_from("school")
    }

    wait(11s)
    expect_arrivals("school", 2, welcomed: 1)
    wait(1h)
    expect_arrivals("school", 61, welcomed: 60)
  })
}

test "a name that is badly formed or already here costs nothing, and is answered as ever" {
  with_server(() => {
    join(["ann"])
    refused = "a b\n".repeat(100) + "ann\n".repeat(100)
    question = "What's your name, apprentice?\n"
    answers = "A name is 1 to 16 letters or digits, with no spaces.\n{question}".repeat(100)
      + "Someone called ann is here already.\n{question}".repeat(100)
    expect send("second", "{refused}bo").starts_with("{answers}Welcome, bo.")
    for number in 0..58 {
      expect write_bytes("p{number}", "p{number}\n", 1s).bytes().contains("Welcome")
    }

    expect send("last", "{refused}cy") == answers + too_many_arrivals
  })
}

test "of players from one address who give their names at once, only 60 get in" {
  with_server(() => {
    expect_arrivals("school", 58, welcomed: 58)
    told = simulate(only: [], () => tasks.map_index(4, i => visit_from("school", "p{i}\nquit")))
    expect told.count(it => it.contains("Welcome")) == 2
    expect told.count(it => it.ends_with(too_many_arrivals)) == 2
  })
}

test "while memory is short a newcomer is told that it's full, and those who are in stay" {
  with_server(() => {
    join(["ann"])
    expect_arrivals("school", each(0, 1, 59), welcomed: 60)
    wait(each(0s, 1h))
    runtime.simulate_memory_shortage(true)
    expect visit_from("school", "bo").ends_with("?\nThe paddock is full. Try again soon.\n")
    expect send("ann", "who").ends_with("ann         at the fence\n")

    runtime.simulate_memory_shortage(false)
    expect visit_from("school", "bo\nquit").contains("Welcome, bo.")
  })
}

test "whoever comes and goes, each address gets just the arrivals that a model gives" (seed: u64) {
  with_server(() => {
    join(["ann"])
    var dice = random.new(seed), allowances = List.filled(3, Allowance {})
    for _ in 0..16 {
      at = dice.below(3)
      for _ in 0..[1, 2, 30, 61][dice.below(4)] {
        name = ["guest", "guest", "guest", "guest", "ann", "a b"][dice.below(6)]
        if name == "guest" {
          expect arrive_from("machine{at}") == allowances[at].arrive()
        } else {
          expect visit_from("machine{at}", "{name}\nquit").ends_with("apprentice?\n")
        }
      }

      seconds = [0, 1, 14, 29, 30, 31, 95, 1799][dice.below(8)]
      wait(Duration.from_seconds(seconds), jumps: 1)
      for edit allowance in allowances { allowance.pass(seconds) }
    }

    expect send("ann", "ranks") == "Nobody has ridden yet.\n"
  })
}
