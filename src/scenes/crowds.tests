// Hecklers, crowds, and listeners who fall behind.
import runtime
import server/scenarios { wait, write_bytes }
import ./players {
  heard, join, keep_heckling, long_call, read_for, ride, send, stop_reading, visit_from,
  with_server,
}
import ./replies { seals_in }

with scenarios

test "a heckler runs out of breath, and the ride goes on" {
  with_server(() => {
    join(["ann", "bo"])
    _ = ride("ann", "clover", "l")
    _ = send("bo", "watch clover")
    expect send("bo", "call boo\n".repeat(30)).count("Catch your breath") == 20
    expect heard("ann") == "bo calls: boo\n".repeat(10)
    expect send("ann", "r").contains("Tick 3")
    wait(1s)
    expect send("bo", "call sorry") == "Heard by 1.\n"
  })
}

test "a heckler can't knock off a rider who has fallen behind" {
  with_server(() => {
    join(["ann", "bo"])
    _ = ride("ann", "clover", "l")
    keep_heckling(20, ["watch clover"], long_call)
    wait(105s)
    expect send("bo", "brooms").contains("out with ann")
  })
}

test "however much is called, a rider's leans are played, and no call is missed without notice" {
  with_server(() => {
    join(["ann", "bo"])
    _ = ride("ann", "clover", "")
    (visits, size, pause) = (each(1, 3, 10), each(1, 100, 990), each(0s, 100s))

    // Ann reads nothing between her leans.
    var told = ""
    for (letter, counts) in [("l", "1  0  0"), ("l", "2  0  0"), ("r", "2  1  0")] {
      keep_heckling(visits, ["watch clover"], "o".repeat(size))
      wait(pause)
      told.add(write_bytes("ann", "{letter}\n", 0s).bytes().utf8_lossy())
      wait(1s)
      expect send("bo", "study clover ann").contains(counts)
    }

    told.add(read_for(5s, "ann"))
    call = "heckler calls: {"o".repeat(size)}"
    calls = told.lines().count(line => line == call)
    has_missed_news = told.contains("(You fell behind, and missed some news.)\n")
    expect seals_in(told).size == 3 and told.count("heckler") == calls
    expect has_missed_news == (calls < 3 * 10 * visits)
    expect not has_missed_news or calls * (call.size + 1) > 60_000
  })
}

test "a crowd that has stopped reading keeps nobody else waiting" {
  with_server(() => {
    crowd = List.filled_by(40, number => "p{number}")
    join(crowd)
    for name in crowd { stop_reading(name) }
    wait(1s)
    began = Clock.monotonic()
    expect visit_from("elsewhere", "bo\nwho\nquit").contains("And 11 more.")
    expect Clock.monotonic() - began < 1s
  })
}

test "a class that calls at once hears every call in order, and all of it before a later reply" {
  with_server(() => {
    class = List.filled_by(60, number => "p{number}")
    join(class)
    calls = List.filled_by(10, number => "call {number}\n").join("")
    var told = class.map(name => write_bytes(name, calls, 0s).bytes().utf8_lossy())
    wait(1s)
    for at, name in class {
      told[at].add(read_for(5s, name, after: "quit\n"))
      expect told[at].ends_with("Mind the gate on your way out.\n")
      for caller in class.filter(it => it != name) {
        words = told[at].lines().filter_map(line => line.strip_prefix("{caller} calls: "))
        expect words.join("") == "0123456789"
      }
    }
  })
}

test "while memory is short, those who are in can move, call and get off without being cut off" {
  with_server(() => {
    join(["ann", "bo"])
    _ = ride("ann", "clover", "l")
    runtime.simulate_memory_shortage(true)
    _ = send("bo", "watch nettle\nwatch clover")
    for _ in 0..10 {
      expect send("bo", "call {long_call}") == "Heard by 1.\n"
      expect heard("ann") == "bo calls: {long_call}\n"
    }

    expect send("ann", "off").starts_with("ann slides off Clover after 1 tick.")
    expect heard("bo").starts_with("ann slides off Clover after 1 tick.")
  })
}
