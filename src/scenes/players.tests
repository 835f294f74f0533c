// Helpers that run the real main on a simulated network, disk and clock, and act as its players.
import net
import server/scenarios { host, write_bytes, write_bytes_until }
import ../main

pub fn with_server(scenario: fn()) {
  scenarios.run(main.main, settings: ["--listen", ":8090"], scenario)
}

// ## Talking

// Sends a line on the named connection, which stays open, and returns the reply. Earlier news is
// skipped.
pub fn send(connection: Str, line: Str) -> Text {
  _ = heard(connection)
  write_bytes(connection, "{line}\n", 5s).bytes().utf8_lossy()
}

// Returns what has arrived unasked.
pub fn heard(connection: Str) -> Text { write_bytes(connection, "", 200ms).bytes().utf8_lossy() }

// Sends `after`, and returns all that arrives in this time. Unlike `send`, it skips no earlier
// news and reads on through pauses.
pub fn read_for(time: Duration, connection: Str, after: Str = "") -> Text {
  write_bytes_until(connection, after, time, _ => false).bytes().utf8_lossy()
}

// Returns all that the server says until it hangs up.
pub fn read_to_end(connection: net.Conn) -> Text {
  var told = List<u8>()
  while connection.next() is some(bytes) { told.append(bytes) }
  told.utf8_lossy()
}

// Asks for more than the connection can hold, so that the server has to wait to send the rest.
pub fn stop_reading(connection: Str) { _ = write_bytes(connection, "help\n".repeat(500), 0s) }

// ## Arriving

// Connects a player for each name, on a connection of that name.
pub fn join(names: [Str]) {
  for name in names {
    expect heard(name).ends_with("What's your name, apprentice?\n")
    expect send(name, name).starts_with("Welcome, {name}.")
  }
}

// Connects from the named machine, which has an address of its own, and sends these lines. Returns
// all that the server says until it hangs up. No time passes.
pub fn visit_from(machine: Str, lines: Str) -> Text {
  host(machine).run_function(() => {
    connection = net.connect("server", 8090)
    connection.add("{lines}\n")
    read_to_end(connection)
  })
}

// ## Riding

// Sends a command to mount, each letter as a lean, and the lines in `then`, all at once. Returns
// all that the rider is told.
pub fn mount_and_lean(name: Str, mount: Str, letters: Str, then: Str) -> Text {
  var lines = [Text(mount)] + letters.chars.map(letter => "{letter}")
  if then != "" { lines.push(then) }
  told = send(name, lines.join("\n"))
  expect not told.starts_with("Catch your breath")
  told
}

pub fn ride(name: Str, broom: Str, letters: Str, then: Str = "") -> Text {
  mount_and_lean(name, "ride {broom}", letters, then)
}

pub fn trial(name: Str, broom: Str, letters: Str, then: Str = "") -> Text {
  mount_and_lean(name, "trial {broom}", letters, then)
}

// Earns 3 trust from Clover, which never catches a rider who keeps all three leans level.
pub fn qualify(name: Str) {
  expect ride(name, "clover", "lrf".repeat(10), then: "off").contains("after 30 ticks.")
}

// Repeats l, r, f in a trial on Clover for this many ticks, gets off, and returns the score's line.
pub fn score(name: Str, ticks: Size) -> Text {
  told = trial(name, "clover", "lrf".repeat(14).first_bytes(ticks), then: "off")
  told.lines().first_where(line => line.starts_with("{name} scores ")) else panic("no score")
}

// Thistle never catches these leans, for 30 ticks and then for 14.
pub const past_thistle = ("lrlfrrfllrlffrrfllrllffrrflrll", "ffrrflfflrrllf")

pub const every_command_but_a_lean: List<Text> = [
  "sign hello",
  "who",
  "sign",
  "brooms",
  "ranks",
  "trials",
  "help",
  "ride clover",
  "ride nettle",
  "trial clover",
  "watch clover",
  "unwatch",
  "study clover",
  "study clover bo after l",
  "study bramble",
  "call hello",
  "replay",
  "seals",
  "replay bo",
  "swap clover nettle",
  "what",
]

// ## Heckling

pub const long_call: Text = "o".repeat(990)

// Arrives from town, types `move`, calls these words ten times and quits. Returns whether the name
// was accepted. No time passes.
pub fn heckle(name: Str, move: Str, words: Str) -> Bool {
  calls = "call {words}\n".repeat(10)
  visit_from("town", "{name}\n{move}\n{calls}quit").contains("Welcome, {name}.")
}

// Heckles this many times after each move, since a new connection has new breath.
pub fn keep_heckling(times: Int, moves: [Str], words: Str) {
  for _ in 0..times {
    for move in moves { expect heckle("heckler", move, words) }
  }
}
