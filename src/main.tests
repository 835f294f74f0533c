// These tests run the real main on a simulated network, disk and clock.
import tasks
import server/scenarios { close, send_sigterm, write_bytes }

with scenarios

fn with_server(scenario: fn()) {
  scenarios.run(main, settings: ["--listen", "127.0.0.1:8090"], scenario)
}

// Sends a line on the named connection, which stays open, and returns what arrives.
fn send(connection: Str, line: Str) -> Text {
  write_bytes(connection, "{line}\n", 5s).bytes().utf8_lossy()
}

// Returns what has arrived unasked.
fn heard(connection: Str) -> Text { write_bytes(connection, "", 200ms).bytes().utf8_lossy() }

// Connects a player for each name, on a connection of that name.
fn join(names: [Str]) {
  for name in names {
    expect heard(name).ends_with("What's your name, apprentice?\n")
    expect send(name, name).starts_with("Welcome, {name}.")
  }
}

test "a name belongs to one connection at a time" {
  with_server(() => {
    join(["ann"])
    expect send("other", "ANN").contains("Someone called ann is here already.")
    expect send("other", "ann lee").starts_with("A name is 1 to 16 letters")
    close("ann")
    _ = heard("other")
    expect send("other", "ann").starts_with("Welcome, ann.")
  })
}

test "of players who give the same name at once, one gets it" {
  with_server(() => {
    replies = simulate(only: [], () => tasks.map_index(3, i => send("client-{i}", "ann")))
    expect replies.count(reply => reply.contains("Welcome, ann.")) == 1
  })
}

test "the herd is listed, and a typing mistake doesn't end the visit" {
  with_server(() => {
    join(["ann"])
    expect send("ann", "brums") == "That isn't a command. Type help to see them.\n"
    expect send("ann", "brooms").contains("Bramble  1      last 2 leans")
    expect write_bytes("ann", "quit\n", 1s).is_closed()
  })
}

test "a shutdown says goodbye" {
  with_server(() => {
    join(["ann"])
    send_sigterm()
    expect heard("ann") == "The paddock is closing. The brooms will remember you.\n"
  })
}
