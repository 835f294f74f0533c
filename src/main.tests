// These tests run the real main on a simulated network, disk and clock.
import server/scenarios { send_sigterm, write_bytes }

with scenarios

fn with_server(scenario: fn()) {
  scenarios.run(main, settings: ["--listen", "127.0.0.1:8090"], scenario)
}

// Sends a line on the named connection, which stays open, and returns what arrives.
fn send(connection: Str, line: Str) -> Text {
  write_bytes(connection, "{line}\n", 5s).bytes().utf8_lossy()
}

// Returns what has arrived unasked.
fn heard(connection: Str) -> Text { write_bytes(connection, "", 200ms).bytes().utf8_lossy() }

test "the herd is listed, and a typing mistake doesn't end the visit" {
  with_server(() => {
    expect send("ann", "brums") == "That isn't a command. Type help to see them.\n"
    expect send("ann", "brooms").contains("Bramble  1      last 2 leans")
    expect write_bytes("ann", "quit\n", 1s).is_closed()
  })
}

test "a shutdown says goodbye" {
  with_server(() => {
    _ = send("ann", "help")
    send_sigterm()
    expect heard("ann") == "The paddock is closing. The brooms will remember you.\n"
  })
}
