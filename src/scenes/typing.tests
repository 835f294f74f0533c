// Lines that are mistyped, unfinished or too long.
import server/scenarios { write_bytes }
import ./players { join, send, with_server }

with scenarios

test "the herd is listed, and a typing mistake doesn't end the visit" {
  with_server(() => {
    join(["ann"])
    expect send("ann", "brums") == "That isn't a command. Type help to see them.\n"
    expect send("ann", "brooms").contains("Bramble  1      last 2 leans")
    expect write_bytes("ann", "quit\n", 1s).is_closed()
  })
}

test "a command that lacks its broom or misspells its leans gets a hint, and ? is help" {
  with_server(() => {
    join(["ann"])
    for word in ["ride", "trial", "watch", "study"] {
      expect send("ann", word)
        == "Which broom? The brooms are clover, thistle, sorrel, bramble, nettle, hemlock.\n"
    }

    help = send("ann", "help")
    expect help.ends_with("help, quit\n") and send("ann", "?") == help
    expect send("ann", "study clover after up")
      == "Write the leans as letters, oldest first, as in: after llf\n"
  })
}

test "a line may come in pieces, but one that is too long ends the visit and frees the broom" {
  with_server(() => {
    join(["ann", "bo"])
    _ = write_bytes("ann", "ride clo", 1s)
    expect send("ann", "ver\r").contains("Tick 1")
    expect write_bytes("ann", "x".repeat(1002) + each("", "\n"), 1s).bytes()
      == "That line is too long.\n"
    expect send("bo", "ride clover").contains("Tick 1")
  })
}
