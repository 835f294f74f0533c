// Giving a name at the gate.
import tasks
import server/scenarios { close, wait, write_bytes }
import ./players { heard, join, send, with_server }

with scenarios

test "a name belongs to one connection at a time" {
  with_server(() => {
    join(["ann"])
    expect send("other", "ANN").contains("Someone called ann is here already.")
    expect send("other", "ann lee").starts_with("A name is 1 to 16 letters")
    close("ann")
    _ = heard("other")
    expect send("other", "ann").starts_with("Welcome, ann.")
  })
}

test "of players who give the same name at once, one gets it" {
  with_server(() => {
    replies = simulate(only: [], () => tasks.map_index(3, i => send("client-{i}", "ann")))
    expect replies.count(reply => reply.contains("Welcome, ann.")) == 1
  })
}

test "a word that means something here isn't a name, and quit hangs up with nothing said" {
  with_server(() => {
    for word in ["help", "Clover"] {
      expect send("newcomer", word)
        == "That word already means something here.\nWhat's your name, apprentice?\n"
    }

    reply = write_bytes("newcomer", "QUIT\n", 1s)
    expect reply.bytes().is_empty() and reply.is_closed()
  })
}

test "a newcomer who gives no name for five minutes is shut out" {
  with_server(() => {
    expect heard("newcomer").ends_with("What's your name, apprentice?\n")
    wait(299s)
    expect heard("newcomer") == ""
    reply = write_bytes("newcomer", "", 1s)
    expect reply.bytes() == "You've been quiet for a while, so the gate swings shut.\n"
    expect reply.is_closed()
  })
}
