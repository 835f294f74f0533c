// Sharing tricks and trading stalls.
import server/scenarios
import ./players { join, ride, send, with_server }

with scenarios

test "a broom catches a rider that it has never carried, by its stablemate's trick" {
  with_server(() => {
    join(["ann"])
    told = ride("ann", "bramble", "llrrffllrrf", then: "off")
    expect told.contains("In the shed, Bramble shows Clover a trick: watch ann after LR (1 catch).")

    // Clover couldn't have found a pattern of two leans by itself.
    expect ride("ann", "clover", "flrr").contains("CAUGHT!")
    _ = send("ann", "off")
    expect send("ann", "replay").contains("of those came from Bramble's trick")

    // Nettle is in another stall.
    expect not ride("ann", "nettle", "flrr").contains("CAUGHT!")
  })
}

test "brooms that trade stalls learn from their new stablemates" {
  with_server(() => {
    join(["ann", "bo"])
    _ = ride("ann", "clover", "ffff")
    expect send("ann", "swap clover bramble") == "Pick brooms from two different stalls.\n"
    _ = ride("bo", "sorrel", "")
    for swap in ["swap clover sorrel", "swap sorrel clover"] {
      expect send("ann", swap) == "Wait until both brooms are back in the shed.\n"
    }

    expect send("bo", "swap clover thistle") == "You can't reach the shed from up there.\n"
    _ = send("bo", "off")
    expect send("ann", "swap clover sorrel").contains("Clover shows Nettle a trick")
    expect send("ann", "brooms").contains("Clover   3")
    expect ride("ann", "nettle", "f").contains("CAUGHT!")
  })
}

test "a broom that is out on a ride hears no tricks" {
  with_server(() => {
    join(["ann", "bo"])
    _ = ride("bo", "bramble", "")
    expect not ride("ann", "clover", "ffff").contains("In the shed")
    expect not ride("ann", "clover", "f", then: "off").contains("In the shed")

    // Nor does it hear from a broom that is moved in beside it.
    _ = ride("ann", "nettle", "ffff")
    told = send("ann", "swap clover nettle")
    expect told.contains("Clover shows Sorrel") and not told.contains("Bramble")
  })
}
