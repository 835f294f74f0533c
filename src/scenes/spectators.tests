// Watching a ride, and calling advice.
import server/scenarios
import ./players { heard, join, ride, send, with_server }

with scenarios

test "a spectator sees what the rider sees, and those at the fence get the headlines" {
  with_server(() => {
    join(["ann", "bo", "cy", "di"])
    _ = send("bo", "watch clover")
    _ = send("di", "watch nettle")
    told = ride("ann", "clover", "llll")
    expect told.contains("What gave ann away")
    expect heard("bo") == told.replace(" Lean l, r or f, but not the way it expects.", "")
    expect heard("cy") == """
      ann swings onto Clover, a dozy hearth brush. To see it, type: watch clover
      Clover throws ann into the hay on tick 4!

      """
    expect heard("di") == ""
  })
}

test "a spectator can wander to a broom and back, and all at the fence are told of a swap" {
  with_server(() => {
    join(["ann", "bo"])
    expect send("ann", "watch nettle") == "You're watching Nettle, who has no rider yet.\n"
    expect send("ann", "unwatch") == "You wander back to the fence.\n"
    news = "ann has Clover and Thistle trade stalls.\n"
    expect send("ann", "swap clover thistle") == news
    expect heard("bo") == news and heard("ann") == ""
  })
}

test "advice reaches the rider and the others who are watching" {
  with_server(() => {
    join(["ann", "bo", "cy", "di"])
    _ = ride("ann", "clover", "l")
    for name in ["bo", "cy"] {
      expect send(name, "watch clover") == "You're watching ann on Clover.\n"
    }

    _ = heard("di")
    expect send("bo", "call Not LEFT!") == "Heard by 2.\n"
    for name in ["ann", "cy"] { expect heard(name) == "bo calls: Not LEFT!\n" }
    expect heard("di") == ""
    _ = send("cy", "unwatch")
    expect send("ann", "call thanks") == "Heard by 1.\n"
    expect send("ann", "watch nettle") == "You need both eyes on your own broom.\n"
  })
}
