// Earning trust, the grip that it gives, and the ranks.
import server/scenarios { close, power_loss, start }
import ./players { join, ride, send, with_server }
import ./replies { rows_of }

with scenarios

test "a long ride earns trust, which outlasts a fall and a restart, and then gives more grip" {
  with_server(() => {
    join(["ann", "bo"])

    // Clover only knows totals, so it never catches a rider who keeps all three level.
    told = ride("ann", "clover", "lrf".repeat(13) + "l")
    expect told.count("Clover's trust in ann rises") == 4
    expect told.contains("30 ticks! Clover's trust in ann rises to 3. Clover is now curious")
    expect told.contains("Clover gives up and lands. ann rode all 40 ticks!")
    expect ride("ann", "clover", "llll").contains("throws ann into the hay on tick 4!")
    expect ride("bo", "clover", "r").contains("grip ###  ")

    power_loss()
    start([])
    close("ann")
    join(["ann"])
    expect send("ann", "brooms").contains("4 (curious)  40")
    expect send("ann", "ranks")
      == "Apprentice  Tamed   Trust\nann         0 of 6  4\nbo          0 of 6  0\n"
    expect ride("ann", "clover", "").contains("grip ####  ")
  })
}

test "a broom is tame at 10 trust, and then gives 5 grip" {
  with_server(() => {
    join(["ann"])
    for _ in 0..3 { _ = ride("ann", "clover", "lrf".repeat(10), then: "off") }

    told = ride("ann", "clover", "lrflrflrfl", then: "off")
    expect told.contains("Tick 1  grip ####  ")
    expect told.contains("rises to 10. Clover is now tame, and will allow 5 grip.")
    expect ride("ann", "clover", "").contains("grip #####  ")
    expect send("ann", "ranks").ends_with("1 of 6  10\n")
  })
}

test "short rides earn nothing, however many there are, and nor does a fall on the tenth tick" {
  with_server(() => {
    join(["ann"])
    for _ in 0..2 { _ = ride("ann", "clover", "lrflrflrf", then: "off") }

    expect ride("ann", "clover", "lrflrfllll").contains("throws ann into the hay on tick 10!")
    expect send("ann", "ranks").ends_with("0 of 6  0\n")
  })
}

test "ranks lists ten riders, the most trusted first and the rest by name" {
  with_server(() => {
    names = List.filled_by(12, at => "p{(at + 1).zero_pad(2)}")
    for name in names {
      join([name])
      _ = ride(name, "clover", "lrf".repeat(if name == "p12" { 4 } else { 1 }), then: "off")
    }

    expected: List<Text> = ["p12 0 of 6 1"] + names[..9].map(name => "{name} 0 of 6 0")
    expect rows_of(send("p12", "ranks")) == expected
  })
}
