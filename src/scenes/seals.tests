// A seal binds the broom to its buck, and keeps that buck a secret.
import codec
import sha256
import server/scenarios { close, send_sigterm, start }
import ../habits { Lean }
import ../model { Mount }
import ./players { every_command_but_a_lean, heard, join, ride, send, with_server }
import ./replies { seals_in }

with scenarios

// Has Clover expect this lean, or none, and returns all that ann can get the server to say before
// she leans, without the seal's digits.
fn told_before_leaning(expected: Lean?) -> Text {
  var told = ""
  with_server(() => {
    join(["bo"])
    _ = ride("bo", "clover", expected.map(lean => lean.letter) else "", then: "off")
    _ = ride("bo", "nettle", "l", then: "off")

    join(["ann"])
    told = send("ann", "ride clover")
    [seal] = seals_in(told) else panic("one buck is sealed")
    expect seal.size == 32
    for line in every_command_but_a_lean { told.add(send("ann", line)) }
    told = told.replace(seal, "")

    reply = send("ann", "l")
    expect reply.contains(match expected {
      none => "hovers"
      some(:left) => "CAUGHT!"
      some(lean) => "expected {lean.name}"
    })
  })

  told
}

test "the seal shown before a lean opens to the buck that met it, whichever lean that is" {
  with_server(() => {
    join(["ann"])
    _ = ride("ann", "clover", "f")
    prompt = send("ann", "f").lines()[1]
    _ = send("ann", each("l", "r", "f"))
    _ = send("ann", "off")

    opening = send("ann", "seals").lines()[3].split('"').get(1) else panic("no opening")
    expect opening.starts_with("forward ")
    expect prompt.contains("buck sealed {codec.hex(sha256.sha256(opening)).first_bytes(32)}")
    expect not prompt.contains("forward")
  })
}

test "every seal that a rider or a spectator sees is 32 digits of the hash of its opening" {
  with_server(() => {
    join(["ann", "bo"])
    (broom, letters) = (each(Mount.all).name, each("l", "lrl", "ffff", "lrf".repeat(14)))
    _ = send("bo", "watch {broom}")
    told = ride("ann", broom, letters, then: "off")
    seen = seals_in(told)
    expect seals_in(heard("bo")) == seen

    // A rider who gets off leaves one buck unplayed.
    rows = send("bo", "seals ann").lines()[1..].map(row => copy row)
    expect rows.size == told.count("ann leans ")
    expect seen.size == rows.size + told.count("ann slides off")
    for at, row in rows {
      opening = row.split('"').get(1) else panic("no opening")
      expect seen[at] == codec.hex(sha256.sha256(opening)).first_bytes(32)
      expect row.words().get(1) == seen[at]
    }
  })
}

test "apart from the seal's digits, a rider is told the same whatever the buck is" {
  expect told_before_leaning(each(Lean.all)) == told_before_leaning(none)
}

test "no salt is used twice, so the seals that were opened don't help to read the next" {
  with_server(() => {
    var seals = List<Text>(), salts = List<Text>()
    for _ in 0..2 {
      join(["ann", "bo"])
      for name in ["ann", "bo", "ann"] {
        seals.append(seals_in(ride(name, "clover", "lll")))
        _ = send(name, "off")
        for line in send(name, "seals").lines()[1..] {
          salts.push(line.words().last()?.trim_suffix("\"") else panic("no salt"))
        }
      }

      send_sigterm()
      for name in ["ann", "bo"] { close(name) }
      start([])
    }

    expect salts.size == 18 and Set.of(salts).size == 18 and salts.all(salt => salt.size == 24)
    expect Set.of(seals).size == seals.size
  })
}
