// The list of who is here, and the signs that it shows.
import server/scenarios { close, send_sigterm, set_disk_fault, start, wait, write_bytes }
import ./players { heard, join, qualify, ride, send, trial, with_server }
import ./replies { rows_of, seals_in }

with scenarios

test "who lists the viewer, and nobody who has yet to give a name" {
  with_server(() => {
    join(["ann"])
    expect heard("nameless").ends_with("What's your name, apprentice?\n")
    expect send("ann", "who") == "Apprentice  Where         Sign\nann         at the fence\n"
  })
}

test "who lists riders and then the rest, each by name with digits before letters" {
  with_server(() => {
    join(["zed", "ab", "a9", "yo", "a10", "a", "7up"])
    _ = ride("zed", "clover", "") + ride("yo", "hemlock", "") + send("a9", "watch clover")
    expect rows_of(send("ab", "who")) == [
      "yo riding Hemlock",
      "zed riding Clover",
      "7up at the fence",
      "a at the fence",
      "a10 at the fence",
      "a9 watching Clover",
      "ab at the fence",
    ]
  })
}

test "who lists 30 at most, and counts the others" {
  with_server(() => {
    names = List.filled_by(33, at => "p{(at + 1).zero_pad(2)}")
    for name in names { join([name]) }
    _ = ride("p33", "clover", "")
    thirty: List<Text> = ["p33 riding Clover"] + names[..29].map(name => "{name} at the fence")
    for (name, more) in [("p30", 3), ("p31", 2), ("p32", 1)] {
      expect rows_of(send("p01", "who")) == thirty + ["And {more} more."]
      _ = send(name, "quit")
    }

    expect rows_of(send("p01", "who")) == thirty
  })
}

// ## Signs

const sign_is_up = "Your sign is up.\n"

test "a sign is kept as typed, tells nobody, and stays up as its holder moves about" {
  with_server(() => {
    join(["cy", "bo", "ann"])
    expect send("cy", "SIGN   Need a caller,  PLEASE!  ") == sign_is_up
    _ = send("cy", "who")
    for name in ["ann", "bo"] { expect heard(name) == "" }

    _ = ride("cy", "nettle", "") + send("bo", "watch nettle")
    expect send("ann", "who") == """
      Apprentice  Where            Sign
      cy          riding Nettle    Need a caller,  PLEASE!
      ann         at the fence
      bo          watching Nettle

      """

    _ = send("cy", "off")
    on_the_ground = """
      Apprentice  Where            Sign
      ann         at the fence
      bo          watching Nettle
      cy          at the fence     Need a caller,  PLEASE!

      """
    expect send("ann", "who") == on_the_ground

    _ = send("cy", "watch sorrel")
    expect ride("cy", "clover", "llll").contains("throws cy into the hay")
    expect send("ann", "who") == on_the_ground
  })
}

test "a sign can be replaced or taken down, and neither it nor who takes any breath" {
  with_server(() => {
    join(["ann", "bo"])
    _ = send("ann", "sign one\nsign two")
    expect rows_of(send("bo", "who")) == ["ann at the fence two", "bo at the fence"]
    for _ in 0..2 { expect send("ann", "sign") == "Your sign is down.\n" }
    expect rows_of(send("bo", "who")) == ["ann at the fence", "bo at the fence"]

    told = send("ann", "{"sign again\nwho\n".repeat(20)}ride clover")
    expect told.count(sign_is_up) == 20 and told.count("again") == 20
    expect told.contains("Tick 1")
  })
}

test "a sign that is too long or isn't plain text is refused, and the earlier one stays up" {
  with_server(() => {
    join(["ann"])
    longest = each("é".repeat(60), "🧹".repeat(60), "e\u{301}".repeat(30), "a\u{a0}".repeat(30))
    expect send("ann", "sign  {longest} ") == sign_is_up
    for words in ["a".repeat(61), longest + "\u{301}"] {
      expect send("ann", "sign {words}") == "A sign can have 60 characters at most.\n"
    }

    for words in ["\u{1b}[2J", "\u{1b}{"a".repeat(61)}", "a\tb", "a\rb", "\u{202e}a", "a\u{200e}"] {
      expect send("ann", "call {words}") == "A call has to be plain text.\n"
      expect send("ann", "sign {words}") == "A sign has to be plain text.\n"
    }

    expect send("ann", "who").ends_with("at the fence  {longest}\n")
  })
}

test "a sign goes when its holder quits or drops, or the server restarts" {
  with_server(() => {
    join(["ann", "bo", "cy"])
    for name in ["ann", "bo"] { expect send(name, "sign hello") == sign_is_up }
    _ = send("ann", "quit")
    close("bo")
    expect rows_of(send("cy", "who")) == ["cy at the fence"]

    close("ann")
    join(["ann", "bo"])
    _ = send("cy", "sign hello")
    expect rows_of(send("cy", "who"))
      == ["ann at the fence", "bo at the fence", "cy at the fence hello"]

    send_sigterm()
    start([])
    close("cy")
    join(["cy"])
    expect rows_of(send("cy", "who")) == ["cy at the fence"]
  })
}

test "a rider who leaves is gone from who at once, however long their ride takes to save" {
  with_server(() => {
    join(["ann", "bo"])
    _ = ride("ann", "clover", "l") + send("ann", "sign hello") + send("bo", "watch clover")
    set_disk_fault(:slow(3s))
    match each("hang up", "quit", "x".repeat(1002)) {
      "hang up" => close("ann")
      line => _ = write_bytes("ann", "{line}\n", 0s)
    }

    expect rows_of(send("bo", "who")) == ["bo watching Clover"]
    expect send("bo", "ride clover") == "Someone is riding Clover already.\n"

    wait(10s)
    expect send("again", "ann").contains("Welcome, ann.")
    expect rows_of(send("bo", "who")) == ["ann at the fence", "bo watching Clover"]
  })
}

test "a rider can put up a sign and read the others, and the buck stays sealed" {
  with_server(() => {
    join(["ann", "bo"])
    _ = send("bo", "sign I can call")
    [seal] = seals_in(ride("ann", "clover", "")) else panic("one buck is sealed")
    expect send("ann", "sign thanks") == sign_is_up
    expect rows_of(send("ann", "who")) == ["ann riding Clover thanks", "bo at the fence I can call"]

    _ = send("ann", "l\noff")
    rows = rows_of(send("ann", "seals"))
    expect rows.size == 1 and rows[0].starts_with("1 {seal} ")
  })
}

test "a rider on trial sees no sign but their own until it's over, and others see them all" {
  with_server(() => {
    join(["ann", "bo", "cy"])
    qualify("ann")
    _ = send("cy", "sign before\nride nettle") + trial("ann", "clover", "l")
    _ = send("bo", "watch clover\nsign not left")
    expect send("ann", "sign hush") == sign_is_up
    expect send("ann", "who") == """
      Apprentice  Where            Sign
      ann         riding Clover    hush
      cy          riding Nettle
      bo          watching Clover

      """

    in_full: List<Text> = [
      "ann riding Clover hush",
      "cy riding Nettle before",
      "bo watching Clover not left",
    ]
    for name in ["bo", "cy"] { expect rows_of(send(name, "who")) == in_full }
    _ = send("ann", "off\nride clover")
    expect rows_of(send("ann", "who")) == in_full
  })
}
