// Telling a player whose network is lost from one who is only silent.
import net
import server/scenarios { close, host, partition, wait }
import ./players {
  join, keep_heckling, long_call, qualify, read_for, read_to_end, send, visit_from, with_server,
}
import ./replies { rows_of }

with scenarios

// A scene only counts bytes as undelivered once its client has 32 KB unread, and it has no
// keepalive. slow/lost_networks.py has players who are sent a line, or nothing at all.
const fill_buffer: Text = "\nhelp".repeat(28)

const clover_and_fence: [Str; 2] = ["watch clover", "unwatch"]

// Connects from a machine of the player's own, sends their name and these lines, and reads nothing.
fn join_from_afar(name: Str, lines: Str) -> net.Conn {
  connection = host(name).run_function(() => {
    opened = net.connect("server", 8090)
    opened.add("{name}\n{lines}\n")
    opened
  })

  wait(1s)
  connection
}

test "a spectator may stay silent for a long time" {
  with_server(() => {
    join(["bo"])
    wait(20m)
    expect send("bo", "ranks") == "Nobody has ridden yet.\n"
  })
}

test "five minutes after players lose their networks, they're gone and their names are free" {
  with_server(() => {
    afar = [
      join_from_afar("ann", "sign hello\nride clover\nl{fill_buffer}"),
      join_from_afar("bo", "watch nettle{fill_buffer}"),
    ]
    join(["cy", "di"])
    _ = send("cy", "watch nettle") + send("di", "watch sorrel")
    expect rows_of(send("cy", "who")).size == 4
    partition([host("ann"), host("bo")])
    for _ in 0..10 {
      _ = send("cy", "call anyone there?")
      wait(29s)
    }

    expect rows_of(send("cy", "who")) == ["cy watching Nettle", "di watching Sorrel"]
    join(["ann"])
    expect rows_of(send("ann", "who"))[0] == "ann at the fence"
    expect rows_of(send("ann", "replay ann"))[1..] == ["1 left -"]
    _ = afar
  })
}

test "whatever a player was doing, and whatever news follows, a lost network frees their name" {
  with_server(() => {
    join(["ann"])
    qualify("ann")
    close("ann")
    wait(1s)
    ann = join_from_afar("ann", each("", "watch clover", "ride clover\nl", "trial clover\nl"))
    partition([host("ann")])

    // The first news may come as late as keepalive would have noticed, and a flood may follow it.
    (first_news, flood) = (each(25, 90, 200), each(none, some(0), some(55)))
    for second in 0..295 by 5 {
      if second == first_news { keep_heckling(4, clover_and_fence, long_call) }
      if flood is some(later) and second == first_news + later {
        keep_heckling(12, clover_and_fence, long_call)
      }

      wait(5s)
    }

    expect visit_from("home", "ann\nquit").contains("Welcome, ann.")
    _ = ann
  })
}

test "a player who is silent but reads may stay, however seldom or much they're sent" {
  with_server(() => {
    join(["bo"])
    (pause, visits) = (each(1s, 50s), each(1, 8))
    for _ in 0..3 {
      keep_heckling(visits, clover_and_fence, long_call)
      wait(pause)
      expect read_for(5s, "bo").contains("heckler calls: ")
      wait(each(0s, 10m))
    }

    expect rows_of(send("bo", "who")) == ["bo at the fence"]
  })
}

test "a rider who reads nothing stays on, and has a minute afterward to see their fall" {
  with_server(() => {
    join(["bo"])
    _ = send("bo", "watch sorrel")
    ann = join_from_afar("ann", "ride clover")
    for _ in 0..4 {
      keep_heckling(8, clover_and_fence, long_call)
      wait(100s)
      expect rows_of(send("bo", "who"))[0] == "ann riding Clover"
      host("ann").run_function(() => ann.add("l\n"))
    }

    wait(55s)
    told = host("ann").run_function(() => {
      ann.add("quit\n")
      read_to_end(ann)
    })

    expect told.contains("What gave ann away") and told.ends_with("on your way out.\n")
  })
}
