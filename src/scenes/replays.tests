// What a replay shows, and that a ride leaves one however it ends.
import server/scenarios { close, send_sigterm, set_disk_fault, start, wait, write_bytes }
import ./players { heard, join, ride, send, stop_reading, with_server }

with scenarios

test "a fall ends with a replay that shows the habit and its counts" {
  with_server(() => {
    join(["ann", "bo"])
    replay = """
      --- Replay: ann on Thistle ---
      tick  lean     expected       L    R    F  counted for
         1  left     -
         2  right    left           1    0    0  ann at any time
         3  left     -
         4  right    left           2    1    0  ann at any time
         5  left     left !!        1    0    0  ann after R
         6  right    right !!       0    2    0  ann after L
         7  left     left !!        2    0    0  ann after R
      What gave ann away: leaning left after R, caught on ticks 5, 7.
      By then Thistle knew that ann had done so 2 of 2 times.
      """
    expect ride("ann", "thistle", "lrlrlrl").contains("on tick 7!\n{replay}\n")
    expect send("bo", "replay ann") == "{replay}\n"
    expect send("bo", "replay") == "bo hasn't finished a ride yet.\n"
  })
}

test "a verdict tells a player named riders from riders in general" {
  with_server(() => {
    join(["riders", "bo"])
    expect ride("riders", "clover", "llll")
      .contains("\nBy then Clover knew that riders had done so 3 of 3 times.\n")
    expect ride("bo", "clover", "lll")
      .contains("\nBy then Clover knew that riders in general had done so 6 of 6 times.\n")
  })
}

test "a ride that ends with a dropped connection can be replayed" {
  with_server(() => {
    join(["ann", "bo"])
    _ = ride("ann", "clover", "lr")
    close("ann")
    _ = heard("bo")
    expect send("bo", "replay ann")
      .ends_with("2  right    left           1    0    0  ann at any time\n")
  })
}

test "every ride that a shutdown ends can be replayed, and its tricks are shared" {
  with_server(() => {
    join(["ann", "bo"])
    _ = ride("ann", "clover", "llr")
    _ = ride("bo", "nettle", "f")
    set_disk_fault(each(:ok, :slow(500ms)))
    send_sigterm()
    expect heard("ann").ends_with("The paddock is closing. The brooms will remember you.\n")

    set_disk_fault(:ok)
    start([])
    join(["cy"])
    expect send("cy", "replay ann") == """
      --- Replay: ann on Clover ---
      tick  lean     expected       L    R    F  counted for
         1  left     -
         2  left     left !!        1    0    0  ann at any time
         3  right    left           2    0    0  ann at any time

      """
    expect send("cy", "seals ann").count("\"") == 2 * 3
    expect send("cy", "replay bo").ends_with("1  forward  -\n")
    expect send("cy", "study bramble ann").contains("Clover")
  })
}

test "a lean that is being saved as a shutdown begins is in the replay" {
  with_server(() => {
    join(["ann"])
    _ = ride("ann", "clover", "ll")
    set_disk_fault(:slow(each(500ms, 2s, 4s)))
    expect write_bytes("ann", "r\n", 100ms).bytes().is_empty()
    send_sigterm()

    set_disk_fault(:ok)
    start([])
    join(["bo"])
    expect send("bo", "replay ann").lines().last()?.starts_with("   3  right") == true
  })
}

test "a rider who has stopped reading still has a replay after a shutdown" {
  with_server(() => {
    join(["ann"])
    _ = ride("ann", "clover", "llr")
    stop_reading("ann")
    wait(1s)
    send_sigterm()

    start([])
    join(["bo"])
    expect send("bo", "replay ann").contains("   3  right")
  })
}
