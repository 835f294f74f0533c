// How well a client is taking what it's sent, and so whether it's sent its news.
import net
import ./player { Player }

// No lean is read while a write waits, so others mustn't be able to fill a rider's connection.
// Their news is held while this many bytes are undelivered.
const rider_backlog = 8 << 10

// Anyone else's news is held once they've taken nothing for `time_to_stall`, and they count as gone
// after `time_to_give_up`. The first has to be far shorter. A write that has to wait gets a minute
// of its own from the listener, so news that was sent late would put off giving up by that much.
const time_to_stall = 5s
const time_to_give_up = 1m

// Nothing wakes a connection when its client takes some bytes, so it has to look again.
pub table Uptake | gets_news: Bool | look_again_after: Duration {
  keeping_up     | true            | forever
  lagging        | true            | 200ms
  backed_up      | false           | 200ms
}

// `taken` is the bytes that the client's system had acknowledged at the latest check. If more were
// waiting, it has taken none since `waiting_since`.
pub type Delivery { socket: net.ConnId, taken: Int = 0, waiting_since: MonotonicTime? = none }

pub fn Delivery.new(socket: net.ConnId) -> Delivery { Delivery { socket } }

// Call this between writes, since one that has only begun counts as written.
pub fn Delivery.check(edit self, player: Player) {
  // A rider needn't read, since their time to lean ends the ride of one who has gone.
  if player.is_riding() { return }

  waiting = Net.unacked_bytes(@socket)
  taken = Net.bytes_written(@socket) - waiting
  if waiting == 0 {
    @waiting_since = none
  } else if taken != @taken or @waiting_since is none {
    @waiting_since = Clock.monotonic()
  }

  @taken = taken
}

pub fn Delivery.uptake(self, player: Player, now: MonotonicTime) -> Uptake {
  if player.is_riding() {
    return if Net.unacked_bytes(@socket) < rider_backlog { :keeping_up } else { :backed_up }
  }

  since = @waiting_since else return :keeping_up
  if now - since < time_to_stall { :lagging } else { :backed_up }
}

// TCP keepalive finds a lost network within 200 seconds, but only while nothing is waiting to be
// delivered, so this covers the rest of the time.
pub fn Delivery.has_failed(self) -> Bool {
  @waiting_since is some(since) and Clock.monotonic() - since >= time_to_give_up
}
