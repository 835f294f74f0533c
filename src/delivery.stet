// Whether a client is taking what it's sent. TCP keepalive finds a lost network within 200 seconds,
// but only while nothing is waiting to be delivered, so this covers the rest of the time.
import net

// The listener gives a write that has to wait a minute of its own. So news stops long before a
// client is given up on, or the two minutes could run one after the other.
const time_to_stall = 5s
const time_to_give_up = 1m

// `taken` is the bytes that the client's system had acknowledged at the latest check. If more were
// waiting, it has taken none since `waiting_since`.
pub type Delivery { taken: Int = 0, waiting_since: MonotonicTime? = none }

pub fn Delivery.new() -> Delivery { Delivery {} }

// Call this between writes, since one that has only begun counts as written.
pub fn Delivery.check(edit self, socket: net.ConnId) {
  waiting = Net.unacked_bytes(socket)
  taken = Net.bytes_written(socket) - waiting
  if waiting == 0 {
    @waiting_since = none
  } else if taken != @taken or not @is_waiting() {
    @waiting_since = Clock.monotonic()
  }

  @taken = taken
}

pub fn Delivery.is_waiting(self) -> Bool { @waiting_since is not none }

pub fn Delivery.is_stalled(self) -> Bool { @has_waited(time_to_stall) }

pub fn Delivery.has_failed(self) -> Bool { @has_waited(time_to_give_up) }

fn Delivery.has_waited(self, time: Duration) -> Bool {
  @waiting_since is some(since) and Clock.monotonic() - since >= time
}
