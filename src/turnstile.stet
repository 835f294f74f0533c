// Where a crowd's connections wait to be served. A task that's ready to run may have to wait for
// all the others that are, and for those that they wake. So only a few of the crowd are ready at a
// time, and a rider, who goes around the turnstile, is never far from the front.
import semaphore { Semaphore }
import tasks

// How many pass together. With more a lean waits longer, and with fewer a rider who sends a flood
// of lines takes more of the crowd's time.
const width = 16

pub shared port Turnstile = Semaphore

pub fn new() -> Semaphore { Semaphore.new(width) }

// Waits behind those who came first. Nothing is held afterward, so a slow client keeps nobody back.
// A cancel only ends the wait, since the connection's next read or write reports it.
pub fn wait() {
  semaphore.with_permit(Turnstile, give_way) catch _ {}
}

// Lets the tasks that are ready go first.
pub fn give_way() { _ = tasks.sleep(0s) }
