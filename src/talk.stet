// Handles one connection: it reads each line, parses it, and sends the reply.
import net
import shared_state
import tasks
import server/listener
import ./admission
import ./budget
import ./command
import ./delivery { Delivery, Uptake }
import ./news
import ./paddock { Paddock, Present }
import ./player { Player }
import ./turnstile

const max_line_size = 1_000
const min_time_to_send = 1s  // So that a reply just before a rider's time is up can still go out.

// News is sent this much at a time, which is more than the longest call. So a connection that has
// to wait for its client holds little memory.
const news_batch_size = 8 << 10

// A helping is the news that's sent between two of a player's lines. It's enough for all that a
// place keeps, even if each batch is half empty.
const batches_per_helping = 2 * news.max_backlog / news_batch_size

pub const options: listener.Options = listener.Options {
  files_per_connection: 0,
  memory_per_connection: budget.memory_per_connection,
  idle_timeout: 5m,
  shutdown_timeout: 4s,
}

const banner = """
  ~~~ THE UNBROKEN BROOMS ~~~
  Six wild brooms drift about the paddock. They have never forgotten a rider.
  """

// However the connection ends, even in a panic, its Pass is dropped, and that frees the name and
// the broom.
unique type Pass { name: Text } cleanup leave(name)

fn leave(name: Str) { shared_state.change(Present, (here, _) => here.leave(name)) }

// Asks for a name until it gets one that's free. Returns none if the player quits or is turned
// away.
fn ask_name(edit connection: listener.Connection) -> Pass? {
  claim if succeeds and result is some(pass) {
    last admission.admit(name, _, _) returned :welcome and name == pass.name
  }

  address = connection.address() else fail listener.EndReason.closed
  var remark: Text = banner
  loop {
    connection.send("{remark}\nWhat's your name, apprentice?\n")
    connection.mark_idle()
    line = connection.read_line(max_line_size).utf8_lossy()
    turnstile.wait()
    if line.trim().equals_no_case_ascii("quit") { return none }
    name = command.parse_name(line) catch unclear {
      remark = unclear.hint
      continue
    }

    match admission.admit(name, address, Clock.monotonic()) {
      :welcome => return Pass { name }
      :name_in_use => remark = "Someone called {name} is here already."
      :turned_away(:full) => fail listener.EndReason.full
      :turned_away(:too_many_arrivals) => {
        connection.send("Too many arrivals from your address. Try again in a minute.\n")
        return none
      }
    }
  }
}

pub fn handle_connection(edit connection: listener.Connection) {
  pass = ask_name(edit connection) else return
  connection.send("Welcome, {pass.name}.\n{command.help}\n")
  var player = Player(pass.name)
  converse(edit connection, edit player) catch reason {
    player.see_off()
    _ = player.dismount()
    fail reason
  }

  _ = player.dismount()
}

// Returns when the player quits.
fn converse(edit connection: listener.Connection, edit player: Player) {
  claim never uses listener.Connection.send except [say]

  var delivery = Delivery(connection.socket)
  loop {
    time_left = player.time_left()
    if time_left <= 0s {
      ending = player.dismount()
      say(edit connection, player, "You've sat still for too long.\n{ending}\n")
      continue
    }

    delivery.check(player)
    if delivery.has_failed() { fail listener.EndReason.aborted }
    uptake = delivery.uptake(player, Clock.monotonic())
    typed = next_line(edit connection, player.name, time_left, uptake)

    // Someone who types is still there. A ride begins with a line, and no wait is counted during
    // it, so this also gives a rider the whole time to read once their ride is over.
    if typed is not none { delivery = Delivery(connection.socket) }

    // Each line and each helping of news lets others go first. Only a rider skips the crowd.
    if player.is_riding() { turnstile.give_way() } else { turnstile.wait() }
    send_news(edit connection, player, delivery)
    if typed is some(line) and answer(edit connection, edit player, line) is :quits { return }
  }
}

type Outcome = stays | quits

fn answer(edit connection: listener.Connection, edit player: Player, line: [u8]) -> Outcome {
  if line.trim().is_empty() { return :stays }
  wish = command.parse(line.utf8_lossy()) catch unclear {
    say(edit connection, player, "{unclear.hint}\n")
    return :stays
  }

  reply = player.run(wish)
  say(edit connection, player, "{reply}\n")
  if wish is :quit { :quits } else { :stays }
}

// Sends one helping of news at most, and none to a client that's backed up.
fn send_news(edit connection: listener.Connection, player: Player, delivery: Delivery) {
  // Time spent in these writes isn't a stall, since one that waits ends when the client reads.
  began = Clock.monotonic()
  for _ in 0..batches_per_helping {
    if not has_news(player.name) or not delivery.uptake(player, began).gets_news { return }
    batch = shared_state.change(Present, (here, _) => here.take_news(player.name, news_batch_size))
    say(edit connection, player, batch)
  }
}

fn has_news(name: Str) -> Bool { shared_state.read(Present, here => here.has_news(name)) }

// Sends text at once. Fails if a rider's time to lean runs out first, since a client that reads
// slowly could otherwise keep its broom for as long as it liked.
fn say(edit connection: listener.Connection, player: Player, text: Str) {
  tasks.limit_waits(max(player.time_left(), min_time_to_send), () => {
    connection.send(text)
    connection.flush()
  })
}

// Waits for a line. Returns none if only part of one has come, there's news to send, the player's
// time is up, or their uptake is due another look.
fn next_line(
  edit connection: listener.Connection,
  name: Str,
  time_left: Duration,
  uptake: Uptake,
) -> List<u8>? {
  connection.mark_idle()
  woken_by = connection.wait_for_more_input_or(
    paddock.news_at(shared_state.read(Present, here => here.place_of(name))),
    min(time_left, uptake.look_again_after),
    () => uptake.gets_news and has_news(name),
  )
  if woken_by is not :input { return none }
  if connection.buffered().has('\n') { return connection.read_line(max_line_size) }
  if connection.buffered_size() > max_line_size + "\r".size { fail listener.EndReason.too_long }
  none
}

pub fn send_goodbye(socket: net.Conn, reason: listener.EndReason) {
  match reason {
    :full => _ = Net.write(socket, "The paddock is full. Try again soon.\n")
    :draining => _ = Net.write(socket, "The paddock is closing. The brooms will remember you.\n")
    :idle => _ = Net.write(socket, "You've been quiet for a while, so the gate swings shut.\n")
    :too_long => _ = Net.write(socket, "That line is too long.\n")
    :stopped(_) | :closed | :aborted => {}
  }
}
