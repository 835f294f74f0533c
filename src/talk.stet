// Handles one connection: it reads each line, parses it, and sends the reply.
import net
import server/listener
import ./boards
import ./command
import ./state { database }

const max_line_size = 400

pub const options: listener.Options = listener.Options {
  files_per_connection: 0,
  shutdown_timeout: 4s,
}

pub fn handle_connection(edit connection: listener.Connection) {
  loop {
    connection.mark_idle()
    line = connection.read_line(max_line_size).utf8_lossy()
    wish = command.parse(line) catch unclear {
      connection.send("{unclear.hint}\n")
      continue
    }

    match wish {
      :brooms => connection.send("{boards.brooms(database.state())}\n")
      :help => connection.send("{command.help}\n")
      :quit => return connection.send("Mind the gate on your way out.\n")
    }
  }
}

pub fn send_goodbye(socket: net.Conn, reason: listener.EndReason) {
  match reason {
    :full => _ = Net.write(socket, "The paddock is full. Try again soon.\n")
    :draining => _ = Net.write(socket, "The paddock is closing. The brooms will remember you.\n")
    :idle => _ = Net.write(socket, "You've been quiet for a while, so the gate swings shut.\n")
    :too_long => _ = Net.write(socket, "That line is too long.\n")
    :stopped(_) | :closed | :aborted => {}
  }
}
