// Handles one connection. Each has a session of its own, and they share nothing.
import net
import tasks
import server/listener
import ./command
import ./refusal { Refusal }
import ./reply
import ./session { Session }

const max_line_size = 16 << 10

pub const options: listener.Options = listener.Options {
  idle_timeout: 1h,  // A director may try a passage with the choir before the next line.
  read_timeout: 60s,
  shutdown_timeout: 4s,
  files_per_connection: 0,
  limits: tasks.Limits { cpu: :per_slice(10s), memory: 256 << 20 },
}

pub fn handle_connection(edit connection: listener.Connection) {
  connection.send(reply.greeting)
  var current = session.new()
  while not current.is_over() {
    connection.mark_idle()
    line = connection.read_line(max_line_size) catch :too_long {
      connection.skip_line()
      connection.send(reply.refused(:line_too_long))
      continue
    }

    if line.trim().is_empty() { continue }

    // A typing slip doesn't close the connection, since that would lose the piece. A client that's
    // speaking some other protocol can't reach anything but its own session.
    answer = respond(edit current, line) catch Refusal(refusal) { reply.refused(refusal) }
    connection.send(answer)
  }
}

fn respond(edit current: Session, line: [u8]) -> Text {
  request = command.parse(line)
  current = current.after(request)
  reply.accepted(request, current)
}

// The listener calls this whenever a connection ends, unless handle_connection returned normally.
pub fn send_goodbye(socket: net.Conn, reason: listener.EndReason) {
  match reason {
    :full => _ = Net.write(socket, "BYE the server is full\n")
    :draining => _ = Net.write(socket, "BYE the server is stopping\n")
    :idle => _ = Net.write(socket, "BYE you were silent for too long\n")
    :too_long | :stopped(_) | :closed | :aborted => {}
  }
}
