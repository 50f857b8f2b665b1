// Handles one connection. Each has a session of its own, and they share nothing.
import cores
import net
import tasks
import server/listener
import ./command { Command }
import ./edits
import ./refusal { Refusal }
import ./reply
import ./rules
import ./session { Session }

const max_line_size = 16 << 10
const search_memory = 256 << 20

// A director may stop at any point to try a passage with the choir, and hanging up loses the piece.
const max_pause = 1h

pub const options: listener.Options = listener.Options {
  idle_timeout: max_pause,
  read_timeout: max_pause,
  write_timeout: max_pause,
  shutdown_timeout: 4s,
  files_per_connection: 0,
  memory_per_connection: 2 << 20,  // the longest piece, in two keys, with every note pinned
  limits: tasks.Limits { cpu: :per_slice(10s), memory: 2 * search_memory },
}

pub fn handle_connection(edit connection: listener.Connection, search_time: Duration) {
  connection.send(reply.greeting)
  var current = session.new()
  while not current.is_over() {
    connection.mark_idle()
    line = next_line(edit connection) else {
      connection.send(reply.refused(:line_too_long))
      continue
    }

    if line.trim().is_empty() { continue }

    connection.flush()  // Earlier replies shouldn't wait for this line's search.

    // A typing slip doesn't close the connection, since that would lose the piece. A client that's
    // speaking some other protocol can't reach anything but its own session.
    answer = respond(edit current, line, search_time) catch Refusal(refusal) {
      reply.refused(refusal)
    }

    connection.send(answer)
  }
}

// A line ends at a newline, or where the director closes their sending side. One that's too long is
// skipped, and gives none.
fn next_line(edit connection: listener.Connection) -> List<u8>? {
  connection.read_line(max_line_size) catch reason {
    match reason {
      :closed => last_line(edit connection)
      :too_long => {
        skip_line(edit connection)
        none
      }
      else => fail reason
    }
  }
}

// Fails with :closed if nothing follows the last newline, or if the listener has shut out a
// browser.
fn last_line(edit connection: listener.Connection) -> List<u8>? {
  rest = connection.read_some(max_line_size + "\r\n".size)
  line = rest.strip_suffix("\r") else rest
  if line.size > max_line_size { none } else { line }
}

// The listener's own skip_line resets the connection if it meets a close, which loses the replies.
fn skip_line(edit connection: listener.Connection) {
  loop {
    if connection.buffered().find('\n') is some(end) { return connection.skip(end + 1) }
    connection.skip(connection.buffered_size())
    connection.fill_buffer() catch :closed { return }
  }
}

// Any command may start a search, and a wide enough choir has more voicings than could ever be
// tried. So the work is done on another thread, within limits, and is kept only if it finishes.
fn respond(edit current: Session, line: [u8], search_time: Duration) -> Text {
  // However a line comes to be refused, even by a limit or a bug, it changes nothing.
  claim if fails { identical(current, old current) }

  request = command.parse(line)
  limits = tasks.Limits { cpu: :total(search_time), memory: search_memory }
  outcome = tasks.isolated(
    limits,
    () => cores.compute(() => carry_out(current, request)),
  ) catch tasks.StopReport(report) {
    fail refusal_for(report)
  }

  (next, answer) = outcome else fail Refusal.busy
  current = next
  answer
}

fn carry_out(current: Session, request: Command) -> (Session, Text) {
  // No command lifts a rule without saying so.
  claim if succeeds and current.in_force() is some(before) and result.0.in_force() is some(now) {
    (if edits.lifts_a_parallel(before, now) { result.1.contains("  Now allowed: parallel ") })
      and (if edits.lifts_a_leap(before, now) { result.1.contains("  Now allowed: any leap in ") })
  }

  // A meter never goes through a chord's voicings, so there can't be too many for it.
  claim if request is :change(:meter(_)) { rules.voicings never called }

  next = current.after(request)
  answer = reply.accepted(request, current, next)
  (next, answer)
}

fn refusal_for(report: tasks.StopReport) -> Refusal {
  match report.reason {
    :memory if report.out_of_shared_memory => :busy
    :cpu | :memory => :too_many_choices
    :canceled | :shutdown => :busy
    :panic => :server_bug
  }
}

// The listener calls this whenever a connection ends, unless handle_connection returned normally.
pub fn send_goodbye(socket: net.Conn, reason: listener.EndReason) {
  match reason {
    :full => _ = Net.write(socket, "BYE the server is full\n")
    :draining => _ = Net.write(socket, "BYE the server is stopping\n")
    :idle => _ = Net.write(socket, "BYE you were silent for too long\n")
    :too_long | :stopped(_) | :closed | :aborted => {}
  }
}
