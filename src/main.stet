// harmony --listen HOST:PORT [--search-time 30s]
//
// Arranges a melody and its chords for a choir, in a dialogue that README.md describes.

import cli
import net
import tasks
import server/listener
import ./talk

data Options is cli.Cli {
  listen: net.Address,          // where directors connect
  search_time: Duration = 30s,  // the most processor time that one command may use
}

// The exit code is 2 for a bad option, and 1 for any other failure.
fn main() {
  Options { listen: address, search_time } = cli.read<Options>("harmony")
  has_listened = listener.serve(
    address.host,
    address.port,
    talk.options,
    port => Console.line("listening on {address.line_with_port(port)}"),
    connection => talk.handle_connection(edit connection, search_time),
    talk.send_goodbye,
  )
  if not has_listened { tasks.quit(1) }
}
