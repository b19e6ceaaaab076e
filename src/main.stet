// rewind --listen HOST:PORT [--minutes N] [--seed N]
//
// Serves a made-up recording of a carrom match, forward or backward at any speed, to players on
// thin links.

import cli
import net
import tasks
import server/listener
import ./talk
import ./video { Minutes }

data Options is cli.Cli {
  listen: net.Address,     // where players connect
  minutes: Minutes = 180,  // the length of the match
  seed: Int = 1,           // which match to make up
}

// The exit code is 2 for a bad option, and 1 for any other failure.
fn main() {
  Options { listen: address, minutes, seed } = cli.read<Options>("rewind")
  recording = video.make_up(minutes, seed)
  has_listened = listener.serve(
    address.host,
    address.port,
    talk.options,
    port => Console.line("listening on {address.line_with_port(port)}"),
    connection => talk.handle_connection(edit connection, recording),
    talk.send_goodbye,
  )
  if not has_listened { tasks.quit(1) }
}
