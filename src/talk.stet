// Handles one connection.
import net
import tasks
import server/listener
import ./command { max_line_size }
import ./link
import ./session
import ./video { Video }
import ./wire { Answer, Refusal }

pub const options: listener.Options = listener.Options {
  shutdown_timeout: 4s,
  limits: tasks.Limits { cpu: :per_slice(10s), memory: 4 << 20 },
  files_per_connection: 0,
}

pub fn handle_connection(edit connection: listener.Connection, video: Video) {
  connection.mark_idle()
  line = connection.read_line(max_line_size)

  // A bad line closes the connection, since the client may be speaking some other protocol.
  open = command.parse_open(line) else return connection.send(refusal(:bad_command))
  if open.memory < video.min_memory {
    return connection.send(refusal(:too_little_memory, video.min_memory))
  }

  connection.send(
    Answer.opened(
      video.frame_count(),
      min(open.rate, link.max_rate),
      min(open.memory, session.max_memory),
    ).encode()
  )
}

fn refusal(reason: Refusal, limit: Int = 0) -> List<u8> { Answer.refused(reason, limit).encode() }

// The listener calls this whenever a connection ends, unless handle_connection returned normally.
pub fn send_goodbye(socket: net.Conn, reason: listener.EndReason) {
  match reason {
    :full => _ = Net.write(socket, refusal(:full))
    :too_long => _ = Net.write(socket, refusal(:bad_command))
    :draining | :idle | :stopped(_) | :closed | :aborted => {}
  }
}
