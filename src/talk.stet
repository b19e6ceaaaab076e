// Handles one connection: it opens the video, and then reads the player's lines whenever its
// playback is ready for one.
import net
import tasks
import server/listener { Connection, EndReason }
import ./command { Command, max_line_size }
import ./layout
import ./playback { Playback, wait_without_reading }
import ./session { Session }
import ./video { Video }
import ./wire { Answer, Refusal }

// How long a player may stay paused and silent. A club may talk over one frame for a good while.
const pause_timeout = 1h

// Sessions share nothing that changes, so only input or the clock ends a wait.
const never_woken = tasks.Notify.new()

pub const options: listener.Options = listener.Options {
  shutdown_timeout: 4s,
  limits: tasks.Limits { cpu: :per_slice(10s), memory: 4 << 20 },
  files_per_connection: 0,
  memory_per_connection: 512 << 10,
}

pub fn handle_connection(edit connection: Connection, video: Video) fails EndReason {
  // The player is sent all of its session's messages, and nothing else but a last refusal.
  claim never uses Session.next except [Playback.send_batch]
  claim never uses Connection.send except [Playback.send_batch, refuse]
  claim never uses Net.write except [Connection.send, Connection.flush]
  claim before Playback.send_batch(_, _, _) { not refuse called }

  // A player is only turned away for a first line that doesn't parse, or for too little memory.
  claim before refuse(_, reason, limit) {
    if reason is :too_little_memory {
      limit == video.min_memory
        and any command.parse_open(_) returned some(stated) { stated.memory < limit }
    } else {
      reason is :bad_open_or_overlong and command.parse_open returned none
    }
  }

  // Once the video is open, no line turns the player away. Only the listener can refuse one, if
  // it's over 256 bytes.
  claim if Session.new called { refuse never called and fails }
  claim before Connection.read_line(_, max_bytes) { max_bytes == 256 }

  // There's one session, which keeps to the memory in the connection's first line, and to the
  // latest rate that it has obeyed.
  claim Session.new.calls.size <= 1 and command.parse_open.calls.size <= 1
  claim before command.parse_open(first) {
    Connection.read_line.calls.size == 1 and Connection.read_line returned first
  }

  claim before Playback.send_batch(sender, _, _) {
    any command.parse_open(first) returned some(stated) {
      command.states(first, stated.rate, stated.memory)
        and sender.session.link.rate <= latest_rate(stated.rate)
        and sender.session.memory.capacity <= stated.memory
    }
  }

  // Each later line is obeyed as it's worded, or refused if it's no command, once, before another
  // is read.
  claim before Session.obey(_, _, order, _) {
    last next_line returned some(said)
      and if order.command() is some(given) {
        command.spells(said, given)
      } else {
        not said.is_ascii() or every meant: Command { not command.spells(said, meant) }
      }
  }

  claim before Session.obey(_, _, _, _) { Session.obey.calls.size + 1 == lines_read() }
  claim before next_line(_, _) { Session.obey.calls.size == lines_read() }

  connection.mark_idle()
  line = connection.read_line(max_line_size)

  // A bad first line closes the connection, since the client may be speaking some other protocol.
  open = command.parse_open(line) else return refuse(edit connection, :bad_open_or_overlong)
  if open.memory < video.min_memory {
    return refuse(edit connection, :too_little_memory, video.min_memory)
  }

  var playback = Playback(video, open)
  loop {
    invariant playback.session.link.rate <= latest_rate(open.rate)
    invariant playback.session.memory.capacity <= open.memory
    invariant Session.obey.calls.size == lines_read() and command.parse.calls.size == lines_read()

    wait = playback.send_due(edit connection)
    if not playback.session.is_ready() {
      time = wait else panic("a session always works on its command")
      wait_without_reading(edit connection, time, never_woken, () => false)
    } else if next_line(edit connection, wait) is some(next) {
      playback.obey(edit connection, command.parse(next))
    }
  }
}

spec fn lines_read() -> Int { next_line.calls.count(call => call.result is some(some(_))) }

// The rate in the latest `rate` line that has been obeyed, or else `at_open`.
spec fn latest_rate(at_open: Int) -> Int {
  parsed = command.parse.calls
  obeyed = if parsed.size > Session.obey.calls.size { parsed[..parsed.size - 1] } else { parsed }
  obeyed.filter_map(call => rate_in(call.result)).last() else at_open
}

spec fn rate_in(parsed: Command??) -> Int? {
  if parsed is some(some(:rate(stated))) { Int(stated) } else { none }
}

// Returns none if `wait` passes first, or if only part of a line has arrived.
fn next_line(edit connection: Connection, wait: Duration?) -> List<u8>? fails EndReason {
  claim Connection.read_line.calls.size <= 1
  claim if succeeds {
    if result is some(line) {
      Connection.read_line returned line
    } else {
      Connection.read_line never called
    }
  }

  event = connection.wait_for_more_input_or(never_woken, wait else pause_timeout, () => false)
  if event is :timed_out and wait is none { fail :idle }
  if event is not :input { return none }

  // With a line's end or too many bytes in the buffer, read_line answers at once.
  input = connection.buffered()
  if not input.has('\n') and input.size < max_line_size + 2 { return none }
  connection.read_line(max_line_size)
}

fn refuse(edit connection: Connection, reason: Refusal, limit: Int = 0) fails EndReason {
  proved require 0 <= limit < 1 << 32
  claim before Connection.send(_, bytes) {
    bytes == layout.packet(:answer(:refused(reason, limit)))
  }

  connection.send(Answer.refused(reason, limit).encode())
}

// The listener calls this whenever a connection ends, unless handle_connection returned normally.
pub fn send_goodbye(socket: net.Conn, reason: EndReason) {
  match reason {
    :full => _ = Net.write(socket, Answer.refused(:full, 0).encode())
    :too_long => _ = Net.write(socket, Answer.refused(:bad_open_or_overlong, 0).encode())
    :draining | :idle | :stopped(_) | :closed | :aborted => {}
  }
}
