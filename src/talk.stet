// Handles one connection: it gives the player's commands to its session, and sends the session's
// messages as they come due.
import cores
import net
import tasks
import server/listener { Connection, EndReason }
import ./command { Command, max_line_size }
import ./layout
import ./planner
import ./session { Next, Order, Session }
import ./video { Video }
import ./wire { Answer, Refusal }

// How long a player may stay paused and silent. A club may talk over one frame for a good while.
const pause_timeout = 1h

// On a fast link, packets go out in batches rather than with a wakeup for each.
const min_wait = 1ms

// Sessions share nothing that changes, so only input or the clock ends a wait.
const never_woken = tasks.Notify.new()

pub const options: listener.Options = listener.Options {
  shutdown_timeout: 4s,
  limits: tasks.Limits { cpu: :per_slice(10s), memory: 4 << 20 },
  files_per_connection: 0,
  memory_per_connection: 512 << 10,
}

pub fn handle_connection(edit connection: Connection, video: Video) fails EndReason {
  // The player is sent all of its session's messages, and nothing else but a last refusal.
  claim never uses Session.next except [send_due]
  claim never uses Connection.send except [send_due, refuse]
  claim never uses Net.write except [Connection.send, Connection.flush]
  claim before send_due(_, _, _, _) { not refuse called }

  // A player is only turned away for a first line that doesn't parse, or for too little memory.
  claim before refuse(_, reason, limit) {
    if reason is :too_little_memory {
      limit == video.min_memory
        and any command.parse_open(_) returned some(stated) { stated.memory < limit }
    } else {
      reason is :bad_command and command.parse_open returned none
    }
  }

  // Once the video is open, no line turns the player away. Only the listener can refuse one, if
  // it's over 256 bytes.
  claim if Session.new called { refuse never called and fails }
  claim before Connection.read_line(_, max_bytes) { max_bytes == 256 }

  // There's one session, which keeps to the memory in the connection's first line, and to the
  // latest rate that it has obeyed.
  claim Session.new.calls.size <= 1 and command.parse_open.calls.size <= 1
  claim before command.parse_open(first) {
    Connection.read_line.calls.size == 1 and Connection.read_line returned first
  }

  claim before send_due(_, session, _, _) {
    any command.parse_open(first) returned some(stated) {
      command.states(first, stated.rate, stated.memory)
        and session.link.rate <= latest_rate(stated.rate)
        and session.memory.capacity <= stated.memory
    }
  }

  // Each later line is obeyed as it's worded, or refused if it's no command, once, before another
  // is read.
  claim before Session.obey(_, _, order, _) {
    last next_line returned some(said)
      and if order.command() is some(given) {
        command.spells(said, given)
      } else {
        not said.is_ascii() or every meant: Command { not command.spells(said, meant) }
      }
  }

  claim before Session.obey(_, _, _, _) { Session.obey.calls.size + 1 == lines_read() }
  claim before next_line(_, _) { Session.obey.calls.size == lines_read() }

  connection.mark_idle()
  line = connection.read_line(max_line_size)

  // A bad first line closes the connection, since the client may be speaking some other protocol.
  open = command.parse_open(line) else return refuse(edit connection, :bad_command)
  if open.memory < video.min_memory {
    return refuse(edit connection, :too_little_memory, video.min_memory)
  }

  var playback = Session(video, open.rate, open.memory)
  start = Clock.monotonic()
  loop {
    invariant playback.is_sound(video)
    invariant playback.link.rate <= latest_rate(open.rate)
    invariant playback.memory.capacity <= open.memory
    invariant Session.obey.calls.size == lines_read() and command.parse.calls.size == lines_read()

    wait = keep_up(edit connection, edit playback, video, start)
    if not playback.is_ready() {
      leave_input(
        edit connection,
        wait else panic("a session always works on its command"),
        never_woken,
        () => false,
      )
    } else if next_line(edit connection, wait) is some(next) {
      order = prepare(edit connection, edit playback, command.parse(next), video, start)
      playback.obey(video, order, Clock.monotonic() - start)
    }
  }
}

spec fn lines_read() -> Int { next_line.calls.count(call => call.result is some(some(_))) }

// The rate in the latest `rate` line that has been obeyed, or else `at_open`.
spec fn latest_rate(at_open: Int) -> Int {
  parsed = command.parse.calls
  obeyed = if parsed.size > Session.obey.calls.size { parsed[..parsed.size - 1] } else { parsed }
  obeyed.filter_map(call => rate_in(call.result)).last() else at_open
}

spec fn rate_in(parsed: Command??) -> Int? {
  if parsed is some(some(:rate(stated))) { Int(stated) } else { none }
}

// Planning is done on another thread, where it can't make other players' frames late.
fn prepare(
  edit connection: Connection,
  edit playback: Session,
  parsed: Command?,
  video: Video,
  start: MonotonicTime,
) -> Order fails EndReason {
  proved require playback.is_sound(video) and playback.is_ready()
  claim if succeeds {
    playback.is_sound(video) and playback.is_ready() and has_same_limits(playback, old playback)
  }

  claim if succeeds {
    result.command() == parsed and playback.can_obey(video, result)
  }

  claim if fails { parsed is some(:play(..) | :rate(_)) }

  // A play is planned for this player's own link and memory.
  claim before planner.plan(_, given, _, _, _) {
    given.link.rate == old playback.link.rate and given.memory == old playback.memory.capacity
  }

  // A slowed play's stride is chosen for the new rate, and this player's memory.
  claim before planner.propose(_, given, _, _, _) {
    parsed is some(:rate(stated))
      and given.link.rate == min(stated, 4_000_000)
      and given.memory == old playback.memory.capacity
  }

  var preparation = playback.prepare(video, parsed, Clock.monotonic() - start)
  loop {
    invariant playback.is_sound(video) and playback.is_ready()
    invariant has_same_limits(playback, old playback)
    invariant playback.is_preparing(video, parsed, preparation)

    match take preparation {
      :ready(order) => return order
      :needs_plan(request) => {
        plan = cores.compute(() => request.plan(video))
        return :play(plan else fail :draining)  // Only a shutdown cancels it.
      }
      :needs_search(stated, search) => {
        finding = compute_while_playing(
          edit connection,
          edit playback,
          video,
          start,
          () => search.run(video),
        )
        preparation = playback.resume_preparing(video, stated, finding, Clock.monotonic() - start)
      }
    }
  }
}

// Runs `work` on another thread, and until it's done, sends the session's messages as they come
// due.
fn compute_while_playing<R: Copy + Owned>(
  edit connection: Connection,
  edit playback: Session,
  video: Video,
  start: MonotonicTime,
  work: pure fn() -> R allowing tasks.Pauses,
) -> R fails EndReason {
  proved require playback.is_sound(video) and playback.is_ready()
  claim if succeeds {
    playback.is_sound(video) and playback.is_ready() and has_same_limits(playback, old playback)
  }

  done = tasks.Notify.new()
  (_, outcome) = done.watch(
    watch => tasks.all(
      () => keep_up_until(edit connection, edit playback, video, start, done, watch),
      () => {
        computed = cores.compute(work)
        done.wake_all()
        computed
      },
    )
  )

  outcome else fail :draining  // Only a shutdown cancels it.
}

fn keep_up_until(
  edit connection: Connection,
  edit playback: Session,
  video: Video,
  start: MonotonicTime,
  key: tasks.Notify,
  watch: tasks.Watch,
) fails EndReason {
  proved require playback.is_sound(video) and playback.is_ready()
  claim playback.is_sound(video) and playback.is_ready() and has_same_limits(playback, old playback)

  while not watch.was_woken() {
    invariant playback.is_sound(video) and playback.is_ready()
    invariant has_same_limits(playback, old playback)

    wait = keep_up(edit connection, edit playback, video, start)
    leave_input(edit connection, wait else forever, key, () => watch.was_woken())
  }
}

spec fn has_same_limits(playback: Session, before: Session) -> Bool {
  playback.link.rate == before.link.rate and playback.memory.capacity == before.memory.capacity
}

// Sends all that's due, and returns how long to wait for more, or none if that takes a command.
fn keep_up(
  edit connection: Connection,
  edit playback: Session,
  video: Video,
  start: MonotonicTime,
) -> Duration? fails EndReason {
  proved require playback.is_sound(video)
  claim playback.is_sound(video) and has_same_limits(playback, old playback)
  claim if old playback.is_ready() { playback.is_ready() }
  claim if succeeds and result is none { playback.is_ready() }

  wake_at = send_due(edit connection, edit playback, video, Clock.monotonic() - start)
  connection.mark_idle()  // A shutdown may come between any two packets.
  if listener.is_draining() { fail :draining }
  wake_at.map(time => max(start + time - Clock.monotonic(), min_wait))
}

// Returns when there will be more to send, or none if that takes another command.
fn send_due(
  edit connection: Connection,
  edit playback: Session,
  video: Video,
  now: Duration,
) -> Duration? fails EndReason {
  proved require playback.is_sound(video)
  claim playback.is_sound(video) and has_same_limits(playback, old playback)
  claim if old playback.is_ready() { playback.is_ready() }

  claim if succeeds and result is none { playback.is_ready() and playback.is_still() }

  // It sends the packets of just the messages that the session has counted as sent, in order.
  claim before Connection.send(_, bytes) {
    bytes == Session.next.calls.flat_map(call => packet_for(call.result))
  }

  claim Connection.send.calls.size <= 1
  claim before Session.next(_, _, _) { not Connection.send called }
  claim if succeeds { Connection.send returned _ }
  claim if succeeds {
    after Connection.send(_, _) returned _ { Connection.flush returned _ }
  }

  var packets = List<u8>(), next = playback.next(video, now)
  while next is :send(message) {
    invariant packets + packet_for(next)
      == Session.next.calls.flat_map(call => packet_for(call.result))
    invariant playback.is_sound(video) and has_same_limits(playback, old playback)
    invariant if old playback.is_ready() { playback.is_ready() }
    invariant if next is :idle { playback.is_ready() and playback.is_still() }
    invariant if next is :send(due) { layout.fields(due).fit() }

    packets.append(message.encode())
    next = playback.next(video, now)
  }

  connection.send(packets)
  connection.flush()
  if next is :wait_until(time) { time } else { none }
}

spec fn packet_for(next: Next?) -> List<u8> {
  if next is some(:send(message)) { layout.packet(message) } else { [] }
}

// Waits without reading any commands, so that those that follow a step or a `rate` keep their turn.
fn leave_input(
  edit connection: Connection,
  wait: Duration,
  key: tasks.Notify,
  is_over: concurrent nonblocking fn() -> Bool,
) fails EndReason {
  // A shutdown doesn't end this wait, so it's kept short.
  if connection.wait_for(key, min(wait, 250ms), is_over) is :peer_closed { fail :closed }
}

// Returns none if `wait` passes first, or if only part of a line has arrived.
fn next_line(edit connection: Connection, wait: Duration?) -> List<u8>? fails EndReason {
  claim Connection.read_line.calls.size <= 1
  claim if succeeds {
    if result is some(line) {
      Connection.read_line returned line
    } else {
      Connection.read_line never called
    }
  }

  event = connection.wait_for_more_input_or(never_woken, wait else pause_timeout, () => false)
  if event is :timed_out and wait is none { fail :idle }
  if event is not :input { return none }

  // With a line's end or too many bytes in the buffer, read_line answers at once.
  input = connection.buffered()
  if not input.has('\n') and input.size < max_line_size + 2 { return none }
  connection.read_line(max_line_size)
}

fn refuse(edit connection: Connection, reason: Refusal, limit: Int = 0) fails EndReason {
  proved require 0 <= limit < 1 << 32
  claim before Connection.send(_, bytes) {
    bytes == layout.packet(:answer(:refused(reason, limit)))
  }

  connection.send(Answer.refused(reason, limit).encode())
}

// The listener calls this whenever a connection ends, unless handle_connection returned normally.
pub fn send_goodbye(socket: net.Conn, reason: EndReason) {
  match reason {
    :full => _ = Net.write(socket, Answer.refused(:full, 0).encode())
    :too_long => _ = Net.write(socket, Answer.refused(:bad_command, 0).encode())
    :draining | :idle | :stopped(_) | :closed | :aborted => {}
  }
}
