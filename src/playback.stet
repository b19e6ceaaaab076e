// Runs a session on its connection's clock: it sends the messages as they come due, and has other
// threads do the planning, where it can't make any player's frames late.
import cores
import tasks
import server/listener { Connection, EndReason }
import ./command { Command, Open }
import ./layout
import ./planner { Plan }
import ./session { Finding, Next, Order, PlayRequest, Search, Session }
import ./video { Video }

// On a fast link, packets go out in batches rather than with a wakeup for each.
const min_wait = 1ms

pub type Playback { pub readonly session: Session, video: read Video, start: MonotonicTime }
  claim @session.is_sound(@video)

  // Only obeying a line changes the rate, or gives the session something to owe.
  claim every method except [obey] {
    @session.link.rate == old @session.link.rate
      and @session.memory.capacity == old @session.memory.capacity
      and if old @session.is_ready() { @session.is_ready() }
  }

pub fn Playback.new(video: Video, open: Open) -> Playback {
  proved require open.memory >= video.min_memory

  Playback { session: Session(video, open.rate, open.memory), video, start: Clock.monotonic() }
}

fn Playback.now(self) -> Duration { Clock.monotonic() - @start }

// Obeys a line, once any planning for it is done. It's none if it wasn't a command.
pub fn Playback.obey(edit self, edit connection: Connection, line: Command?) fails EndReason {
  proved require @session.is_ready()

  order = @prepare(edit connection, line)
  @session.obey(@video, order, @now())
}

// Does the waiting for `Session.prepare`, until that has an order for the line.
fn Playback.prepare(edit self, edit connection: Connection, line: Command?) -> Order
    fails EndReason {
  proved require @session.is_ready()
  claim if succeeds {
    result.command() == line and @session.can_obey(@video, result)
  }

  claim if fails { line is some(:play(..) | :rate(_)) }

  // A play is planned for this player's own link and memory.
  claim before planner.plan(_, given, _, _, _) {
    given.link.rate == old @session.link.rate and given.memory == old @session.memory.capacity
  }

  // A slowed play's stride is chosen for the new rate, and this player's memory.
  claim before planner.choose_slowed_stride(_, given, _, _, _) {
    line is some(:rate(stated))
      and given.link.rate == min(stated, 4_000_000)
      and given.memory == old @session.memory.capacity
  }

  var preparation = @session.prepare(@video, line, @now())
  loop {
    invariant @session.is_preparing(@video, line, preparation)

    match take preparation {
      :ready(order) => return order
      :needs_plan(request) => return :play(plan_elsewhere(request, @video))
      :needs_search(stated, search) => {
        finding = @search_while_playing(edit connection, search)
        preparation = @session.resume_preparing(@video, stated, finding, @now())
      }
    }
  }
}

// Nothing is sent meanwhile, so the picture stays at the frame that the plan starts from.
fn plan_elsewhere(request: PlayRequest, video: Video) -> Plan fails EndReason {
  claim if succeeds { request.is_met_by(result) }

  cores.compute(() => request.plan(video)) else fail :draining  // Only a shutdown cancels it.
}

// Runs the search on another thread, and until it's done, sends the messages as they come due.
fn Playback.search_while_playing(edit self, edit connection: Connection, search: Search) -> Finding
    fails EndReason {
  video = @video  // The search can't reach it through self, which the other task edits.
  done = tasks.Notify.new()
  (_, finding) = done.watch(
    watch => tasks.all(
      () => @play_until_woken(edit connection, done, watch),
      () => {
        found = cores.compute(() => search.run(video))
        done.wake_all()
        found
      },
    )
  )

  finding else fail :draining  // Only a shutdown cancels it.
}

fn Playback.play_until_woken(
  edit self,
  edit connection: Connection,
  key: tasks.Notify,
  watch: tasks.Watch,
) fails EndReason {
  while not watch.was_woken() {
    wait = @send_due(edit connection)
    wait_without_reading(edit connection, wait else forever, key, () => watch.was_woken())
  }
}

// Sends all that's due, and returns how long to wait for more, or none if that takes a command.
pub fn Playback.send_due(edit self, edit connection: Connection) -> Duration? fails EndReason {
  claim if succeeds and result is none { @session.is_ready() and @session.is_still() }

  wake_at = @send_batch(edit connection, @now())
  connection.mark_idle()  // A shutdown may come between any two packets.
  if listener.is_draining() { fail :draining }
  wake_at.map(time => max(time - @now(), min_wait))
}

// Sends the messages that are due at `now` in one write. Returns when there will be more, or none
// if that takes a command.
fn Playback.send_batch(edit self, edit connection: Connection, now: Duration) -> Duration?
    fails EndReason {
  claim if succeeds and result is none { @session.is_ready() and @session.is_still() }

  // It sends the packets of just the messages that the session has counted as sent, in order.
  claim before Connection.send(_, bytes) {
    bytes == Session.next.calls.flat_map(call => packet_for(call.result))
  }

  claim Connection.send.calls.size <= 1
  claim before Session.next(_, _, _) { not Connection.send called }
  claim if succeeds { Connection.send returned _ }
  claim if succeeds {
    after Connection.send(_, _) returned _ { Connection.flush returned _ }
  }

  var packets = List<u8>(), next = @session.next(@video, now)
  while next is :send(message) {
    invariant packets + packet_for(next)
      == Session.next.calls.flat_map(call => packet_for(call.result))
    invariant if next is :idle { @session.is_ready() and @session.is_still() }
    invariant if next is :send(due) { layout.fields(due).fit() }

    packets.append(message.encode())
    next = @session.next(@video, now)
  }

  connection.send(packets)
  connection.flush()
  if next is :wait_until(time) { time } else { none }
}

spec fn packet_for(next: Next?) -> List<u8> {
  if next is some(:send(message)) { layout.packet(message) } else { [] }
}

// The lines that follow a step or a `rate` stay unread, so that they keep their turn.
pub fn wait_without_reading(
  edit connection: Connection,
  wait: Duration,
  key: tasks.Notify,
  is_over: concurrent nonblocking fn() -> Bool,
) fails EndReason {
  // A shutdown doesn't end this wait, so it's kept short.
  if connection.wait_for(key, min(wait, 250ms), is_over) is :peer_closed { fail :closed }
}
