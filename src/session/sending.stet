// Decides which message is next and when it's due, and keeps account of it once it's sent.
part of session

// A player can't display frames any closer together than this.
pub const refresh = 1s / frames_per_second

// The connection may run this late and then catch up. If it's later, as when the player has stopped
// reading, the schedule is put back instead, so that the link doesn't get a burst.
const max_lag = 50ms

pub type Next = send(Message) | wait_until(Duration) | idle

// Returns the next message if it's due, and from then on counts it as sent.
pub fn Session.next(edit self, video: Video, now: Duration) -> Next {
  proved require @is_sound(video)
  claim @is_sound(video)
  claim never panics

  // Every answer is the right one for its command, and every show is the one that was promised.
  claim if result is :send(message) {
    (old @expected).allows(message) and @expected == (old @expected).after(message)
  } else {
    @expected == old @expected
  }

  // The player can obey every message, and the account of its memory follows just those that are
  // sent. So no frame is shown before all that it depends on, and the memory is never exceeded.
  claim if result is :send(message) {
    (old @memory).allows(message) and @memory.follows(old @memory, message)
  } else {
    identical(@memory, old @memory)
  }

  // What's loaded is the video's own frames.
  claim if result is :send(:keep(frame, size)) { size == video.size_of(frame) }
  claim if result is :send(:piece(frame, offset, bytes)) {
    bytes == video.bytes_of(frame, offset, bytes.size) and 1 <= bytes.size <= 1385
  }

  // Every message fits in a packet.
  claim if result is :send(message) { layout.fields(message).fit() }

  claim @has_answered_first(old self, now, result)
  claim @has_kept_to_command(old self, result)
  claim @has_kept_to_course(old self, result)
  claim @has_kept_to_loop(old self, result)
  claim @has_kept_schedule(old self, video, now, result)
  claim @has_kept_pace(old self, now, result)
  claim @has_made_progress(old self, video, now, result)
  claim @messages_left(video) >= 0 by { loads_are_not_negative(@course, @memory, video) }

  if @link.free_at > now { return :wait_until(@link.free_at) }
  @course.look_ahead(@memory, video, load_limit(@mode))
  proof if @course.extent is :around(lap) {
    spec target = @course.next + @course.loaded * @course.stride
    if lap.lowest <= target <= lap.highest {
      is_in_lap(@course, lap, @course.loaded)
    } else if @mode is :buffering(..) {
      whole_lap_is_loaded(@course, lap, @memory, video)
    }
  }

  (due, message) = @choose(video) else return :idle
  if due > now { return :wait_until(due) }
  prove if message is :show(_) { video.has(@course.next) and @course.loaded > 0 }

  sent_at = if now - due > max_lag { now } else { due }
  @link.idle_until(sent_at)
  @link.carry(message.size())
  spec held = @memory
  @memory.record(message)
  prove @course.is_loaded_in(@memory, video)
  prove @memory.is_of(video)
  proof if message is :keep(..) | :piece(..) | :drop(_) {
    progress_leaves_less(@course, held, @memory, video, message)
  }

  @expected = proof_only(@expected.after(message))
  match message {
    :answer(answer) => {
      @answer = none
      if answer is :playing(_) { @played_at = now }
    }
    :show(frame) => {
      @shown_at = now  // If it's late, it still gets a whole refresh on the screen.
      @note_shown(frame, sent_at)
    }
    :ended(_) => @mode = :paused
    :drop(frame) => _ = @seen.swap_remove(frame)
    :keep(..) | :piece(..) => {}
  }

  prove @course.is_loaded_in(@memory, video)
  prove @keeps_its_word()
  :send(message)
}

// Returns the next message, and the time to send it. A show that's due goes first, and until then
// the link is used for loading.
fn Session.choose(self, video: Video) -> (Duration, Message)? {
  proved require @course.is_loaded_in(@memory, video) and @memory.is_of(video)

  free_at = @link.free_at
  if @answer is some(answer) { return (free_at, :answer(answer)) }
  if @is_under_way() and not @course.reaches(video, @course.next) {
    return (free_at, :ended(@position))
  }

  show_at = if @is_next_loaded(video) { @show_time() } else { none }
  is_buffering = @mode is :buffering(head_start, _, _) and @course.loaded < head_start
  is_show_due = show_at is some(time) and time <= free_at and not is_buffering
  if not is_show_due and @next_load(video) is some(load) { return (free_at, load) }
  (max(try show_at, free_at), :show(@course.next))
}

fn Session.is_next_loaded(self, video: Video) -> Bool {
  video.has(@course.next) and @memory.can_show(@course.next)
}

// The earliest that the course's next frame may be shown, or none if nobody has asked for it.
fn Session.show_time(self) -> Duration? {
  match @mode {
    :paused | :between_steps => none
    :seeking | :stepping | :buffering(_, _, none) => @shown_at + refresh
    :buffering(_, _, some(due)) => max(due, @shown_at + refresh)
    :playing(due, _) => due
  }
}

fn Session.next_load(self, video: Video) -> Message? {
  proved require @course.is_loaded_in(@memory, video) and @memory.is_of(video)

  if @course.loaded >= load_limit(@mode) { return none }
  @course.next_load(@memory, video, @link.piece_size(), @seen)
}

// How many of the course's frames may be loaded before they're shown.
table load_limit(mode: Mode) -> Int {
  :paused                        => 0
  :seeking                       => 1
  :stepping or :between_steps    => key_interval
  :buffering(..) or :playing(..) => Int.max_value()
}

fn Session.note_shown(edit self, frame: Frame, time: Duration) {
  proved require @course.loaded > 0 and @course.next == frame

  @position = frame
  @course.advance()
  if @mode is :seeking { @seen.clear() }
  @seen.extend(needs(frame))
  @mode = match @mode {
    :paused | :seeking => :paused
    :stepping | :between_steps => :between_steps
    :buffering(_, interval, _) => :playing(time + interval, interval)
    // A show that only waited for a piece to cross mustn't delay the ones after it. But after a
    // stall, they mustn't be rushed.
    :playing(due, interval) => {
      was_stalled = time - due > @link.piece_time() + max_lag
      :playing((if was_stalled { time } else { due }) + interval, interval)
    }
  }
}
