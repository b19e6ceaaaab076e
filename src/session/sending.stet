// Decides which message is next and when it's due, and keeps account of it once it's sent.
part of session

// A player can't display frames any closer together than this.
pub const refresh = 1s / frames_per_second

// The connection may run this late and then catch up. If it's later, as when the player has stopped
// reading, the schedule is put back instead, so that the link doesn't get a burst.
pub const max_lag = 50ms

pub type Next = send(Message) | wait_until(Duration) | idle

// Returns the next message if it's due, and from then on counts it as sent. Its claims spell out
// their times, so that a slip in `refresh` or `max_lag` can't change them too.
pub fn Session.next(edit self, video: Video, now: Duration) -> Next {
  proved require @is_sound(video)
  claim @is_sound(video)
  claim never panics

  // Every answer is the right one for its command, and every show is the one that was promised.
  claim if result is :send(message) {
    (old @expected).allows(message) and @expected == (old @expected).after(message)
  } else {
    @expected == old @expected
  }

  // The player can obey every message, and the account of its memory follows just those that are
  // sent. So no frame is shown before all that it depends on, and the memory is never exceeded.
  claim if result is :send(message) {
    (old @memory).allows(message) and @memory.follows(old @memory, message)
  } else {
    identical(@memory, old @memory)
  }

  // What's loaded is the video's own frames.
  claim if result is :send(:keep(frame, size)) { size == video.size_of(frame) }
  claim if result is :send(:piece(frame, offset, bytes)) {
    bytes == video.bytes_of(frame, offset, bytes.size) and 1 <= bytes.size <= 1385
  }

  // A loop shows nothing until all of it has arrived, and drops nothing that it needs.
  claim if @course.extent is :around(lap) {
    if result is :send(:show(_)) {
      lap.is_held_in(@memory)
    } else if result is :send(:drop(frame)) {
      not lap.needs(frame)
    }
  }

  // It only stops for another command.
  claim @is_looping() == old @is_looping()
  claim if @is_looping() { result is not :send(:ended(_)) }

  // Every message fits in a packet.
  claim if result is :send(message) { layout.fields(message).fit() }

  // The frame that a step is waiting for is never given up, and no other is shown in its place.
  // Once it's shown, nothing else is until the next command.
  claim if old @awaited() is some(target) {
    if result is :send(:show(frame)) {
      frame == target and @is_still()
    } else {
      @awaited() == target
    }
  }

  claim if old @is_still() { result is not :send(:show(_)) and @is_still() }

  // Only a command gives it something to owe.
  claim if old @is_ready() { @is_ready() }

  // It's never idle while it owes an answer or a frame, or in a play.
  claim if result is :idle { @is_ready() and @is_still() }

  // It only waits for the link or for a show's time, and each other message brings the show nearer.
  claim if result is :wait_until(time) {
    now < time <= @wakes_at() and @wakes_at() == old @wakes_at()
  }

  claim @messages_left(video) >= 0 by { loads_are_not_negative(@course, @memory, video) }
  claim match result {
    :send(:show(_) | :ended(_)) => true
    :send(_) => @messages_left(video) < old @messages_left(video)
    :wait_until(_) | :idle => @messages_left(video) <= old @messages_left(video)
  }

  // After a pause, nothing but its answer is sent until the next command.
  claim if old @mode is :paused {
    @mode is :paused and (result is not :send(_) or result is :send(:answer(_)))
  }

  // An answer goes before anything else, once, and sending it doesn't disturb a play.
  claim if result is :send(message) {
    (if message is :answer(answer) { some(answer) } else { none }) == old @answer
      and @answer is none
  } else {
    @answer == old @answer
  }

  claim if result is not :send(:show(_) | :ended(_)) { @mode == old @mode }

  // From one command to the next, the frames that are shown are one stride apart, except where a
  // loop starts over.
  claim @course.stride == old @course.stride and @course.extent == old @course.extent
  claim @speed == old @speed
  claim if result is :send(:show(frame)) {
    frame == old @course.next
      and @position == frame
      and @course.next
        == if @course.extent is :around(lap) and frame == lap.start(@course.stride < 0) {
          lap.start(@course.stride > 0)
        } else {
          frame + @course.stride
        }
  } else {
    @position == old @position and @course.next == old @course.next
  }

  // `opened` gives the rate and the memory that the session keeps to.
  claim if result is :send(:answer(:opened(_, rate, memory))) {
    rate == @link.rate and memory == @memory.capacity
  }

  // So does `rate`, which is itself sent at that rate.
  claim if result is :send(:answer(:rate(rate, _))) { rate == @link.rate }

  // A step's or a seek's frame, or a play's first, leaves the one before it on the screen for a
  // whole refresh, however late that one was.
  claim @shown_at == if result is :send(:show(_)) { now } else { old @shown_at }
  claim if result is :send(:show(_)) and old @mode is not :playing(..) {
    now >= old @shown_at + 1s / 24
  }

  claim @played_at == if result is :send(:answer(:playing(_))) { now } else { old @played_at }

  // A play's schedule starts at its first show, and then moves on by one interval for each. No show
  // is early, and the schedule is only put back by one that's late by more than a piece and 50 ms.
  claim if result is :send(:show(_)) and old @mode is :buffering(_, interval, due) {
    (due is not some(time) or now >= time)
      and @mode is :playing(following, same)
      and same == interval
      and now - 50ms + interval <= following <= now + interval
  }

  claim if result is :send(:show(_)) and old @mode is :playing(due, interval) {
    latest = if now - due <= @link.piece_time() + 50ms { due } else { now }
    now >= due
      and @mode is :playing(following, same)
      and same == interval
      and due + interval <= following <= latest + interval
  }

  // Once a loaded frame is due, no more loading goes ahead of it.
  claim if old @mode is :playing(due, _) and result is :send(:keep(..) | :piece(..) | :drop(_)) {
    old @link.free_at < due
      or not (video.has(@course.next) and (old @memory).has_all_for(@course.next))
  }

  // A message waits until the link is free, and then takes it for as long as its bytes need.
  claim @link.rate == old @link.rate
  claim if result is :send(message) {
    started = max(old @link.free_at, now - 50ms)
    time = @link.time_for(u16(layout.packet(message).size))
    started <= now and started + time <= @link.free_at <= now + time
  } else {
    @link.free_at == old @link.free_at
  }

  if @link.free_at > now { return :wait_until(@link.free_at) }
  @course.look_ahead(@memory, video, load_limit(@mode))
  proof if @course.extent is :around(lap) {
    spec target = @course.next + @course.loaded * @course.stride
    if lap.lowest <= target <= lap.highest {
      is_in_lap(@course, lap, @course.loaded)
    } else if @mode is :buffering(..) {
      whole_lap_is_loaded(@course, lap, @memory, video)
    }
  }

  (due, message) = @choose(video) else return :idle
  if due > now { return :wait_until(due) }
  prove if message is :show(_) { video.has(@course.next) and @course.loaded > 0 }

  sent_at = if now - due > max_lag { now } else { due }
  @link.idle_until(sent_at)
  @link.carry(message.size())
  spec held = @memory
  @memory.record(message)
  prove @course.is_loaded_in(@memory, video)
  prove @memory.is_of(video)
  proof if message is :keep(..) | :piece(..) | :drop(_) {
    progress_leaves_less(@course, held, @memory, video, message)
  }

  @expected = proof_only(@expected.after(message))
  match message {
    :answer(answer) => {
      @answer = none
      if answer is :playing(_) { @played_at = now }
    }
    :show(frame) => {
      @shown_at = now  // If it's late, it still gets a whole refresh on the screen.
      @note_shown(frame, sent_at)
    }
    :ended(_) => @mode = :paused
    :drop(frame) => _ = @seen.swap_remove(frame)
    :keep(..) | :piece(..) => {}
  }

  prove @course.is_loaded_in(@memory, video)
  prove @keeps_its_word()
  :send(message)
}

// Returns the next message, and the time to send it. A show that's due goes first, and until then
// the link is used for loading.
fn Session.choose(self, video: Video) -> (Duration, Message)? {
  proved require @course.is_loaded_in(@memory, video) and @memory.is_of(video)

  free_at = @link.free_at
  if @answer is some(answer) { return (free_at, :answer(answer)) }
  if @is_under_way() and not @course.reaches(video, @course.next) {
    return (free_at, :ended(@position))
  }

  show_at = if @is_next_loaded(video) { @show_time() } else { none }
  is_buffering = @mode is :buffering(head_start, _, _) and @course.loaded < head_start
  is_show_due = show_at is some(time) and time <= free_at and not is_buffering
  if not is_show_due and @next_load(video) is some(load) { return (free_at, load) }
  (max(try show_at, free_at), :show(@course.next))
}

fn Session.is_next_loaded(self, video: Video) -> Bool {
  video.has(@course.next) and @memory.can_show(@course.next)
}

// The earliest that the course's next frame may be shown, or none if nobody has asked for it.
fn Session.show_time(self) -> Duration? {
  match @mode {
    :paused | :between_steps => none
    :seeking | :stepping | :buffering(_, _, none) => @shown_at + refresh
    :buffering(_, _, some(due)) => max(due, @shown_at + refresh)
    :playing(due, _) => due
  }
}

fn Session.next_load(self, video: Video) -> Message? {
  proved require @course.is_loaded_in(@memory, video) and @memory.is_of(video)

  if @course.loaded >= load_limit(@mode) { return none }
  @course.next_load(@memory, video, @link.piece_size(), @seen)
}

// How many of the course's frames may be loaded before they're shown.
table load_limit(mode: Mode) -> Int {
  :paused                        => 0
  :seeking                       => 1
  :stepping or :between_steps    => key_interval
  :buffering(..) or :playing(..) => Int.max_value()
}

fn Session.note_shown(edit self, frame: Frame, time: Duration) {
  proved require @course.loaded > 0 and @course.next == frame

  @position = frame
  @course.advance()
  if @mode is :seeking { @seen.clear() }
  @seen.extend(needs(frame))
  @mode = match @mode {
    :paused | :seeking => :paused
    :stepping | :between_steps => :between_steps
    :buffering(_, interval, _) => :playing(time + interval, interval)
    // A show that only waited for a piece to cross mustn't delay the ones after it. But after a
    // stall, they mustn't be rushed.
    :playing(due, interval) => {
      was_stalled = time - due > @link.piece_time() + max_lag
      :playing((if was_stalled { time } else { due }) + interval, interval)
    }
  }
}
