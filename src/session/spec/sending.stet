// What `Session.next` guarantees, subject by subject. `before` is the session as the call found it,
// and `next` is what the call returned. The times are spelled out, so that a slip in `refresh` or
// `max_lag` can't change them too.
part of session

// An answer goes before anything else, once.
spec fn Session.has_answered_first(self, before: Session, now: Duration, next: Next) -> Bool {
  has_sent_playing = next is :send(:answer(:playing(_)))
  @played_at == (if has_sent_playing { now } else { before.played_at }) and match next {
    :send(:answer(answer)) => before.answer == answer and @answer is none and @keeps_to(answer)
    :send(_) => before.answer is none and @answer is none
    :wait_until(_) | :idle => @answer == before.answer
  }
}

// `opened` gives the rate and the memory that the session keeps to. `rate` gives the new rate, at
// which it's itself sent.
spec fn Session.keeps_to(self, answer: Answer) -> Bool {
  if answer is :opened(_, rate, memory) {
    rate == @link.rate and memory == @memory.capacity
  } else if answer is :rate(rate, _) {
    rate == @link.rate
  }
}

// It does what the last command asked, and no more.
spec fn Session.has_kept_to_command(self, before: Session, next: Next) -> Bool {
  // The frame that a step is waiting for is never given up, and no other is shown in its place.
  // Once it's shown, nothing else is until the next command.
  keeps_target = if before.awaited() is some(target) {
    if next is :send(:show(frame)) { frame == target and @is_still() } else { @awaited() == target }
  }

  stays_still = if before.is_still() { next is not :send(:show(_)) and @is_still() }

  // After a pause, nothing but its answer is sent.
  stays_paused = if before.mode is :paused {
    @mode is :paused and (next is not :send(_) or next is :send(:answer(_)))
  }

  // Only a command gives it something to owe.
  stays_ready = if before.is_ready() { @is_ready() }
  keeps_target and stays_still and stays_paused and stays_ready
}

// The frames that are shown are one stride apart, except where a loop starts over. No other message
// moves the picture, and only `ended` stops a play.
spec fn Session.has_kept_to_course(self, before: Session, next: Next) -> Bool {
  moves_by_stride = if next is :send(:show(frame)) {
    frame == before.course.next and @position == frame and @course.next == @frame_after(frame)
  } else {
    @position == before.position and @course.next == before.course.next
  }

  moves_by_stride
    and @course.stride == before.course.stride
    and @course.extent == before.course.extent
    and @speed == before.speed
    and if next is not :send(:show(_) | :ended(_)) { @mode == before.mode }
}

spec fn Session.frame_after(self, frame: Frame) -> Int {
  if @course.extent is :around(lap) and frame == lap.start(@course.stride < 0) {
    lap.start(@course.stride > 0)
  } else {
    frame + @course.stride
  }
}

// A loop shows nothing until all of it has arrived, drops nothing that it needs, and only stops for
// another command.
spec fn Session.has_kept_to_loop(self, before: Session, next: Next) -> Bool {
  @is_looping() == before.is_looping() and match next {
    :send(:show(_)) => if @course.extent is :around(lap) { lap.is_held_in(@memory) }
    :send(:drop(frame)) => if @course.extent is :around(lap) { not lap.needs(frame) }
    :send(:ended(_)) => not @is_looping()
    :send(:answer(_) | :keep(..) | :piece(..)) | :wait_until(_) | :idle => true
  }
}

// Each show comes at its time, and once a loaded frame is due, no more loading goes ahead of it.
spec fn Session.has_kept_schedule(
  self,
  before: Session,
  video: Video,
  now: Duration,
  next: Next,
) -> Bool {
  if next is :send(:show(_)) { return @shown_at == now and @has_shown_on_time(before, now) }

  is_loaded = video.has(@course.next) and before.memory.has_all_for(@course.next)
  is_due = before.mode is :playing(due, _) and due <= before.link.free_at
  @shown_at == before.shown_at
    and if next is :send(:keep(..) | :piece(..) | :drop(_)) { not (is_loaded and is_due) }
}

spec fn Session.has_shown_on_time(self, before: Session, now: Duration) -> Bool {
  // A step's or a seek's frame, or a play's first, leaves the one before it on the screen for a
  // whole refresh, however late that one was.
  has_waited_a_refresh = now >= before.shown_at + 1s / 24

  // A play's schedule starts at its first show, and then moves on by one interval for each. No show
  // is early, and the schedule is only put back by one that's late by more than a piece and 50 ms.
  match before.mode {
    :paused | :seeking | :stepping | :between_steps => has_waited_a_refresh
    :buffering(_, interval, due) => has_waited_a_refresh
      and (due is not some(time) or now >= time)
      and @plays_on_from(now - 50ms, now, interval)
    :playing(due, interval) => {
      latest = if now - due <= @link.piece_time() + 50ms { due } else { now }
      now >= due and @plays_on_from(due, latest, interval)
    }
  }
}

// Whether the next show is due one `interval` after some time from `earliest` to `latest`.
spec fn Session.plays_on_from(
  self,
  earliest: Duration,
  latest: Duration,
  interval: Duration,
) -> Bool {
  @mode is :playing(due, same)
    and same == interval
    and earliest + interval <= due <= latest + interval
}

// A message waits until the link is free, and then takes it for as long as its bytes need.
spec fn Session.has_kept_pace(self, before: Session, now: Duration, next: Next) -> Bool {
  if @link.rate != before.link.rate { return false }
  :send(message) = next else return @link.free_at == before.link.free_at
  size = u16.of(layout.packet(message).size) else return false
  time = @link.time_for(size)
  started = max(before.link.free_at, now - 50ms)
  started <= now and started + time <= @link.free_at <= now + time
}

// It's never idle while it owes an answer or a frame, or in a play. It only waits for the link or
// for a show's time, and each other message brings the show nearer.
spec fn Session.has_made_progress(
  self,
  before: Session,
  video: Video,
  now: Duration,
  next: Next,
) -> Bool {
  (left, was_left) = (@messages_left(video), before.messages_left(video))
  match next {
    :send(:show(_) | :ended(_)) => true
    :send(_) => left < was_left
    :wait_until(time) =>
      left <= was_left and now < time <= @wakes_at() and @wakes_at() == before.wakes_at()
    :idle => left <= was_left and @is_ready() and @is_still()
  }
}
