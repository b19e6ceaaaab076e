// What `Session.obey` guarantees, subject by subject. `before` is the session as the call found it.
part of session

spec fn Session.has_sent_nothing_since(self, before: Session) -> Bool {
  identical(@memory, before.memory)
    and @position == before.position
    and @shown_at == before.shown_at
    and @played_at == before.played_at
    and @link.free_at >= before.link.free_at
}

// Whether it's set to do what `order` asks, wherever that can be done.
spec fn Session.is_set_to_carry_out(self, video: Video, order: Order) -> Bool {
  match order {
    // A step is to the very next frame, and is only refused at an end of the video.
    :step(:forward) => @awaits_if_there(video, @position + 1)
    :step(:back) => @awaits_if_there(video, @position - 1)
    :seek(target) => @awaits_if_there(video, target)
    :shot(name) => if name.find(video.shots, @position) is some(index) {
      @awaited() == video.shots[index].first
    } else {
      @awaited() is none
    }
    :play(plan) =>
      @mode == :buffering(plan.head_start, plan.interval, none) and @speed == plan.speed
    :loop_frames(speed, first, last) => if video.has(first) and video.has(last) {
      @has_chosen_loop(video, speed, first, last)
    }
    :loop_shot(speed) => if video.shots.find_last_where(shot => shot.first <= @position)
        is some(index) {
      @has_chosen_loop(video, speed, video.shots[index].first, video.shots[index].last)
    }
    :pause => @mode is :paused
    :rate(..) | :play_to_nowhere(..) | :mistyped => true  // These are judged below.
  }
}

spec fn Session.awaits_if_there(self, video: Video, target: Int) -> Bool {
  if 0 <= target < video.frame_count() {
    @awaited() is some(frame) and frame == target
  } else {
    @awaited() is none
  }
}

// Whether the answer is a loop with the shortest stride that will do for this player, with its
// missing bytes and at its speed, or else a refusal where no stride will do.
spec fn Session.has_chosen_loop(self, video: Video, speed: Speed, first: Int, last: Int) -> Bool {
  if @answer is some(:looping(stride, _, _, bytes)) {
    @course.extent is :around(lap)
      and will_do(video, @budget(), speed, first, last, lap)
      and (every other: Lap {
        if will_do(video, @budget(), speed, first, last, other) { stride <= other.stride }
      })
      and bytes == lap.size_missing(video, @memory)
      and @mode is :buffering(_, interval, none)
      and @speed == speed
      and is_interval(interval, stride, speed)
  } else {
    every other: Lap { not will_do(video, @budget(), speed, first, last, other) }
  }
}

// Just mistyped lines, commands that go to no frame and loops that can't be had are refused, and a
// play or a loop then goes on as it was.
spec fn Session.has_refused_rightly(self, before: Session, order: Order) -> Bool {
  has_refused = @answer is some(:refused(..))
  has_to_refuse = match order {
    :mistyped | :play_to_nowhere(..) => true
    :seek(_) | :step(_) | :shot(_) => @awaited() is none
    :loop_frames(..) | :loop_shot(_) => @answer is not some(:looping(..))
    :play(_) | :pause | :rate(..) => false
  }

  has_refused == has_to_refuse and if has_refused { @goes_on_as(before) }
}

// A change of rate never alters the speed. It leaves a still picture alone, and a play or a loop
// too unless the rate is lower.
spec fn Session.has_changed_rate(self, before: Session, stated: Int, rest_of_play: Plan?) -> Bool {
  is_lower = stated < before.link.rate
  @link.rate == min(stated, 4_000_000)
    and @speed == before.speed
    and (if not is_lower or before.is_still() { @goes_on_as(before) })
    and (if rest_of_play is some(plan) { @has_slowed_play(before, plan) })
    and (if is_lower and before.is_looping() { @has_slowed_loop(before, stated) })
}

// The play follows its new plan, which never brings its next show forward. If that frame is now
// further off, it waits for the extra distance, even if it's the play's first.
spec fn Session.has_slowed_play(self, before: Session, plan: Plan) -> Bool {
  extra = (@course.next - before.course.next) * @speed.units.sign()
  since = before.next_due() else @played_at
  micros = extra * 1_000_000_000 / (24 * @speed.units.abs())
  @course == plan.course
    and @interval() == plan.interval
    and (if before.next_due() is some(was) { @next_due() is some(due) and due >= was })
    and (if extra > 0 { @next_due() is some(due) and due >= since + micros * 1us })
}

// The loop is only thinned if it has to be, which takes a rate below 264.
spec fn Session.has_slowed_loop(self, before: Session, stated: Int) -> Bool {
  before.course.extent is :around(lap)
    and @has_thinned(lap)
    and (@goes_on_as(before) or stated < 264)
    and if @is_under_way() and @course.extent == :around(lap) { @goes_on_as(before) }
}

// Whether the loop goes on at its speed with as many of the frames of `lap` as the link can carry
// the shows of, or has stopped where that isn't two.
spec fn Session.has_thinned(self, lap: Lap) -> Bool {
  if @is_under_way() {
    @course.extent is :around(thinner)
      and will_carry(@link, @speed, lap, thinner)
      and (every other: Lap {
        if will_carry(@link, @speed, lap, other) { thinner.stride <= other.stride }
      })
      and (thinner == lap
        or (@interval() is some(time) and is_interval(time, thinner.stride, @speed)))
  } else {
    every other: Lap { not will_carry(@link, @speed, lap, other) }
  }
}
