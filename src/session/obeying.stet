// Takes up an order: it sets the course and the mode, and leaves an answer to be sent.
part of session

pub fn Session.obey(edit self, video: Video, order: Order, now: Duration) {
  require @is_ready()
  proved require @is_ready()
  proved require @is_sound(video)
  proved require @can_obey(video, order)
  claim @is_sound(video)
  claim never panics

  // A command never cuts in on an answer or a frame that the player is waiting for.
  claim (old @expected).is_met() and @expected == (old @expected).after_line(order.command())

  claim identical(@memory, old @memory) and @position == old @position
  claim @shown_at == old @shown_at and @played_at == old @played_at
  claim @link.rate
    == if order is :rate(stated, _) { min(stated, 4_000_000) } else { old @link.rate }
  claim @link.free_at >= old @link.free_at

  // A step is to the very next frame, and is only refused at an end of the video.
  claim if order is :step(direction) {
    target = if direction is :forward { @position + 1 } else { @position - 1 }
    @awaited() == if 0 <= target < video.frame_count() { target } else { none }
  }

  // A seek awaits the frame that was asked for, if there is one.
  claim if order is :seek(target) {
    @awaited() == if 0 <= target < video.frame_count() { target } else { none }
  }

  claim if order is :shot(name) {
    @awaited()
      == if name.find(video.shots, @position) is some(index) {
        video.shots[index].first
      } else {
        none
      }
  }

  claim if order is :play(plan) {
    @mode == :buffering(plan.head_start, plan.interval, none) and @speed == plan.speed
  }

  claim if order is :loop_frames(speed, first, last) and video.has(first) and video.has(last) {
    @has_chosen_loop(video, speed, first, last)
  }

  claim if order is :loop_shot(speed)
      and video.shots.find_last_where(shot => shot.first <= @position) is some(index) {
    @has_chosen_loop(video, speed, video.shots[index].first, video.shots[index].last)
  }

  // A pause stops the shows and the loading.
  claim if order is :pause { @mode is :paused }

  // A change of rate leaves a still picture alone, and a play or a loop too unless the rate is
  // lower.
  claim if order is :rate(stated, _) and (stated >= old @link.rate or old @is_still()) {
    @goes_on_as(old self)
  }

  // At a lower rate, a play follows its new plan, and a loop is only thinned if it has to be.
  claim if order is :rate(_, some(plan)) { @course == plan.course and @interval() == plan.interval }
  claim if order is :rate(stated, _) and stated < old @link.rate and old @is_looping() {
    old @course.extent is :around(lap)
      and @has_thinned(lap)
      and (@goes_on_as(old self) or stated < 264)
      and if @is_under_way() and @course.extent == :around(lap) { @goes_on_as(old self) }
  }

  // No change of rate alters the speed, or brings a play's next show forward.
  claim if order is :rate(..) { @speed == old @speed }
  claim if order is :rate(_, some(_)) and old @next_due() is some(was) {
    @next_due() is some(due) and due >= was
  }

  // If it moves a play's next frame further off, that waits for the extra distance, even if it's
  // the play's first.
  claim if order is :rate(_, some(_)) {
    extra = (@course.next - old @course.next) * @speed.units.sign()
    since = (old @next_due()) else @played_at
    micros = extra * 1_000_000_000 / (24 * @speed.units.abs())
    extra <= 0 or (@next_due() is some(due) and due >= since + micros * 1us)
  }

  // Just mistyped lines, commands that go to no frame and loops that can't be had are refused, and
  // a play or a loop then goes on as it was.
  claim (@answer is some(:refused(..))) == match order {
    :mistyped | :play_to_nowhere(..) => true
    :seek(_) | :step(_) | :shot(_) => @awaited() is none
    :loop_frames(..) | :loop_shot(_) => @answer is not some(:looping(..))
    :play(_) | :pause | :rate(..) => false
  }

  claim if @answer is some(:refused(..)) { @goes_on_as(old self) }

  @expected = proof_only(@expected.after_line(order.command()))
  @link.idle_until(now)
  match order {
    :seek(target) => @go_to(video, Course { next: target, stride: 1 }, :seeking)
    :step(direction) => {
      stride = direction.sign
      @go_to(video, Course { next: @position + stride, stride }, :stepping)
    }
    :shot(name) => @go_to_shot(video, name)
    :play(plan) => {
      @course = plan.course
      @mode = :buffering(plan.head_start, plan.interval, none)
      @speed = plan.speed
      @answer = :playing(plan.course.stride.abs())
    }
    :play_to_nowhere(..) => @answer = no_such_frame(video)
    :loop_frames(speed, first, last) => @start_loop(video, speed, first, last)
    :loop_shot(speed) => @loop_shot(video, speed)
    :pause => {
      @mode = :paused
      @answer = :paused(@position)
    }
    :rate(stated, plan) => @change_rate(video, stated, plan)
    :mistyped => @answer = :refused(:mistyped, 0)
  }
}

fn Session.go_to(edit self, video: Video, course: Course, mode: Mode) {
  if not video.has(course.next) {
    @answer = no_such_frame(video)
    return
  }

  @course = course
  @mode = mode
  @answer = :seeking(course.next)
}

fn Session.go_to_shot(edit self, video: Video, name: ShotName) {
  index = name.find(video.shots, @position) else {
    @answer = no_such_shot(video)
    return
  }

  shot = video.shots[index]
  @course = Course { next: shot.first, stride: 1 }
  @mode = :seeking
  @answer = :shot(index + 1, video.shots.size, shot.first, shot.last)
}

fn Session.loop_shot(edit self, video: Video, speed: Speed) {
  proved require @memory.is_of(video)

  index = video.shots.find_last_where(shot => shot.first <= @position) else {
    @answer = no_such_shot(video)
    return
  }

  @start_loop(video, speed, video.shots[index].first, video.shots[index].last)
}

fn Session.start_loop(edit self, video: Video, speed: Speed, first: Int, last: Int) {
  proved require @memory.is_of(video)

  if not video.has(first) or not video.has(last) {
    @answer = no_such_frame(video)
    return
  }

  lap = planner.choose_lap(video, @budget(), speed, first, last) else {
    @answer = :refused(:cannot_loop, 0)
    return
  }

  stride = lap.stride * speed.units.sign()
  @course = Course { next: lap.start(stride > 0), stride, extent: :around(lap) }

  // Its head start is the whole lap, so nothing is shown until all has arrived.
  @mode = :buffering(Int.max_value(), planner.interval_for(lap.stride, speed), none)
  @speed = speed
  bytes = lap.bytes_to_send(video, @memory, @memory.capacity)
  @answer = :looping(lap.stride, lap.lowest, lap.highest, bytes)
}

fn no_such_frame(video: Video) -> Answer { :refused(:no_such_frame, video.frame_count() - 1) }

fn no_such_shot(video: Video) -> Answer { :refused(:no_such_shot, video.shots.size) }
