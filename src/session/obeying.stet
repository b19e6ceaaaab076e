// Takes up an order: it sets the course and the mode, and leaves an answer to be sent.
part of session

pub fn Session.obey(edit self, video: Video, order: Order, now: Duration) {
  require @is_ready()
  proved require @is_ready()
  proved require @is_sound(video)
  proved require @can_obey(video, order)
  claim @is_sound(video)
  claim never panics

  // A command never cuts in on an answer or a frame that the player is waiting for.
  claim (old @expected).is_met() and @expected == (old @expected).after_line(order.command())

  claim @has_sent_nothing_since(old self)
  claim @is_set_to_carry_out(video, order)
  claim @has_refused_rightly(old self, order)
  claim if order is :rate(stated, plan) {
    @has_changed_rate(old self, stated, plan)
  } else {
    @link.rate == old @link.rate
  }

  @expected = proof_only(@expected.after_line(order.command()))
  @link.idle_until(now)
  match order {
    :seek(target) => @go_to(video, Course { next: target, stride: 1 }, :seeking)
    :step(direction) => {
      stride = direction.sign
      @go_to(video, Course { next: @position + stride, stride }, :stepping)
    }
    :shot(name) => @go_to_shot(video, name)
    :play(plan) => {
      @course = plan.course
      @mode = :buffering(plan.head_start, plan.interval, none)
      @speed = plan.speed
      @answer = :playing(plan.course.stride.abs())
    }
    :play_to_nowhere(..) => @answer = no_such_frame(video)
    :loop_frames(speed, first, last) => @start_loop(video, speed, first, last)
    :loop_shot(speed) => @loop_shot(video, speed)
    :pause => {
      @mode = :paused
      @answer = :paused(@position)
    }
    :rate(stated, plan) => @change_rate(video, stated, plan)
    :mistyped => @answer = :refused(:mistyped, 0)
  }
}

fn Session.go_to(edit self, video: Video, course: Course, mode: Mode) {
  if not video.has(course.next) {
    @answer = no_such_frame(video)
    return
  }

  @course = course
  @mode = mode
  @answer = :seeking(course.next)
}

fn Session.go_to_shot(edit self, video: Video, name: ShotName) {
  index = name.find(video.shots, @position) else {
    @answer = no_such_shot(video)
    return
  }

  shot = video.shots[index]
  @course = Course { next: shot.first, stride: 1 }
  @mode = :seeking
  @answer = :shot(index + 1, video.shots.size, shot.first, shot.last)
}

fn Session.loop_shot(edit self, video: Video, speed: Speed) {
  proved require @memory.is_of(video)

  index = video.shots.find_last_where(shot => shot.first <= @position) else {
    @answer = no_such_shot(video)
    return
  }

  @start_loop(video, speed, video.shots[index].first, video.shots[index].last)
}

fn Session.start_loop(edit self, video: Video, speed: Speed, first: Int, last: Int) {
  proved require @memory.is_of(video)

  if not video.has(first) or not video.has(last) {
    @answer = no_such_frame(video)
    return
  }

  lap = loop_planner.choose_lap(video, @budget(), speed, first, last) else {
    @answer = :refused(:cannot_loop, 0)
    return
  }

  stride = lap.stride * speed.units.sign()
  @course = Course { next: lap.start(stride > 0), stride, extent: :around(lap) }

  // Its head start is the whole lap, so nothing is shown until all has arrived.
  @mode = :buffering(Int.max_value(), interval_for(lap.stride, speed), none)
  @speed = speed
  bytes = lap.bytes_to_send(video, @memory, @memory.capacity)
  @answer = :looping(lap.stride, lap.lowest, lap.highest, bytes)
}

fn no_such_frame(video: Video) -> Answer { :refused(:no_such_frame, video.frame_count() - 1) }

fn no_such_shot(video: Video) -> Answer { :refused(:no_such_shot, video.shots.size) }
