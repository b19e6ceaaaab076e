// Chooses the frames for a `play`: the closest even spacing that the link and the memory can keep
// up with, all the way to its end.
import ./budget { Budget }
import ./course { Course, Extent, course_after, max_stride }
import ./frames { Frame, fits_key_frames }
import ./memory { Memory }
import ./rehearsal { head_start_for, least_room, stays_on_time }
import ./share { Share }
import ./speed { Speed, interval_for, is_interval }
import ./video { Video }

pub data Plan {
  speed: Speed,
  course: Course,
  interval: Duration,  // the time from one show to the next
  head_start: Int,     // how many frames to load before the first show, if memory allows
}

// Whether this plays from `position`: it shows the multiples of its stride in its speed's
// direction, from the first that's beyond `position`.
pub spec fn Plan.starts_after(self, position: Frame) -> Bool {
  spacing = if @speed > 0 { Int(@course.stride) } else { -@course.stride }
  distance = if @speed > 0 { @course.next - position } else { position - @course.next }
  @course.extent is not :around(_)
    and @course.loaded == 0
    and 0 < distance <= spacing
    and @course.next % spacing == 0
}

// Whether it has its speed's interval, and at most 24 shows a second.
pub spec fn Plan.keeps_speed(self) -> Bool {
  is_interval(@interval, @course.stride.abs(), @speed)
    and @speed.units.abs() <= @course.stride.abs() * 1000
}

// With an `end`, it's planned as if the video ended at that frame.
pub fn plan(
  video: Video,
  budget: Budget,
  position: Frame,
  speed: Speed,
  end: Frame? = none,
) -> Plan {
  require budget.memory >= video.min_memory
  claim result.speed == speed and result.starts_after(position) and result.keeps_speed()
  claim result.course.end() == end

  // Shows are never due faster than a player can display them.
  claim result.interval >= 1s / 24

  extent: Extent = if end is some(frame) { :up_to(frame) } else { :whole_video }

  // With a shorter stride, there would be more frames than a player can display.
  var stride = speed.units.abs().ceil_div(1000)
  loop {
    invariant speed.units.abs() <= stride * 1000 and stride <= max_stride

    if fits_key_frames(stride) {
      course = Course { ..course_after(position, stride * speed.units.sign()), extent }
      interval = interval_for(stride, speed)
      if head_start_for(video, budget, course, interval) is some(head_start)
          and least_room(video, budget, course, interval) is some(least) {
        share = Share { least }
        return Plan { speed, course: Course { ..course, share }, interval, head_start }
      }
    }

    stride += 1
  }
}

// A play whose link has slowed. Its course's next frame is due in `time_left`, unless that only
// waits to be loaded.
pub data Progress { speed: Speed, position: Frame, course: Course, time_left: Duration? }

// The multiples of `stride` that the play has yet to pass.
fn Progress.course_for(self, stride: Int) -> Course {
  Course { ..course_after(@position, stride * @speed.units.sign()), extent: @course.extent }
}

// A stride that the rest of a play can keep up once it has started, if it may load ahead into
// `least` bytes. That stays true as the play moves on.
pub data Proposal { stride: Int, least: Int } where 0 < stride <= max_stride

// The slow half of planning the rest of a play, which looks at all of it. Returns the shortest
// stride above `too_short` that's no shorter than the play had, and that either keeps its schedule
// or would do for a new play.
pub fn propose(
  video: Video,
  budget: Budget,
  held: Memory,
  play: Progress,
  too_short: Int,
) -> Proposal {
  require budget.memory >= video.min_memory
  require play.course.extent is not :around(_)

  var stride = max(play.course.stride.abs(), too_short + 1)
  loop {
    if fits_key_frames(stride)
        and restart_for(video, budget, held, play, stride) is not none
        and least_room(video, budget, play.course_for(stride), interval_for(stride, play.speed))
          is some(least) {
      return Proposal { stride, least }
    }

    stride += 1
  }
}

// The quick half, which starts the proposal from where the play has got to by now. The plan has a
// head start of 0 if it keeps the schedule, and is none if the stride no longer has a way to start.
pub fn replan(
  video: Video,
  budget: Budget,
  held: Memory,
  play: Progress,
  proposal: Proposal,
) -> Plan? {
  require budget.memory >= video.min_memory
  require play.course.extent is not :around(_)
  require play.speed.units.abs() <= play.course.stride.abs() * 1000
  require proposal.stride >= play.course.stride.abs()
  claim if result is some(plan) {
    plan.speed == play.speed
      and plan.starts_after(play.position)
      and plan.keeps_speed()
      and plan.course.extent == play.course.extent
      and plan.course.stride.abs() >= play.course.stride.abs()
      and plan.interval >= 1s / 24
  }

  Proposal { stride, least } = proposal
  Plan {
    speed: play.speed,
    course: Course { ..play.course_for(stride), share: Share { least, is_slowed: true } },
    interval: interval_for(stride, play.speed),
    head_start: try restart_for(video, budget, held, play, stride),
  }
}

// The head start with which a play can go on with `stride`, which is 0 if it keeps its schedule.
fn restart_for(video: Video, budget: Budget, held: Memory, play: Progress, stride: Int) -> Int? {
  course = play.course_for(stride)
  interval = interval_for(stride, play.speed)
  time_left = play.time_left.map(time => time + delay(play.course, course.next, play.speed)) else 0s
  if stays_on_time(video, budget, held, course, interval, time_left) { return 0 }
  head_start_for(video, budget, course, interval)
}

// How much later than the course's next frame `frame` is due, if it's shown in that one's place. A
// wider stride may have a multiple that comes before it, which isn't shown any sooner.
pub fn delay(course: Course, frame: Int, speed: Speed) -> Duration {
  interval_for(max((frame - course.next) * course.stride.sign(), 0), speed)
}
