// Chooses the frames for a `play`: the closest even spacing that the link and the memory can keep
// up with, all the way to its end.
//
// A new play is planned in one call, `plan`. One whose link has slowed goes on while it's planned,
// so that takes two: `choose_slowed_stride` is slow and looks at all the rest of the play, and then
// `start_slowed_play` is quick, and starts that stride from wherever the play has got to.
import ./budget { Budget }
import ./course { Course, Extent, course_after, max_stride }
import ./frames { Frame, fits_key_frames }
import ./memory { Memory }
import ./rehearsal { Fit, Schedule, rehearse }
import ./share { Share }
import ./speed { Speed, interval_for, is_interval, shortest_stride }
import ./video { Video }

pub data Plan {
  speed: Speed,
  course: Course,
  interval: Duration,  // the time from one show to the next
  head_start: Int,     // how many frames to load before the first show, if memory allows
}

// Whether this plays from `position`: it shows the multiples of its stride in its speed's
// direction, from the first that's beyond `position`.
pub spec fn Plan.starts_after(self, position: Frame) -> Bool {
  spacing = if @speed > 0 { Int(@course.stride) } else { -@course.stride }
  distance = if @speed > 0 { @course.next - position } else { position - @course.next }
  @course.extent is not :around(_)
    and @course.loaded == 0
    and 0 < distance <= spacing
    and @course.next % spacing == 0
}

// Whether it has its speed's interval, and at most 24 shows a second.
pub spec fn Plan.keeps_speed(self) -> Bool {
  is_interval(@interval, @course.stride.abs(), @speed)
    and @speed.units.abs() <= @course.stride.abs() * 1000
}

// With an `end`, it's planned as if the video ended at that frame.
pub fn plan(
  video: Video,
  budget: Budget,
  position: Frame,
  speed: Speed,
  end: Frame? = none,
) -> Plan {
  require budget.memory >= video.min_memory
  claim result.speed == speed and result.starts_after(position) and result.keeps_speed()
  claim result.course.end() == end

  // Shows are never due faster than a player can display them.
  claim result.interval >= 1s / 24

  extent: Extent = if end is some(frame) { :up_to(frame) } else { :whole_video }
  route = Route { speed, position, extent }
  choice = route.choose_stride(shortest_stride(speed), (course, interval) => {
    rehearse(video, budget, course, interval)
  })

  route.plan_for(choice, is_slowed: false)
}

// A play whose link has slowed. Its course's next frame is due in `time_left`, unless that only
// waits to be loaded.
pub data SlowedPlay { speed: Speed, position: Frame, course: Course, time_left: Duration? }

// Returns the shortest stride above `too_short` that's no shorter than the play had, and that
// either keeps its schedule or would do for a new play.
pub fn choose_slowed_stride(
  video: Video,
  budget: Budget,
  held: Memory,
  play: SlowedPlay,
  too_short: Int,
) -> Choice {
  require budget.memory >= video.min_memory
  require play.course.extent is not :around(_)

  shortest = max(play.course.stride.abs(), too_short + 1)
  play.route().choose_stride(shortest, (course, interval) => {
    rehearse(video, budget, course, interval, play.schedule_for(course, held))
  })
}

// The plan has a head start of 0 if it keeps the schedule. It's none if the play has got to where
// the chosen stride no longer has a way to start.
pub fn start_slowed_play(
  video: Video,
  budget: Budget,
  held: Memory,
  play: SlowedPlay,
  choice: Choice,
) -> Plan? {
  require budget.memory >= video.min_memory
  require play.course.extent is not :around(_)
  require play.speed.units.abs() <= play.course.stride.abs() * 1000
  require choice.stride >= play.course.stride.abs()
  claim if result is some(plan) {
    plan.speed == play.speed
      and plan.starts_after(play.position)
      and plan.keeps_speed()
      and plan.course.extent == play.course.extent
      and plan.course.stride.abs() >= play.course.stride.abs()
      and plan.interval >= 1s / 24
  }

  route = play.route()
  course = route.course_for(choice.stride)
  interval = interval_for(choice.stride, play.speed)
  fit = try choice.fit.start_later(video, budget, course, interval, play.schedule_for(course, held))
  route.plan_for(Choice { ..choice, fit }, is_slowed: true)
}

fn SlowedPlay.route(self) -> Route {
  Route { speed: @speed, position: @position, extent: @course.extent }
}

// What `course` has to keep to, if it takes the place of the play's own.
fn SlowedPlay.schedule_for(self, course: Course, held: Memory) -> Schedule {
  time_left = @time_left.map(time => time + delay(@course, course.next, @speed)) else 0s
  Schedule { held, time_left }
}

// How much later than the course's next frame `frame` is due, if it's shown in that one's place. A
// wider stride may have a multiple that comes before it, which isn't shown any sooner.
pub fn delay(course: Course, frame: Int, speed: Speed) -> Duration {
  interval_for(max((frame - course.next) * course.stride.sign(), 0), speed)
}

// Where a play goes and how fast, whatever its stride.
data Route { speed: Speed, position: Frame, extent: Extent }

// A stride that a play can keep up, and what it takes to.
pub data Choice { stride: Int, fit: Fit } where 0 < stride <= max_stride

// Returns the first stride, from `shortest` up, that fits the key frames and passes its rehearsal.
fn Route.choose_stride(self, shortest: Int, rehearse_one: fn(Course, Duration) -> Fit?) -> Choice {
  var stride = shortest
  loop {
    // A stride that's longer than the video always passes, so the search gets no further.
    invariant shortest <= stride and if shortest <= max_stride { stride <= max_stride }

    if fits_key_frames(stride)
        and rehearse_one(@course_for(stride), interval_for(stride, @speed)) is some(fit) {
      return Choice { stride, fit }
    }

    stride += 1
  }
}

// The multiples of `stride` that the play has yet to pass.
fn Route.course_for(self, stride: Int) -> Course {
  Course { ..course_after(@position, stride * @speed.units.sign()), extent: @extent }
}

fn Route.plan_for(self, choice: Choice, is_slowed: Bool) -> Plan {
  share = Share { least: choice.fit.least_room, is_slowed }
  Plan {
    speed: @speed,
    course: Course { ..@course_for(choice.stride), share },
    interval: interval_for(choice.stride, @speed),
    head_start: choice.fit.head_start,
  }
}
