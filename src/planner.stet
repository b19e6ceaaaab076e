// Chooses the frames for a `play`: the closest even spacing that the link and the memory can keep
// up with, all the way to its end. For a `loop`, it's the closest that can be loaded all at once.
import ./course { Course, Extent, max_stride }
import ./frames { Frame, frames_per_second, is_needed_by, key_interval, needs }
import ./lap { Lap }
import ./link { Link }
import ./memory { Memory }
import ./share { Share }
import ./video { Video, min_frame_size }
import ./wire { drop_size, max_keep_size, piece_overhead, show_size }

pub type Thousandths = Decimal(3)

// A multiple of the normal speed, which is negative to go backward.
pub type Speed = Thousandths where it != 0 and -1_000_000 <= it <= 1_000_000

// Once its first frame is loaded, a run may go on loading for this long before it starts.
pub const max_buffering = 3s

// A loop's frames may add up to what the link carries in this many seconds.
const max_loop_seconds = 30

pub data Plan {
  speed: Speed,
  course: Course,
  interval: Duration,  // the time from one show to the next
  head_start: Int,     // how many frames to load before the first show, if memory allows
}

// Whether this plays from `position`: it shows the multiples of its stride in its speed's
// direction, from the first that's beyond `position`.
pub spec fn Plan.starts_after(self, position: Frame) -> Bool {
  spacing = if @speed > 0 { Int(@course.stride) } else { -@course.stride }
  distance = if @speed > 0 { @course.next - position } else { position - @course.next }
  @course.extent is not :around(_)
    and @course.loaded == 0
    and 0 < distance <= spacing
    and @course.next % spacing == 0
}

// Whether it has its speed's interval, and at most 24 shows a second.
pub spec fn Plan.keeps_speed(self) -> Bool {
  is_interval(@interval, @course.stride.abs(), @speed)
    and @speed.units.abs() <= @course.stride.abs() * 1000
}

// Whether `interval` is stride / (24 × speed) seconds, rounded down to a microsecond.
pub spec fn is_interval(interval: Duration, stride: Int, speed: Speed) -> Bool {
  frames_in_1000s = 24 * speed.units.abs()
  micros = interval.micros()
  micros * frames_in_1000s <= stride * 1_000_000_000 < (micros + 1) * frames_in_1000s
}

// What a plan has to fit.
pub data Budget { link: Link, memory: Int }

// With an `end`, it's planned as if the video ended at that frame.
pub fn plan(
  video: Video,
  budget: Budget,
  position: Frame,
  speed: Speed,
  end: Frame? = none,
) -> Plan {
  require budget.memory >= video.min_memory
  claim result.speed == speed and result.starts_after(position) and result.keeps_speed()
  claim result.course.end() == end

  // Shows are never due faster than a player can display them.
  claim result.interval >= 1s / 24

  extent: Extent = if end is some(frame) { :up_to(frame) } else { :whole_video }

  // With a shorter stride, there would be more frames than a player can display.
  var stride = speed.units.abs().ceil_div(1000)
  loop {
    invariant speed.units.abs() <= stride * 1000 and stride <= max_stride

    if fits_key_frames(stride) {
      course = Course { ..course_after(position, stride * speed.units.sign()), extent }
      interval = interval_for(stride, speed)
      if head_start_for(video, budget, course, interval) is some(head_start)
          and least_room(video, budget, course, interval) is some(least) {
        share = Share { least }
        return Plan { speed, course: Course { ..course, share }, interval, head_start }
      }
    }

    stride += 1
  }
}

// A play whose link has slowed. Its course's next frame is due in `time_left`, unless that only
// waits to be loaded.
pub data Progress { speed: Speed, position: Frame, course: Course, time_left: Duration? }

// The multiples of `stride` that the play has yet to pass.
fn Progress.course_for(self, stride: Int) -> Course {
  Course { ..course_after(@position, stride * @speed.units.sign()), extent: @course.extent }
}

// A stride that the rest of a play can keep up once it has started, if it may load ahead into
// `least` bytes. That stays true as the play moves on.
pub data Proposal { stride: Int, least: Int } where 0 < stride <= max_stride

// The slow half of planning the rest of a play, which looks at all of it. Returns the shortest
// stride above `too_short` that's no shorter than the play had, and that either keeps its schedule
// or would do for a new play.
pub fn propose(
  video: Video,
  budget: Budget,
  held: Memory,
  play: Progress,
  too_short: Int,
) -> Proposal {
  require budget.memory >= video.min_memory
  require play.course.extent is not :around(_)

  var stride = max(play.course.stride.abs(), too_short + 1)
  loop {
    if fits_key_frames(stride)
        and restart_for(video, budget, held, play, stride) is not none
        and least_room(video, budget, play.course_for(stride), interval_for(stride, play.speed))
          is some(least) {
      return Proposal { stride, least }
    }

    stride += 1
  }
}

// The quick half, which starts the proposal from where the play has got to by now. The plan has a
// head start of 0 if it keeps the schedule, and is none if the stride no longer has a way to start.
pub fn replan(
  video: Video,
  budget: Budget,
  held: Memory,
  play: Progress,
  proposal: Proposal,
) -> Plan? {
  require budget.memory >= video.min_memory
  require play.course.extent is not :around(_)
  require play.speed.units.abs() <= play.course.stride.abs() * 1000
  require proposal.stride >= play.course.stride.abs()
  claim if result is some(plan) {
    plan.speed == play.speed
      and plan.starts_after(play.position)
      and plan.keeps_speed()
      and plan.course.extent == play.course.extent
      and plan.course.stride.abs() >= play.course.stride.abs()
      and plan.interval >= 1s / 24
  }

  Proposal { stride, least } = proposal
  Plan {
    speed: play.speed,
    course: Course { ..play.course_for(stride), share: Share { least, is_slowed: true } },
    interval: interval_for(stride, play.speed),
    head_start: try restart_for(video, budget, held, play, stride),
  }
}

// The head start with which a play can go on with `stride`, which is 0 if it keeps its schedule.
fn restart_for(video: Video, budget: Budget, held: Memory, play: Progress, stride: Int) -> Int? {
  course = play.course_for(stride)
  interval = interval_for(stride, play.speed)
  time_left = play.time_left.map(time => time + delay(play.course, course.next, play.speed)) else 0s
  if stays_on_time(video, budget, held, course, interval, time_left) { return 0 }
  head_start_for(video, budget, course, interval)
}

// How much later than the course's next frame `frame` is due, if it's shown in that one's place. A
// wider stride may have a multiple that comes before it, which isn't shown any sooner.
pub fn delay(course: Course, frame: Int, speed: Speed) -> Duration {
  interval_for(max((frame - course.next) * course.stride.sign(), 0), speed)
}

// Whether PROTOCOL.md lets a loop from `first` to `last` have the frames of `lap`.
pub spec fn will_do(
  video: Video,
  budget: Budget,
  speed: Speed,
  first: Int,
  last: Int,
  lap: Lap,
) -> Bool {
  (48 % lap.stride == 0 or lap.stride % 48 == 0)
    and speed.units.abs() <= lap.stride * 1000
    and 0 <= lap.lowest - first < lap.stride
    and 0 <= last - lap.highest < lap.stride
    and lap.size_in(video) <= min(budget.memory, 30 * budget.link.rate)
}

// Returns the frames for a loop from `first` to `last`, or none if no stride will do.
pub fn choose_lap(video: Video, budget: Budget, speed: Speed, first: Frame, last: Frame) -> Lap? {
  claim if result is some(lap) { will_do(video, budget, speed, first, last, lap) }
  claim every other: Lap {
    if will_do(video, budget, speed, first, last, other) {
      result is some(lap) and lap.stride <= other.stride
    }
  }

  claim never panics
  claim terminates

  limit = min(budget.memory, max_loop_seconds * budget.link.rate)
  var stride = speed.units.abs().ceil_div(1000)

  // A stride may give two frames where a shorter one gave just one, so that doesn't end the search.
  while stride <= last - first {
    invariant every other: Lap {
      if will_do(video, budget, speed, first, last, other) { stride <= other.stride }
    }

    if fits_key_frames(stride)
        and Lap.between(first, last, stride) is some(lap)
        and lap.fits(video, limit) {
      return lap
    }

    stride = if stride < key_interval { stride + 1 } else { (stride + 1).round_up(key_interval) }
  }

  none
}

// Whether `thinner` is some of the frames of `lap`, and few enough for `link` to carry their shows.
pub spec fn will_carry(link: Link, speed: Speed, lap: Lap, thinner: Lap) -> Bool {
  thinner.stride % lap.stride == 0
    and (48 % thinner.stride == 0 or thinner.stride % 48 == 0 or thinner.stride == lap.stride)
    and 0 <= thinner.lowest - lap.lowest < thinner.stride
    and 0 <= lap.highest - thinner.highest < thinner.stride
    and 11 * 24 * speed.units.abs() <= link.rate * thinner.stride * 1000
}

// Returns as many of a loop's frames as the link can carry the shows of, or none if that isn't two.
// They need nothing that the loop didn't.
pub fn thin_lap(link: Link, speed: Speed, lap: Lap) -> Lap? {
  claim if result is some(thinner) { will_carry(link, speed, lap, thinner) }
  claim every other: Lap {
    if will_carry(link, speed, lap, other) {
      result is some(thinner) and thinner.stride <= other.stride
    }
  }

  claim never panics
  claim terminates

  shortest = (show_size * frames_per_second * speed.units.abs()).ceil_div(link.rate * 1000)
  if lap.stride >= shortest { return lap }
  for stride in shortest..=lap.highest - lap.lowest {
    if stride % lap.stride == 0
        and fits_key_frames(stride)
        and Lap.between(lap.lowest, lap.highest, stride) is some(thinner) {
      return thinner
    }
  }

  none
}

// The time from one show to the next.
pub fn interval_for(stride: Int, speed: Speed) -> Duration {
  claim if 0 < stride <= max_stride { is_interval(result, stride, speed) }

  stride * 1000 * 1s / (frames_per_second * speed.units.abs())
}

// The multiples of such a stride land on the frames that depend on the fewest others.
fn fits_key_frames(stride: Int) -> Bool { key_interval % stride == 0 or stride % key_interval == 0 }

// Returns the multiples of `stride` that lie beyond `position` in its direction.
pub fn course_after(position: Frame, stride: Int) -> Course {
  claim result.stride == stride and result.loaded == 0 and result.next % stride.abs() == 0
  claim if stride > 0 {
    0 < result.next - position <= stride
  } else {
    stride <= result.next - position < 0
  }

  Course { next: (position.floor_div(stride) + 1) * stride, stride }
}

// Loads a course on paper, each frame as soon as there's room for it, as a session does. It only
// goes far enough to see how the course can start, and `least_room` judges the rest.
//
// Times here leave out what the shows themselves take of the link, so show n is due at n * `slot`.
type Rehearsal {
  slot: Duration,
  used: Int = 0,
  shown: Int = 0,
  work: Duration = 0s,             // the link's time for all that's been loaded
  loaded_at: Duration = -forever,  // when it's done, if the link has had to wait for memory
}

fn Rehearsal.new(link: Link, interval: Duration) -> Rehearsal {
  Rehearsal { slot: slot_for(link, interval) }
}

// The link's time for loading, from one show to the next.
fn slot_for(link: Link, interval: Duration) -> Duration { interval - link.time_for(show_size) }

// Whether no later frame can need the loading to begin more than `lead` before the first show. With
// that lead the link has had to wait for memory by now, so an earlier start would gain nothing.
fn Rehearsal.is_settled_by(self, lead: Duration) -> Bool { @work - lead <= @loaded_at }

// Loads what the course's frame at `index` needs, and the one before it didn't. Returns how long
// before the first show the loading has to begin for that frame to be on time, or none if the
// memory makes it late however soon that is.
fn Rehearsal.load(
  edit self,
  video: Video,
  budget: Budget,
  held: Memory,
  course: Course,
  index: Int,
) -> Duration? {
  for frame in needs(course.frame_at(index)) {
    if index > 0 and is_needed_by(frame, course.frame_at(index - 1)) { continue }
    size = video.size_of(frame)
    while @used + size > budget.memory {
      @used -= freed_by_show(video, course, @shown)
      @loaded_at = max(@loaded_at, @shown * @slot)
      @shown += 1
    }

    // Once a frame is missing, any later one that the player holds may be dropped to make room.
    missing = if @work == 0s { size - held.bytes_sent(frame) } else { size }
    time = if missing == 0 { 0s } else { load_time(budget.link, missing) }
    @used += size
    @work += time
    @loaded_at += time
  }

  if @loaded_at > index * @slot { none } else { @work - index * @slot }
}

// Rehearses the course from an empty memory. Returns the least head start with which no show is
// late if `least_room` finds room, or none if there's none.
fn head_start_for(video: Video, budget: Budget, course: Course, interval: Duration) -> Int? {
  claim if not course.reaches(video, course.frame_at(1)) { result is not none }

  // One frame can't be unevenly spaced.
  if not course.reaches(video, course.frame_at(1)) { return 1 }
  var rehearsal = Rehearsal(budget.link, interval), index = 0
  if rehearsal.slot < 0s { return none }

  empty = Memory(0)
  var lead = 0s                     // how much of the work has to come before the first show
  var buffering = List<Duration>()  // the work for each head start that's short enough
  while course.reaches(video, course.frame_at(index)) and not rehearsal.is_settled_by(lead) {
    lead = max(lead, try rehearsal.load(video, budget, empty, course, index))
    max_lead = (buffering.first() else rehearsal.work) + max_buffering
    if rehearsal.work <= max_lead { buffering.push(rehearsal.work) }
    if lead > max_lead { return none }
    index += 1
  }

  (try buffering.find_where(done => done >= lead)) + 1
}

// Rehearses the course from what the player holds. Returns whether no show is late, if the first is
// due in `time_left` and `least_room` finds room.
fn stays_on_time(
  video: Video,
  budget: Budget,
  held: Memory,
  course: Course,
  interval: Duration,
  time_left: Duration,
) -> Bool {
  var rehearsal = Rehearsal(budget.link, interval), index = 0
  while course.reaches(video, course.frame_at(index)) {
    if index > 0 and rehearsal.slot < 0s { return false }
    lead = rehearsal.load(video, budget, held, course, index) else return false
    if rehearsal.work > 0s and lead > time_left { return false }
    if rehearsal.is_settled_by(time_left) { break }
    index += 1
  }

  true
}

// Returns the least memory with which no show is late, given an early enough start, or none if the
// player hasn't that much. It goes back from the course's end, and loads each frame at the last
// moment. Times are as in a Rehearsal.
pub fn least_room(video: Video, budget: Budget, course: Course, interval: Duration) -> Int? {
  claim if not course.reaches(video, course.frame_at(1)) { result is not none }

  // There's always room for the very next frame.
  if not course.reaches(video, course.frame_at(1)) { return 0 }
  slot = slot_for(budget.link, interval)
  last = course.frames_left(video) - 1
  var time = forever, shown = last, least = 0
  var used = needs(course.frame_at(last)).sum(frame => video.size_of(frame))
  for index in reverse 0..=last {
    time = min(time, index * slot)
    for frame in reverse needs(course.frame_at(index)) {
      if index > 0 and is_needed_by(frame, course.frame_at(index - 1)) { continue }
      size = video.size_of(frame)
      time -= load_time(budget.link, size)
      while shown > 0 and (shown - 1) * slot > time {
        shown -= 1
        used += freed_by_show(video, course, shown)
      }

      if used > budget.memory { return none }
      least = max(least, used)
      used -= size
    }
  }

  least
}

// Returns the bytes that the course no longer needs once it has shown its frame at `index`.
fn freed_by_show(video: Video, course: Course, index: Int) -> Int {
  following = course.frame_at(index + 1)
  needs(course.frame_at(index))
    .sum(frame => if is_needed_by(frame, following) { 0 } else { video.size_of(frame) })
}

// The longest that the link can take over a frame: its keep, its pieces, and enough drops of the
// smallest frames to make room for it.
fn load_time(link: Link, size: Int) -> Duration {
  piece_size = link.piece_size()
  rest = size % piece_size
  whole_pieces = size / piece_size * link.piece_time()
  last_piece = if rest == 0 { 0s } else { link.time_for(u16(piece_overhead + rest)) }
  drops = size.ceil_div(min_frame_size) * link.time_for(drop_size)
  link.time_for(max_keep_size) + whole_pieces + last_piece + drops
}
