import random
import ./video { FrameSize }

// Ten minutes of 10,000-byte key frames, and other frames of 1,000 bytes.
const steady =
  Video(List.filled_by(14_401, frame => FrameSize(if frame % 48 == 0 { 10_000 } else { 1000 })))

const plenty = 1_000_000

fn plan_for(rate: Int, memory: Int, speed: Speed, position: Frame = 7200) -> Plan {
  plan(steady, Budget { link: Link(rate), memory }, position, speed)
}

fn stride_for(rate: Int, memory: Int, speed: Speed) -> Int {
  plan_for(rate, memory, speed).course.stride
}

test "a fast link gets as many frames as a player can display" {
  speeds: List<Speed> = [0.001, 1, 1.5, 5, -8, 48, 49, -1000]
  expect speeds.map(speed => stride_for(4_000_000, plenty, speed))
    == [1, 1, 2, 6, -8, 48, 96, -1008]
}

test "on a fast link, the stride is the shortest that fits the key frames and the display" {
  strides = [1, 2, 3, 4, 6, 8, 12, 16, 24, 48, 96, 144]
  whole = each(1..=100)
  speed = Speed.of(Thousandths(whole)) else panic("it's in range")
  expect stride_for(4_000_000, plenty, speed) == strides.first_where(stride => stride >= whole)
}

// In two seconds there are 57,000 bytes of frames, 33,000 of even ones, and 21,000 of anchors.
test "a thinner link gets fewer frames, down to key frames that are far apart" {
  strides = [34_000, 28_000, 20_000, 16_000, 13_000, 6000, 3000, 1000].map(
    rate => stride_for(rate, plenty, 1)
  )
  expect strides == [1, 2, 2, 4, 4, 48, 96, 288]
}

test "a busy stretch on the way widens the stride, unless it can be loaded ahead" {
  busy = Video(
    List.filled_by(14_401, frame => FrameSize(if 9000 <= frame < 9240 { 3000 } else { 1000 }))
  )
  budget = Budget { link: Link(34_000), memory: 100_000 }
  expect plan(busy, budget, 0, 1).course.stride > 1
  expect plan(busy, budget, 9300, 1).course.stride == 1
  expect plan(busy, Budget { ..budget, memory: plenty }, 0, 1).course.stride == 1
}

test "only the frames up to a play's end decide its stride" {
  busy =
    Video(List.filled_by(14_401, frame => FrameSize(if 9000 < frame < 9240 { 9000 } else { 1000 })))
  budget = Budget { link: Link(34_000), memory: busy.min_memory }
  strides = [9000, 9240].map(end => plan(busy, budget, 0, 1, end).course.stride)
  expect strides[0] == 1 and strides[1] > 1
  backward = [9264, 9000].map(end => plan(busy, budget, 14_400, -1, end).course.stride)
  expect backward[0] == -1 and backward[1] < -1
}

test "the interval keeps the speed" {
  expect plan_for(4_000_000, plenty, 0.25).interval == 166_666us
  expect plan_for(3000, plenty, -1).interval == 4s
}

test "a run starts at the first multiple of its stride that's beyond the position" {
  starts = [95, 96, 97].map(
    position => (course_after(position, 48).next, course_after(position, -48).next)
  )
  expect starts == [(96, 48), (144, 48), (144, 96)]
}

test "there's a plan for the most extreme requests" {
  speed: Speed = each(0.001, -0.001, 1_000_000, -1_000_000)
  chosen = plan_for(each(1, 4_000_000), steady.min_memory, speed, each(0, 1, 14_399, 14_400))
  expect chosen.course.stride.sign() == speed.units.sign() and chosen.head_start >= 1
}

const three_minutes = video.make_up(3, 1)

// Rehearses all of a course from an empty memory, and returns the least head start with which no
// show is late. A plan only rehearses the start, and works out the rest backward.
fn plain_head_start(budget: Budget, course: Course, interval: Duration) -> Int? {
  if not course.reaches(three_minutes, course.frame_at(1)) { return 1 }
  var rehearsal = Rehearsal(budget.link, interval), lead = 0s, done = List<Duration>()
  if rehearsal.slot < 0s { return none }
  while course.reaches(three_minutes, course.frame_at(done.size)) {
    lead = max(lead, try rehearsal.load(three_minutes, budget, Memory(0), course, done.size))
    done.push(rehearsal.work)
  }

  count = try done.find_where(work => work >= lead)
  if done[count] - done[0] <= 3s { count + 1 } else { none }
}

test "a plan has the stride, head start and least room that a whole rehearsal gives" (seed: Int) {
  var rng = random.new(seed)
  speeds: List<Speed> = [0.05, 0.3, 1, 1.7, 4, 60, -0.05, -0.3, -1, -1.7, -4, -60]
  speed = speeds[rng.below(speeds.size)]
  link = Link(200 + rng.below(1 << rng.between(10, 17)))
  budget = Budget { link, memory: three_minutes.min_memory + rng.below(1 << rng.between(14, 21)) }
  position = rng.below(4321)
  chosen = plan(three_minutes, budget, position, speed, rng.below(4321))
  Plan { course, interval, head_start, .. } = chosen
  expect plain_head_start(budget, course, interval) == head_start

  for stride in speed.units.abs().ceil_div(1000)..course.stride.abs() {
    if not fits_key_frames(stride) { continue }
    closer = Course { ..course_after(position, stride * speed.units.sign()), extent: course.extent }
    expect plain_head_start(budget, closer, interval_for(stride, speed)) is none
  }

  least = course.share?.least else panic("a play has a share")
  if least < three_minutes.min_memory { return }  // A rehearsal needs room for any one frame.
  expect plain_head_start(Budget { link, memory: least }, course, interval) == head_start
  if least > three_minutes.min_memory {
    expect plain_head_start(Budget { link, memory: least - 1 }, course, interval) is none
  }
}

// A memory with all that the frames from 7201 to `last` need.
fn holding(last: Frame) -> Memory {
  var held = Memory(plenty)
  for shown in 7201..=last {
    for frame in needs(shown) {
      if held.has_whole(frame) { continue }
      held.record(:keep(frame, steady.size_of(frame)))
      held.record(:piece(frame, 0, steady.bytes_of(frame, 0, steady.size_of(frame))))
    }
  }

  held
}

// Returns the stride for the rest of a play from 7200 to `end`, and whether it has to buffer.
fn replan_for(rate: Int, stride: Int, held_to: Frame, end: Frame, left: Duration?) -> (Int, Bool) {
  course = Course { next: 7200 + stride, stride, extent: :up_to(end) }
  play = Progress { speed: 1, position: 7200, course, time_left: left }
  (budget, held) = (Budget { link: Link(rate), memory: plenty }, holding(held_to))
  proposal = propose(steady, budget, held, play, 0)
  chosen = replan(steady, budget, held, play, proposal) else panic("nothing has moved")
  (chosen.course.stride, chosen.head_start > 0)
}

// A new play gets a stride of 1 at 34,000 bytes a second, 4 at 16,000, and 48 at 6,000.
test replan_for {
  34_000, 1, 7300, 14_400, 20ms => (1, false)
  34_000, 1, 7200, 14_400, 20ms => (1, true)
  34_000, 1, 7200, 14_400, none => (1, true)
  34_000, 1, 7200, 14_400, 1s   => (1, false)
  34_000, 12, 7300, 14_400, 0s  => (12, false)
  16_000, 1, 7300, 14_400, 20ms => (4, false)
  16_000, 1, 7200, 14_400, 20ms => (4, true)
  6000, 1, 7300, 14_400, 20ms   => (48, false)
  6000, 1, 7300, 7300, -5ms     => (1, false)
  6000, 1, 7300, 7300, none     => (1, false)
  265, 1, 7300, 7300, 20ms      => (1, false)
  263, 1, 7300, 7300, 20ms      => (2, false)
  1, 1, 7300, 7300, 20ms        => (96, false)
}

fn lap_for(rate: Int, memory: Int, speed: Speed, first: Frame, last: Frame) -> (Int, Int, Int)? {
  lap = try choose_lap(three_minutes, Budget { link: Link(rate), memory }, speed, first, last)
  (lap.stride, lap.lowest, lap.highest)
}

// The frames from 861 to 938 and all that they depend on take 186,915 bytes.
test lap_for {
  1_000_000, 186_915, 1, 861, 938   => (1, 861, 938)
  1_000_000, 186_914, 1, 861, 938   => (2, 862, 938)
  6231, 300_000, -1, 861, 938       => (1, 861, 938)
  6230, 300_000, -1, 861, 938       => (2, 862, 938)
  4000, 300_000, 1, 861, 938        => (4, 864, 936)
  1_000_000, 300_000, 5, 100, 130   => (6, 102, 126)
  1_000_000, 300_000, 1, 0, 4320    => (288, 0, 4320)
  1_000_000, 300_000, 100, 190, 400 => (192, 192, 384)
  1_000_000, 300_000, 4320, 0, 4320 => (4320, 0, 4320)
  1_000_000, 300_000, 1, 4319, 4320 => (1, 4319, 4320)
  1_000_000, 300_000, 1, 60, 50     => none
  1_000_000, 300_000, 1, 50, 50     => none
  1_000_000, 300_000, 60, 50, 60    => none
  1, 300_000, 1, 0, 4320            => none
}

// The rule as it's worded, which tries every stride and follows every reference.
fn plain_lap_for(
  rate: Int,
  memory: Int,
  speed: Speed,
  first: Frame,
  last: Frame,
) -> (Int, Int, Int)? {
  for stride in 1..=last {
    if 48 % stride != 0 and stride % 48 != 0 { continue }
    if 24 * speed.units.abs() > 24 * stride * 1000 { continue }
    shown = List
      .filled_by(last + 1, frame => Frame(frame))
      .filter(frame => frame >= first and frame % stride == 0)
    var needed = Set<Frame>(), waiting = copy shown
    while waiting.pop() is some(frame) {
      if needed.add(frame) { waiting.extend(frames.references(frame)) }
    }

    size = needed.keys().sum(frame => three_minutes.size_of(frame))
    if shown.size >= 2 and size <= memory and size <= 30 * rate {
      return (stride, shown[0], shown[shown.size - 1])
    }
  }

  none
}

test "a loop's stride is the shortest that the rule allows" (seed: Int) {
  var rng = random.new(seed)
  speeds: List<Speed> = [0.001, -0.5, 1, -1, 1.001, 5, -24, 48, 48.001, -100]
  for _ in 0..5 {
    speed = speeds[rng.below(speeds.size)]
    rate = 1 + rng.below(1 << rng.between(9, 17))
    memory = three_minutes.min_memory + rng.below(1 << rng.between(1, 20))
    first = rng.below(4321)
    last = min(max(first - 2, 0) + rng.below(1 << rng.between(2, 12)), 4320)
    expect lap_for(rate, memory, speed, first, last)
      == plain_lap_for(rate, memory, speed, first, last)
  }
}

fn thinned(
  rate: Int,
  speed: Speed,
  stride: Int,
  lowest: Frame,
  highest: Frame,
) -> (Int, Int, Int)? {
  lap = try thin_lap(Link(rate), speed, Lap { stride, lowest, highest })
  (lap.stride, lap.lowest, lap.highest)
}

test thinned {
  264, 1, 1, 861, 938   => (1, 861, 938)
  263, -1, 1, 861, 938  => (2, 862, 938)
  132, 0.5, 1, 861, 938 => (1, 861, 938)
  60, 1, 1, 861, 938    => (6, 864, 936)
  60, 1, 4, 864, 936    => (8, 864, 936)
  6, 1, 1, 861, 938     => (48, 864, 912)
  5, 1, 1, 861, 938     => none
  263, 1, 1, 0, 1       => none
  1, 1, 96, 0, 4320     => (288, 0, 4320)
}
