import ./frames { needs }
import ./link { Link }
import ./samples { plenty }
import ./speed { Thousandths }
import ./video { FrameSize }

// Ten minutes of 10,000-byte key frames, and other frames of 1,000 bytes.
const steady =
  Video(List.filled_by(14_401, frame => FrameSize(if frame % 48 == 0 { 10_000 } else { 1000 })))

fn plan_for(rate: Int, memory: Int, speed: Speed, position: Frame = 7200) -> Plan {
  plan(steady, Budget { link: Link(rate), memory }, position, speed)
}

fn stride_for(rate: Int, memory: Int, speed: Speed) -> Int {
  plan_for(rate, memory, speed).course.stride
}

test "a fast link gets as many frames as a player can display" {
  speeds: List<Speed> = [0.001, 1, 1.5, 5, -8, 48, 49, -1000]
  expect speeds.map(speed => stride_for(4_000_000, plenty, speed))
    == [1, 1, 2, 6, -8, 48, 96, -1008]
}

test "on a fast link, the stride is the shortest that fits the key frames and the display" {
  strides = [1, 2, 3, 4, 6, 8, 12, 16, 24, 48, 96, 144]
  whole = each(1..=100)
  speed = Speed.of(Thousandths(whole)) else panic("it's in range")
  expect stride_for(4_000_000, plenty, speed) == strides.first_where(stride => stride >= whole)
}

// In two seconds there are 57,000 bytes of frames, 33,000 of even ones, and 21,000 of anchors.
test "a thinner link gets fewer frames, down to key frames that are far apart" {
  strides = [34_000, 28_000, 20_000, 16_000, 13_000, 6000, 3000, 1000].map(
    rate => stride_for(rate, plenty, 1)
  )
  expect strides == [1, 2, 2, 4, 4, 48, 96, 288]
}

test "a busy stretch on the way widens the stride, unless it can be loaded ahead" {
  busy = Video(
    List.filled_by(14_401, frame => FrameSize(if 9000 <= frame < 9240 { 3000 } else { 1000 }))
  )
  budget = Budget { link: Link(34_000), memory: 100_000 }
  expect plan(busy, budget, 0, 1).course.stride > 1
  expect plan(busy, budget, 9300, 1).course.stride == 1
  expect plan(busy, Budget { ..budget, memory: plenty }, 0, 1).course.stride == 1
}

test "only the frames up to a play's end decide its stride" {
  busy =
    Video(List.filled_by(14_401, frame => FrameSize(if 9000 < frame < 9240 { 9000 } else { 1000 })))
  budget = Budget { link: Link(34_000), memory: busy.min_memory }
  strides = [9000, 9240].map(end => plan(busy, budget, 0, 1, end).course.stride)
  expect strides[0] == 1 and strides[1] > 1
  backward = [9264, 9000].map(end => plan(busy, budget, 14_400, -1, end).course.stride)
  expect backward[0] == -1 and backward[1] < -1
}

test "the interval keeps the speed" {
  expect plan_for(4_000_000, plenty, 0.25).interval == 166_666us
  expect plan_for(3000, plenty, -1).interval == 4s
}

test "there's a plan for the most extreme requests" {
  speed: Speed = each(0.001, -0.001, 1_000_000, -1_000_000)
  chosen = plan_for(each(1, 4_000_000), steady.min_memory, speed, each(0, 1, 14_399, 14_400))
  expect chosen.course.stride.sign() == speed.units.sign() and chosen.head_start >= 1
}

// A memory with all that the frames from 7201 to `last` need.
fn holding(last: Frame) -> Memory {
  var held = Memory(plenty)
  for shown in 7201..=last {
    for frame in needs(shown) {
      if held.has_whole(frame) { continue }
      held.record(:keep(frame, steady.size_of(frame)))
      held.record(:piece(frame, 0, steady.bytes_of(frame, 0, steady.size_of(frame))))
    }
  }

  held
}

// Returns the stride for the rest of a play from 7200 to `end`, and whether it has to buffer.
fn slowed_plan_for(
  rate: Int,
  stride: Int,
  held_to: Frame,
  end: Frame,
  left: Duration?,
) -> (Int, Bool) {
  course = Course { next: 7200 + stride, stride, extent: :up_to(end) }
  play = SlowedPlay { speed: 1, position: 7200, course, time_left: left }
  (budget, held) = (Budget { link: Link(rate), memory: plenty }, holding(held_to))
  choice = choose_slowed_stride(steady, budget, held, play, 0)
  chosen = start_slowed_play(steady, budget, held, play, choice) else panic("nothing has moved")
  (chosen.course.stride, chosen.head_start > 0)
}

// A new play gets a stride of 1 at 34,000 bytes a second, 4 at 16,000, and 48 at 6,000.
test slowed_plan_for {
  34_000, 1, 7300, 14_400, 20ms => (1, false)
  34_000, 1, 7200, 14_400, 20ms => (1, true)
  34_000, 1, 7200, 14_400, none => (1, true)
  34_000, 1, 7200, 14_400, 1s   => (1, false)
  34_000, 12, 7300, 14_400, 0s  => (12, false)
  16_000, 1, 7300, 14_400, 20ms => (4, false)
  16_000, 1, 7200, 14_400, 20ms => (4, true)
  6000, 1, 7300, 14_400, 20ms   => (48, false)
  6000, 1, 7300, 7300, -5ms     => (1, false)
  6000, 1, 7300, 7300, none     => (1, false)
  265, 1, 7300, 7300, 20ms      => (1, false)
  263, 1, 7300, 7300, 20ms      => (2, false)
  1, 1, 7300, 7300, 20ms        => (96, false)
}
