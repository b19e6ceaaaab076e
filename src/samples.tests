// The videos, speeds and rates that several modules' tests try.
import random
import ./budget { Budget }
import ./frames { Frame }
import ./link { Link }
import ./planner
import ./speed { Speed }
import ./video { FrameSize, Video }

pub const minute = video.make_up(1, 1)
pub const three_minutes = video.make_up(3, 1)
pub const plenty = 1_000_000  // bytes of memory

// Twenty seconds in which any frame may be tiny or huge, as no real match has.
pub fn wild_video(edit rng: random.Rng) -> Video {
  huge_share = rng.below(30)
  Video(
    List.filled_by(
      481,
      _ => FrameSize(rng.between(250, if rng.below(100) < huge_share { 30_000 } else { 600 })),
    )
  )
}

pub fn draw_speed(edit rng: random.Rng, speeds: [Speed]) -> Speed { speeds[rng.below(speeds.size)] }

// Returns the least number from `low` to `high` that passes `is_enough`, as `high` has to.
pub fn least_where(take low: Int, take high: Int, is_enough: fn(Int) -> Bool) -> Int {
  while low < high {
    middle = (low + high) / 2
    if is_enough(middle) { high = middle } else { low = middle + 1 }
  }

  high
}

// Returns the least rate at which a play gets the stride that it does at `high`. A slip in a plan
// would show there.
pub fn tight_rate(
  video: Video,
  memory: Int,
  position: Frame,
  speed: Speed,
  end: Frame?,
  high: Int,
) -> Int {
  stride = stride_for(video, Budget { link: Link(high), memory }, position, speed, end)
  least_where(1, high, rate => {
    stride_for(video, Budget { link: Link(rate), memory }, position, speed, end) <= stride
  })
}

// The stride that `playing` would give.
pub fn stride_for(video: Video, budget: Budget, position: Frame, speed: Speed, end: Frame?) -> Int {
  planner.plan(video, budget, position, speed, end).course.stride.abs()
}
