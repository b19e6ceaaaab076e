// How fast a play or a loop goes, and how far apart that puts its shows.
import ./course { max_stride }
import ./frames { frames_per_second }

pub type Thousandths = Decimal(3)

// A multiple of the normal speed, which is negative to go backward.
pub type Speed = Thousandths where it != 0 and -1_000_000 <= it <= 1_000_000

// With a shorter stride, there would be more frames than a player can display.
pub fn shortest_stride(speed: Speed) -> Int { speed.units.abs().ceil_div(1000) }

// Whether `interval` is stride / (24 × speed) seconds, rounded down to a microsecond.
pub spec fn is_interval(interval: Duration, stride: Int, speed: Speed) -> Bool {
  frames_in_1000s = 24 * speed.units.abs()
  micros = interval.micros()
  micros * frames_in_1000s <= stride * 1_000_000_000 < (micros + 1) * frames_in_1000s
}

// The time from one show to the next.
pub fn interval_for(stride: Int, speed: Speed) -> Duration {
  claim if 0 < stride <= max_stride { is_interval(result, stride, speed) }

  stride * 1000 * 1s / (frames_per_second * speed.units.abs())
}
