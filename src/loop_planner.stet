// Chooses the frames for a `loop`: the closest even spacing that can be loaded all at once. It
// thins them if the link later slows too much for even their shows.
import ./budget { Budget }
import ./frames { Frame, fits_key_frames, frames_per_second, key_interval }
import ./lap { Lap }
import ./link { Link }
import ./speed { Speed, shortest_stride }
import ./video { Video }
import ./wire { show_size }

// A loop's frames may add up to what the link carries in this many seconds.
const max_loop_seconds = 30

// Whether PROTOCOL.md lets a loop from `first` to `last` have the frames of `lap`.
pub spec fn will_do(
  video: Video,
  budget: Budget,
  speed: Speed,
  first: Int,
  last: Int,
  lap: Lap,
) -> Bool {
  (48 % lap.stride == 0 or lap.stride % 48 == 0)
    and speed.units.abs() <= lap.stride * 1000
    and 0 <= lap.lowest - first < lap.stride
    and 0 <= last - lap.highest < lap.stride
    and lap.size_in(video) <= min(budget.memory, 30 * budget.link.rate)
}

// Returns the frames for a loop from `first` to `last`, or none if no stride will do.
pub fn choose_lap(video: Video, budget: Budget, speed: Speed, first: Frame, last: Frame) -> Lap? {
  claim if result is some(lap) { will_do(video, budget, speed, first, last, lap) }
  claim every other: Lap {
    if will_do(video, budget, speed, first, last, other) {
      result is some(lap) and lap.stride <= other.stride
    }
  }

  claim never panics
  claim terminates

  limit = min(budget.memory, max_loop_seconds * budget.link.rate)
  var stride = shortest_stride(speed)

  // A stride may give two frames where a shorter one gave just one, so that doesn't end the search.
  while stride <= last - first {
    invariant every other: Lap {
      if will_do(video, budget, speed, first, last, other) { stride <= other.stride }
    }

    if fits_key_frames(stride)
        and Lap.between(first, last, stride) is some(lap)
        and lap.fits(video, limit) {
      return lap
    }

    stride = if stride < key_interval { stride + 1 } else { (stride + 1).round_up(key_interval) }
  }

  none
}

// Whether `thinner` is some of the frames of `lap`, and few enough for `link` to carry their shows.
pub spec fn will_carry(link: Link, speed: Speed, lap: Lap, thinner: Lap) -> Bool {
  thinner.stride % lap.stride == 0
    and (48 % thinner.stride == 0 or thinner.stride % 48 == 0 or thinner.stride == lap.stride)
    and 0 <= thinner.lowest - lap.lowest < thinner.stride
    and 0 <= lap.highest - thinner.highest < thinner.stride
    and 11 * 24 * speed.units.abs() <= link.rate * thinner.stride * 1000
}

// Returns as many of a loop's frames as the link can carry the shows of, or none if that isn't two.
// They need nothing that the loop didn't.
pub fn thin_lap(link: Link, speed: Speed, lap: Lap) -> Lap? {
  claim if result is some(thinner) { will_carry(link, speed, lap, thinner) }
  claim every other: Lap {
    if will_carry(link, speed, lap, other) {
      result is some(thinner) and thinner.stride <= other.stride
    }
  }

  claim never panics
  claim terminates

  shortest = (show_size * frames_per_second * speed.units.abs()).ceil_div(link.rate * 1000)
  if lap.stride >= shortest { return lap }
  for stride in shortest..=lap.highest - lap.lowest {
    if stride % lap.stride == 0
        and fits_key_frames(stride)
        and Lap.between(lap.lowest, lap.highest, stride) is some(thinner) {
      return thinner
    }
  }

  none
}
