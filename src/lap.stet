// The frames that a loop repeats, and all that a player has to hold for them.
import ./frames { Frame, anchor_interval, is_needed_by, key_interval, users }
import ./memory { Memory }
import ./video { Video }

// The multiples of `stride` from `lowest` to `highest`. There are at least two.
pub data Lap { stride: Int, lowest: Frame, highest: Frame }
  where 0 < stride <= highest - lowest and lowest % stride == 0 and highest % stride == 0

// Returns the multiples of `stride` from `first` to `last`, or none if there are fewer than two.
pub fn Lap.between(first: Frame, last: Frame, stride: Int) -> Lap? {
  require stride > 0

  lowest = first.round_up(stride)
  highest = last - last % stride
  if lowest < highest { Lap { stride, lowest, highest } } else { none }
}

pub fn Lap.start(self, is_forward: Bool) -> Frame {
  if is_forward { @lowest } else { @highest }
}

pub spec fn Lap.shows(self, frame: Int) -> Bool {
  @lowest <= frame <= @highest and frame % @stride == 0
}

// Whether `frame` is one of the lap's, or one that they depend on.
pub fn Lap.needs(self, frame: Frame) -> Bool {
  claim result == any shown: Frame { @shows(shown) and is_needed_by(frame, shown) }

  (first, last) = users(frame)
  max(first, @lowest).round_up(@stride) <= min(last, @highest)
}

// The bytes of all the frames that the lap needs.
pub spec fn Lap.size_in(self, video: Video) -> Int {
  range_list(0, video.frame_count())
    .sum(frame => if @needs(frame) { video.bytes_in(frame) } else { 0 })
}

pub fn Lap.fits(self, video: Video, limit: Int) -> Bool {
  @bytes_to_send(video, Memory(0), limit) <= limit
}

// Returns how many bytes of the frames that the lap needs aren't in `memory`. It stops counting
// once that's over `limit`, since a lap may be as long as the video.
pub fn Lap.bytes_to_send(self, video: Video, memory: Memory, limit: Int) -> Int {
  // Key frames depend on nothing, so the frames between them needn't be looked at.
  step = if @stride % key_interval == 0 { @stride } else { 1 }
  var total = 0, frame = @lowest - @lowest % key_interval
  while frame < @highest + anchor_interval and video.has(frame) and total <= limit {
    if @needs(frame) { total += video.size_of(frame) - memory.bytes_sent(frame) }
    frame += step
  }

  total
}
