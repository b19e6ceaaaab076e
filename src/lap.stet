// The frames that a loop repeats, and all that a player has to hold for them.
part proofs/lap

import ./frames { Frame, anchor_interval, is_needed_by, key_interval, users }
import ./memory { Memory, has_room_among }
import ./video { Video, max_frame_size }

// The multiples of `stride` from `lowest` to `highest`. There are at least two.
pub data Lap { stride: Int, lowest: Frame, highest: Frame }
  where 0 < stride <= highest - lowest and lowest % stride == 0 and highest % stride == 0

// Returns the multiples of `stride` from `first` to `last`, or none if there are fewer than two.
pub fn Lap.between(first: Frame, last: Frame, stride: Int) -> Lap? {
  require stride > 0
  claim if result is some(lap) {
    lap.stride == stride and 0 <= lap.lowest - first < stride and 0 <= last - lap.highest < stride
  } else {
    every lap: Lap {
      not (lap.stride == stride and first <= lap.lowest and lap.highest <= last)
    }
  }

  lowest = first.round_up(stride)
  highest = last - last % stride
  if lowest < highest { Lap { stride, lowest, highest } } else { none }
}

pub fn Lap.start(self, is_forward: Bool) -> Frame {
  if is_forward { @lowest } else { @highest }
}

pub spec fn Lap.shows(self, frame: Int) -> Bool {
  @lowest <= frame <= @highest and frame % @stride == 0
}

// Whether `frame` is one of the lap's, or one that they depend on.
pub fn Lap.needs(self, frame: Frame) -> Bool {
  claim result == any shown: Frame { @shows(shown) and is_needed_by(frame, shown) }

  (first, last) = users(frame)
  earliest = max(first, @lowest).round_up(@stride)
  prove if earliest <= min(last, @highest) { @shows(earliest) and is_needed_by(frame, earliest) }
  earliest <= min(last, @highest)
}

// Whether the player could show any of the lap's frames.
pub spec fn Lap.is_held_in(self, memory: Memory) -> Bool {
  every shown: Frame {
    if @shows(shown) { memory.has_all_for(shown) }
  }
}

// The bytes of all the frames that the lap needs.
pub spec fn Lap.size_in(self, video: Video) -> Int {
  range_list(0, video.frame_count()).sum(frame => @size_needed(video, frame))
}

spec fn Lap.size_needed(self, video: Video, frame: Int) -> Int {
  if video.has(frame) and @needs(frame) { video.bytes_in(frame) } else { 0 }
}

// The same, but for the bytes that are already in `memory`.
pub spec fn Lap.size_missing(self, video: Video, memory: Memory) -> Int {
  range_list(0, video.frame_count()).sum(frame => @missing_of(video, memory, frame))
}

spec fn Lap.missing_of(self, video: Video, memory: Memory, frame: Int) -> Int {
  if video.has(frame) and @needs(frame) {
    video.bytes_in(frame) - memory.bytes_sent(frame)
  } else {
    0
  }
}

pub fn Lap.fits(self, video: Video, limit: Int) -> Bool {
  claim result == (@size_in(video) <= limit)

  @bytes_to_send(video, Memory(0), limit) <= limit
}

// Returns how many bytes of the frames that the lap needs aren't in `memory`. It stops counting
// once that's over `limit`, since a lap may be as long as the video.
pub fn Lap.bytes_to_send(self, video: Video, memory: Memory, limit: Int) -> Int {
  proved require memory.is_of(video)
  claim if result <= limit {
    result == @size_missing(video, memory)
  } else {
    @size_missing(video, memory) > limit
  }

  claim 0 <= result and @size_missing(video, memory) <= @size_in(video)
  claim never panics
  claim terminates

  // Key frames depend on nothing, so the frames between them needn't be looked at.
  step = if @stride % key_interval == 0 { @stride } else { 1 }
  var total = 0, frame = @lowest - @lowest % key_interval
  proof skips_nothing(self, video, memory, 0, frame)
  while frame < @highest + anchor_interval and video.has(frame) and total <= limit {
    invariant frame >= 0 and frame % step == 0
    invariant 0 <= total <= frame * max_frame_size
    invariant total == range_list(0, frame).sum(done => @missing_of(video, memory, done))

    proof skips_nothing(self, video, memory, frame + 1, frame + step)
    if @needs(frame) { total += video.size_of(frame) - memory.bytes_sent(frame) }
    frame += step
  }

  proof rest_is_missing(self, video, memory, frame)
  total
}
