// The made-up recording: a table of frame sizes and a list of shots, which a seed repeats.
import random
import ./frames {
  Frame, anchor_interval, frames_per_second, key_interval, max_frame, max_minutes, max_needs, needs,
}
import ./shots { Shot, are_in_order, find_shots }

pub const min_frame_size = 250
pub const max_frame_size = 30_000

pub type Minutes = Int where 1 <= it <= max_minutes
pub type FrameSize = u16 where min_frame_size <= it <= max_frame_size

// A video ends on a key frame, so no frame depends on one that's past the end.
pub type Video {
  seed: Int,
  sizes: List<FrameSize>,
  pub readonly shots: List<Shot>,
  pub readonly min_memory: Int,  // the least with which a player can show every frame
} where sizes.size % key_interval == 1 and sizes.size <= max_frame + 1
  claim are_in_order(@shots, @sizes.size)
  claim 0 <= @min_memory <= max_needs * max_frame_size

  // That's enough for any frame, with all that it needs.
  claim every frame in 0..@sizes.size { total_size(@sizes, needs(frame)) <= @min_memory }

spec fn total_size(sizes: [FrameSize], frames: [Frame]) -> Int {
  frames.sum(frame => Int(sizes.get(frame) else 0))
}

pub fn Video.new(take sizes: List<FrameSize>, seed: Int = 0, is_moving: [Bool] = []) -> Video {
  require is_moving.size <= sizes.size

  var min_memory = 0
  for frame in 0..sizes.size {
    min_memory = max(min_memory, needs(frame).sum(needed => Int(sizes[needed])))
  }

  Video { seed, sizes, shots: find_shots(is_moving), min_memory }
}

// Makes up a match. The board is still until a shot scatters the coins, and the frames are larger
// until they come to rest.
pub fn make_up(minutes: Minutes, seed: Int) -> Video {
  var rng = random.new(seed), sizes = List<FrameSize>(), is_moving = List<Bool>(), motion = 0
  for frame in 0..=minutes * 60 * frames_per_second {
    is_strike = rng.below(20 * frames_per_second) == 0
    motion = if is_strike { rng.between(40, 100) } else { max(motion - 1, 0) }
    (still, moving) = usual_sizes(frame)
    usual = still + (moving - still) * motion / 100
    sizes.push(u16(rng.between(usual, usual * 5 / 4)))
    is_moving.push(motion > 0)
  }

  Video(sizes, seed, is_moving)
}

// Returns the frame's size in bytes for a still board, and just after the hardest shot.
fn usual_sizes(frame: Frame) -> (Int, Int) {
  if frame % key_interval == 0 { return (14_000, max_frame_size * 4 / 5) }
  if frame % anchor_interval == 0 { return (1_500, 6_000) }
  if frame % 2 == 0 { (500, 2_000) } else { (min_frame_size, 1_000) }
}

pub fn Video.frame_count(self) -> Int { @sizes.size }

pub fn Video.size_of(self, frame: Frame) -> Int { @sizes[frame] }

// The size of a frame, or 0 if there's no such frame.
pub spec fn Video.bytes_in(self, frame: Frame) -> Int { Int(@sizes.get(frame) else 0) }

pub proof fn every_frame_fits(video: Video, frame: Frame) {
  require video.has(frame)
  claim needs(frame).sum(needed => video.bytes_in(needed)) <= video.min_memory
}

pub fn Video.has(self, frame: Int) -> Bool { 0 <= frame < @sizes.size }

const block_size = 256

// Returns part of a frame, which is noise. Each block has its own generator, so that a piece can be
// made without the ones before it.
pub fn Video.bytes_of(self, frame: Frame, offset: Size, size: Size) -> List<u8> {
  claim result.size == size

  var blocks = List<u8>()
  for block in offset / block_size..(offset + size).ceil_div(block_size) {
    var rng = random.stream(@seed, frame * max_frame_size + block)
    blocks.append(rng.bytes(block_size))
  }

  start = offset % block_size
  blocks[start..start + size]
}
