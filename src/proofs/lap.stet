// Lemmas about the size of a lap.
part of lap

// Frames that the lap doesn't need add nothing to what's missing.
proof fn skips_nothing(lap: Lap, video: Video, memory: Memory, from: Int, to: Int) {
  require 0 <= from <= to
  require every frame in from..to { not (video.has(frame) and lap.needs(frame)) }
  claim range_list(0, to).sum(frame => lap.missing_of(video, memory, frame))
    == range_list(0, from).sum(frame => lap.missing_of(video, memory, frame))
}

// A count that stops at `from` is at most the whole, and is all of it if nothing later is needed.
proof fn rest_is_missing(lap: Lap, video: Video, memory: Memory, from: Int) {
  require 0 <= from and memory.is_of(video)

  spec counted = range_list(0, from).sum(frame => lap.missing_of(video, memory, frame))
  claim counted <= lap.size_missing(video, memory)
  claim if from >= lap.highest + anchor_interval or from >= video.frame_count() {
    counted == lap.size_missing(video, memory)
  }

  if from >= video.frame_count() {
    skips_nothing(lap, video, memory, video.frame_count(), from)
  } else if from >= lap.highest + anchor_interval {
    skips_nothing(lap, video, memory, from, video.frame_count())
  }
}

// If a lap fits, then a memory that holds only what the lap needs has room for any more of that.
pub proof fn has_room_for_lap(lap: Lap, memory: Memory, video: Video, frame: Frame) {
  require memory.is_of(video) and lap.size_in(video) <= memory.capacity
  require every held in memory.slots.keys() { lap.needs(held) }
  require video.has(frame) and lap.needs(frame) and not memory.slots.has(frame)
  claim memory.has_room_for(video.size_of(frame))

  spec needed = needed_below(lap, video, video.frame_count())
  has_room_among(memory, video, needed, frame)
}

spec fn needed_below(lap: Lap, video: Video, end: Int) -> List<Frame> {
  decreases end
  claim every frame: Frame {
    result.has(frame) == (frame < end and video.has(frame) and lap.needs(frame))
  }

  claim result.sum(frame => video.bytes_in(frame))
    == range_list(0, end).sum(frame => lap.size_needed(video, frame))

  if end <= 0 { return [] }
  earlier = needed_below(lap, video, end - 1)
  if video.has(end - 1) and lap.needs(end - 1) { earlier + [Frame(end - 1)] } else { earlier }
}

// Some of a lap's frames need no more room than all of them, and are there if all of them are.
pub proof fn thinner_needs_less(lap: Lap, thinner: Lap, video: Video, memory: Memory) {
  require thinner.stride % lap.stride == 0
  require lap.lowest <= thinner.lowest and thinner.highest <= lap.highest
  claim thinner.size_in(video) <= lap.size_in(video)
  claim if lap.is_held_in(memory) { thinner.is_held_in(memory) }

  prove every frame: Frame {
    if thinner.needs(frame) { lap.needs(frame) }
  }
}

// Going from anywhere in a lap, the next multiple of a thinner lap's stride is one of its frames,
// unless its last has been reached.
pub proof fn next_multiple_is_in_lap(
  lap: Lap,
  thinner: Lap,
  position: Int,
  following: Int,
  is_forward: Bool,
) {
  spec distance = if is_forward { following - position } else { position - following }

  require thinner.stride % lap.stride == 0 and following % thinner.stride == 0
  require 0 <= thinner.lowest - lap.lowest < thinner.stride
  require 0 <= lap.highest - thinner.highest < thinner.stride
  require 0 < distance <= thinner.stride
  require if is_forward {
    position >= lap.lowest - lap.stride
  } else {
    position <= lap.highest + lap.stride
  }

  claim thinner.shows(following)
    == if is_forward { position < thinner.highest } else { position > thinner.lowest }

  divides_in_turn(lap.stride, thinner.stride, following)
}

proof fn divides_in_turn(small: Int, large: Int, number: Int) {
  require small > 0 and large > 0 and large % small == 0 and number % large == 0
  claim number % small == 0
}
