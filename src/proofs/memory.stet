// Lemmas about a player's memory.
part of memory

proof fn needs_are_enough(memory: Memory, shown: Frame, frame: Frame) {
  require is_needed_by(frame, shown)
  require every other: Frame {
    if is_needed_by(other, shown) { memory.has_whole(other) }
  }

  claim memory.can_decode(frame)
  decreases decoding_rank(frame)

  prove every earlier in references(frame) { memory.can_decode(earlier) } by {
    needs_are_enough(memory, shown, earlier)
  }
}

// A memory that holds nothing but frames that come before one in `needs` has room for that one.
pub proof fn has_room_when_cleared(memory: Memory, video: Video, shown: Frame, at: Int) {
  require memory.is_of(video) and memory.capacity >= video.min_memory and video.has(shown)
  require 0 <= at < needs(shown).size
  require every held in memory.slots.keys() { needs(shown)[..at].has(held) }
  claim memory.has_room_for(video.size_of(needs(shown)[at]))

  // The least memory holds all that `shown` needs, and what's held is only a part of that.
  every_frame_fits(video, shown)
  spec needed = needs(shown)
  sum_of_some(memory.slots.keys(), needed[..at], video)
  prove memory.used == memory.slots.keys().sum(frame => video.bytes_in(frame))
}

// A memory that's large enough for `all`, and holds no others, has room for another of them.
pub proof fn has_room_among(memory: Memory, video: Video, all: [Frame], frame: Frame) {
  require memory.is_of(video) and all.sum(one => video.bytes_in(one)) <= memory.capacity
  require every held in memory.slots.keys() { all.has(held) }
  require video.has(frame) and all.has(frame) and not memory.slots.has(frame)
  claim memory.has_room_for(video.size_of(frame))

  sum_of_some(memory.slots.keys() + [frame], all, video)
}

// Some of the frames, each taken once, are no larger than all of them.
proof fn sum_of_some(few: [Frame], all: [Frame], video: Video) {
  require every frame in few { all.has(frame) }
  require every j in 0..few.size {
    every i in 0..j { few[i] != few[j] }
  }

  claim few.sum(frame => video.bytes_in(frame)) <= all.sum(frame => video.bytes_in(frame))
  decreases few.size

  if few.last() is some(last) and all.find_where(frame => frame == last) is some(at) {
    sum_of_some(few[..few.size - 1], all.without(at), video)
  }
}
