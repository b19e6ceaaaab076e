// Decides which frame to send next, and which to drop to make room for it.
part proofs/course

import ./frames { Frame, is_needed_by, key_interval, max_frame, max_needs, needs, users }
import ./lap { Lap, has_room_for_lap }
import ./memory { Memory, has_room_when_cleared }
import ./video { Video, max_frame_size }
import ./wire { Message }

// This is longer than any video, so any link can afford it.
pub const max_stride = max_frame + key_interval

// A number of frames, which is negative to go backward.
pub type Stride = Int where it != 0 and -max_stride <= it <= max_stride

// How far a course goes. One that goes around a lap starts over at its end.
pub type Extent = whole_video | up_to(end: Frame) | around(Lap)

// How much of the player's memory a play has for the frames to come: half, or `least` if that's
// more. The rest is left to the frames that it has shown.
pub data Share {
  least: Int,               // the bytes that it has to load ahead into, for no show to be late
  is_slowed: Bool = false,  // whether it has been planned again, for a lower rate
}

// The frames that are to be shown: `next`, and then one every `stride` to the end of the extent.
pub data Course {
  next: Int,
  stride: Stride,
  extent: Extent = :whole_video,
  loaded: Size = 0,      // how many of them, from the front, have all that they need
  share: Share? = none,  // Only a play has one.
}

pub fn Course.frame_at(self, index: Int) -> Int { @next + index * @stride }

// Whether the course gets as far as `frame`.
pub fn Course.reaches(self, video: Video, frame: Int) -> Bool {
  video.has(frame) and match @extent {
    :whole_video => true
    :up_to(end) => if @stride > 0 { frame <= end } else { frame >= end }
    :around(lap) => lap.lowest <= frame <= lap.highest
  }
}

// How many frames a play has left to show.
pub fn Course.frames_left(self, video: Video) -> Int {
  require @extent is not :around(_)

  if not @reaches(video, @next) { return 0 }
  edge = if @stride > 0 { video.frame_count() - 1 } else { 0 }
  end = if @extent is :up_to(frame) and video.has(frame) { frame } else { edge }
  (end - @next) / @stride + 1
}

// The FRAME in `play SPEED to FRAME`.
pub spec fn Course.end(self) -> Int? {
  if @extent is :up_to(end) { Int(end) } else { none }
}

// Whether the frames that are counted as loaded really are.
pub spec fn Course.is_loaded_in(self, memory: Memory, video: Video) -> Bool {
  every index in 0..@loaded {
    frame = @next + index * @stride
    0 <= frame < video.frame_count() and memory.has_all_for(frame)
  }
}

// Whether a loop's next frame, and those that it counts as loaded, are among its lap's, and it has
// all of the memory for them.
pub spec fn Course.keeps_to_its_lap(self) -> Bool {
  :around(lap) = @extent else return true
  @share is none
    and @stride.abs() == lap.stride
    and lap.shows(@next)
    and (@loaded == 0 or lap.lowest <= @next + (@loaded - 1) * @stride <= lap.highest)
}

// Counts the frames that have become ready to show, up to `limit`.
pub fn Course.look_ahead(edit self, memory: Memory, video: Video, limit: Int) {
  proved require @is_loaded_in(memory, video)
  claim never panics
  claim self == Course { ..old self, loaded: @loaded }
  claim @is_loaded_in(memory, video)
  claim if (old self).keeps_to_its_lap() { @keeps_to_its_lap() }
  claim @loaded >= old @loaded
  claim if memory.is_of(video) {
    @loads_left(memory, video) <= (old self).loads_left(memory, video)
  }

  claim @loaded >= limit
    or not @reaches(video, @frame_at(@loaded))
    or not memory.has_all_for(@frame_at(@loaded))

  while @loaded < limit
      and @reaches(video, @frame_at(@loaded))
      and memory.can_show(@frame_at(@loaded)) {
    @loaded += 1
  }
}

// Moves on from a frame that has been shown.
pub fn Course.advance(edit self) {
  proved require @loaded > 0 and 0 <= @next <= max_frame
  claim never panics
  claim @stride == old @stride and @extent == old @extent and @share == old @share
  claim if @extent is :around(lap) and not lap.lowest <= old @next + @stride <= lap.highest {
    @next == lap.start(@stride > 0) and @loaded == 0
  } else {
    @next == old @next + @stride and @loaded == old @loaded - 1
  }

  claim if (old self).keeps_to_its_lap() { @keeps_to_its_lap() }
  claim every memory: Memory {
    every video: Video {
      if (old self).is_loaded_in(memory, video) { @is_loaded_in(memory, video) }
    }
  }

  @next += @stride
  @loaded -= 1
  if @extent is :around(lap) and not lap.lowest <= @next <= lap.highest {
    @next = lap.start(@stride > 0)
    @loaded = 0  // They're all still there, and `look_ahead` counts them again.
  }
}

// Whether `frame` is needed by one of the loaded frames that are waiting to be shown. A loop waits
// on all that its lap needs, even the frames that it has yet to count as loaded.
fn Course.is_waiting_on(self, frame: Frame) -> Bool {
  claim if @extent is :around(lap) { result == lap.needs(frame) } else { @loaded > 0 or not result }
  claim every index in 0..@loaded {
    shown = @next + index * @stride
    if @keeps_to_its_lap() and 0 <= shown <= max_frame and is_needed_by(frame, shown) { result }
  }

  if @extent is :around(lap) {
    proof if @keeps_to_its_lap() { loaded_are_in_lap(self, lap) }
    return lap.needs(frame)
  }

  @first_to_need(frame) is some(index) and index < @loaded
}

// Whether `frame` is needed by any of the frames that are left to show.
fn Course.will_need(self, video: Video, frame: Frame) -> Bool {
  proved require video.has(@next)
  claim never panics

  @first_to_need(frame) is some(index) and @reaches(video, @frame_at(index))
}

// The index of the first frame that would need `frame`, if the course had no end.
fn Course.first_to_need(self, frame: Frame) -> Int? {
  (first, last) = users(frame)
  (near, far) = if @stride > 0 {
    (first - @next, last - @next)
  } else {
    (@next - last, @next - first)
  }

  // This is asked of every frame that's held, and most don't need the division.
  if far < 0 { return none }
  if @stride.abs() == 1 { return max(near, 0) }
  index = max(near.ceil_div(@stride.abs()), 0)
  if index * @stride.abs() <= far { index } else { none }
}

// Returns the next instruction toward the first frame that isn't loaded. It's none if there's no
// such frame, or no room until another has been shown. `seen` has the frames that were shown on the
// way here, and those that they depend on.
pub fn Course.next_load(
  self,
  memory: Memory,
  video: Video,
  piece_size: Size,
  seen: Set<Frame>,
) -> Message? {
  proved require @is_loaded_in(memory, video) and memory.is_of(video)
  claim never panics
  claim if result is some(message) {
    memory.allows(message) and message is :keep(..) | :piece(..) | :drop(_)
  }

  claim if result is some(:keep(frame, size)) { video.has(frame) and size == video.size_of(frame) }
  claim if result is some(:piece(frame, offset, bytes)) {
    bytes.size <= piece_size and bytes == video.bytes_of(frame, offset, bytes.size)
  }

  // There's always a way to make room for the very next frame.
  claim if @loaded == 0
      and @extent is not :around(_)
      and @reaches(video, @next)
      and not memory.has_all_for(@next)
      and memory.is_of(video)
      and memory.capacity >= video.min_memory {
    result is not none
  }

  // And for all of a lap that fits.
  claim if @extent is :around(lap)
      and @keeps_to_its_lap()
      and @reaches(video, @frame_at(@loaded))
      and not memory.has_all_for(@frame_at(@loaded))
      and memory.is_of(video)
      and lap.size_in(video) <= memory.capacity {
    result is not none
  }

  claim if result is some(message) and piece_size > 0 {
    @reaches(video, @frame_at(@loaded)) and is_progress(message, memory, needs(@frame_at(@loaded)))
  }

  // A frame is never dropped while a loaded one needs it.
  claim if result is some(:drop(frame)) { not @is_waiting_on(frame) }

  target = @frame_at(@loaded)
  if not @reaches(video, target) { return none }
  prove video.has(@next)
  needed = needs(target)
  missing = try needed.find_where(frame => not memory.has_whole(frame))
  frame = needed[missing]
  prove video.has(frame)
  if memory.slots.get(frame) is some(slot) {
    size = min(piece_size, slot.size - slot.sent)
    return :piece(frame, slot.sent, video.bytes_of(frame, slot.sent, size))
  }

  // A play loads ahead into half of the memory, counting any frames that it holds for later. Beyond
  // that, it only loads what it has to, for no show to be late.
  size = video.size_of(frame)
  ahead = if @share is none { 0 } else { @bytes_ahead(memory, video) + size }
  if @share is some(share)
      and @loaded > 0
      and ahead > memory.capacity / 2
      and @bytes_in_use(memory, video, needed[..missing]) + size > share.least {
    return none
  }

  if memory.has_room_for(size) { return :keep(frame, size) }

  // Frames stay until their room is wanted, since a viewer often goes back over the same shot.
  // As a last resort, one that the target needs later makes way. A plan counts on that, as it
  // allows time to send that frame, but no room for it yet.
  spare =
    memory.slots.keys().filter(held => not @is_waiting_on(held) and not needed[..missing].has(held))
  proof if @extent is :around(lap)
      and @keeps_to_its_lap()
      and spare.is_empty()
      and memory.is_of(video)
      and lap.size_in(video) <= memory.capacity {
    is_in_lap(self, lap, @loaded)
    prove every one in needed { lap.needs(one) }
    has_room_for_lap(lap, memory, video, frame)
  }

  proof if @loaded == 0
      and @extent is not :around(_)
      and spare.is_empty()
      and memory.is_of(video)
      and memory.capacity >= video.min_memory {
    has_room_when_cleared(memory, video, target, missing)
  }

  share =
    @share else return :drop(try spare.max_by(held => (not needed.has(held), (held - @next).abs())))

  // Frames that are left over from earlier commands may take a play over its share. If they stayed,
  // they would push out all that it shows on the way to them. But a slowed play keeps even those.
  is_over_share = not share.is_slowed and ahead > max(memory.capacity / 2, share.least)
  :drop(try spare.max_by(held => {
    turn = turn_to_go(@will_need(video, held), is_over_share, seen.has(held))
    (not needed.has(held), -turn, @distance_to_users(held))
  }))
}

// In a play, the frames with the lowest turn make way first.
table turn_to_go(is_needed: Bool, is_over_share: Bool, was_seen: Bool) -> Int {
  false | _     | false => 1
  true  | true  | _     => 2
  false | _     | true  => 3
  true  | false | _     => 4
}

// The bytes of the held frames that the course will need.
fn Course.bytes_ahead(self, memory: Memory, video: Video) -> Int {
  proved require memory.is_of(video) and video.has(@next)
  claim 0 <= result <= (1 << 48) * max_frame_size
  claim never panics

  memory.slots.keys().sum(held => if @will_need(video, held) { video.size_of(held) } else { 0 })
}

// The bytes of those that its loaded frames are waiting on, and of `others`.
fn Course.bytes_in_use(self, memory: Memory, video: Video, others: [Frame]) -> Int {
  proved require memory.is_of(video) and video.has(@next)
  claim 0 <= result <= (1 << 48) * max_frame_size
  claim never panics

  memory.slots.keys()
    .sum(held => if @is_waiting_on(held) or others.has(held) { video.size_of(held) } else { 0 })
}

// By this measure, a frame is never further from the next show than one that's built from it.
fn Course.distance_to_users(self, frame: Frame) -> Int {
  (first, last) = users(frame)
  max(first - @next, @next - last)
}
