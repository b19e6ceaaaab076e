// Decides which frame to send next, and which to drop to make room for it.
part proofs/course

import ./frames { Frame, is_needed_by, key_interval, max_frame, max_needs, needs, users }
import ./lap { Lap, has_room_for_lap }
import ./memory { Memory, Slot, has_room_when_cleared }
import ./share { Share }
import ./video { Video, max_frame_size }
import ./wire { Message }

// This is longer than any video, so any link can afford it.
pub const max_stride = max_frame + key_interval

// A number of frames, which is negative to go backward.
pub type Stride = Int where it != 0 and -max_stride <= it <= max_stride

// How far a course goes. One that goes around a lap starts over at its end.
pub type Extent = whole_video | up_to(end: Frame) | around(Lap)

// The frames that are to be shown: `next`, and then one every `stride` to the end of the extent.
pub data Course {
  next: Int,
  stride: Stride,
  extent: Extent = :whole_video,
  loaded: Size = 0,      // how many of them, from the front, have all that they need
  share: Share? = none,  // Only a play has one.
}

// Returns the multiples of `stride` that lie beyond `position` in its direction.
pub fn course_after(position: Frame, stride: Int) -> Course {
  claim result.stride == stride and result.loaded == 0 and result.next % stride.abs() == 0
  claim if stride > 0 {
    0 < result.next - position <= stride
  } else {
    stride <= result.next - position < 0
  }

  Course { next: (position.floor_div(stride) + 1) * stride, stride }
}

pub fn Course.frame_at(self, index: Int) -> Int { @next + index * @stride }

// Whether the course gets as far as `frame`.
pub fn Course.reaches(self, video: Video, frame: Int) -> Bool {
  video.has(frame) and match @extent {
    :whole_video => true
    :up_to(end) => if @stride > 0 { frame <= end } else { frame >= end }
    :around(lap) => lap.lowest <= frame <= lap.highest
  }
}

// How many frames a play has left to show.
pub fn Course.frames_left(self, video: Video) -> Int {
  require @extent is not :around(_)

  if not @reaches(video, @next) { return 0 }
  edge = if @stride > 0 { video.frame_count() - 1 } else { 0 }
  end = if @extent is :up_to(frame) and video.has(frame) { frame } else { edge }
  (end - @next) / @stride + 1
}

// The FRAME in `play SPEED to FRAME`.
pub spec fn Course.end(self) -> Int? {
  if @extent is :up_to(end) { Int(end) } else { none }
}

// Whether the frames that are counted as loaded really are.
pub spec fn Course.is_loaded_in(self, memory: Memory, video: Video) -> Bool {
  every index in 0..@loaded {
    frame = @next + index * @stride
    0 <= frame < video.frame_count() and memory.has_all_for(frame)
  }
}

// Whether a loop's next frame, and those that it counts as loaded, are among its lap's, and it has
// all of the memory for them.
pub spec fn Course.keeps_to_its_lap(self) -> Bool {
  :around(lap) = @extent else return true
  @share is none
    and @stride.abs() == lap.stride
    and lap.shows(@next)
    and (@loaded == 0 or lap.lowest <= @next + (@loaded - 1) * @stride <= lap.highest)
}

// Counts the frames that have become ready to show, up to `limit`.
pub fn Course.look_ahead(edit self, memory: Memory, video: Video, limit: Int) {
  proved require @is_loaded_in(memory, video)
  claim never panics
  claim self == Course { ..old self, loaded: @loaded }
  claim @is_loaded_in(memory, video)
  claim if (old self).keeps_to_its_lap() { @keeps_to_its_lap() }
  claim @loaded >= old @loaded
  claim if memory.is_of(video) {
    @loads_left(memory, video) <= (old self).loads_left(memory, video)
  }

  claim @loaded >= limit
    or not @reaches(video, @frame_at(@loaded))
    or not memory.has_all_for(@frame_at(@loaded))

  while @loaded < limit
      and @reaches(video, @frame_at(@loaded))
      and memory.can_show(@frame_at(@loaded)) {
    @loaded += 1
  }
}

// Moves on from a frame that has been shown.
pub fn Course.advance(edit self) {
  proved require @loaded > 0 and 0 <= @next <= max_frame
  claim never panics
  claim @stride == old @stride and @extent == old @extent and @share == old @share
  claim if @extent is :around(lap) and not lap.lowest <= old @next + @stride <= lap.highest {
    @next == lap.start(@stride > 0) and @loaded == 0
  } else {
    @next == old @next + @stride and @loaded == old @loaded - 1
  }

  claim if (old self).keeps_to_its_lap() { @keeps_to_its_lap() }
  claim every memory: Memory {
    every video: Video {
      if (old self).is_loaded_in(memory, video) { @is_loaded_in(memory, video) }
    }
  }

  @next += @stride
  @loaded -= 1
  if @extent is :around(lap) and not lap.lowest <= @next <= lap.highest {
    @next = lap.start(@stride > 0)
    @loaded = 0  // They're all still there, and `look_ahead` counts them again.
  }
}

// Whether `frame` is needed by one of the loaded frames that are waiting to be shown. A loop waits
// on all that its lap needs, even the frames that it has yet to count as loaded.
fn Course.is_waiting_on(self, frame: Frame) -> Bool {
  claim if @extent is :around(lap) { result == lap.needs(frame) } else { @loaded > 0 or not result }
  claim every index in 0..@loaded {
    shown = @next + index * @stride
    if @keeps_to_its_lap() and 0 <= shown <= max_frame and is_needed_by(frame, shown) { result }
  }

  if @extent is :around(lap) {
    proof if @keeps_to_its_lap() { loaded_are_in_lap(self, lap) }
    return lap.needs(frame)
  }

  @first_to_need(frame) is some(index) and index < @loaded
}

// Whether `frame` is needed by any of the frames that are left to show.
fn Course.will_need(self, video: Video, frame: Frame) -> Bool {
  proved require video.has(@next)
  claim never panics

  @first_to_need(frame) is some(index) and @reaches(video, @frame_at(index))
}

// The index of the first frame that would need `frame`, if the course had no end.
fn Course.first_to_need(self, frame: Frame) -> Int? {
  (first, last) = users(frame)
  (near, far) = if @stride > 0 {
    (first - @next, last - @next)
  } else {
    (@next - last, @next - first)
  }

  // This is asked of every frame that's held, and most don't need the division.
  if far < 0 { return none }
  if @stride.abs() == 1 { return max(near, 0) }
  index = max(near.ceil_div(@stride.abs()), 0)
  if index * @stride.abs() <= far { index } else { none }
}

// Returns the next instruction toward the first frame that isn't loaded. It's none if there's no
// such frame, or no room until another has been shown. Frames stay until their room is wanted,
// since a viewer often goes back over the same shot. `seen` has the frames that were shown on the
// way here, and those that they depend on.
pub fn Course.next_load(
  self,
  memory: Memory,
  video: Video,
  piece_size: Size,
  seen: Set<Frame>,
) -> Message? {
  proved require @is_loaded_in(memory, video) and memory.is_of(video)
  claim never panics
  claim if result is some(message) {
    memory.allows(message) and message is :keep(..) | :piece(..) | :drop(_)
  }

  claim if result is some(:keep(frame, size)) { video.has(frame) and size == video.size_of(frame) }
  claim if result is some(:piece(frame, offset, bytes)) {
    bytes.size <= piece_size and bytes == video.bytes_of(frame, offset, bytes.size)
  }

  // There's always a way to make room for the very next frame.
  claim if @loaded == 0
      and @extent is not :around(_)
      and @reaches(video, @next)
      and not memory.has_all_for(@next)
      and memory.is_of(video)
      and memory.capacity >= video.min_memory {
    result is not none
  }

  // And for all of a lap that fits.
  claim if @extent is :around(lap)
      and @keeps_to_its_lap()
      and @reaches(video, @frame_at(@loaded))
      and not memory.has_all_for(@frame_at(@loaded))
      and memory.is_of(video)
      and lap.size_in(video) <= memory.capacity {
    result is not none
  }

  claim if result is some(message) and piece_size > 0 {
    @reaches(video, @frame_at(@loaded)) and is_progress(message, memory, needs(@frame_at(@loaded)))
  }

  // A frame is never dropped while a loaded one needs it.
  claim if result is some(:drop(frame)) { not @is_waiting_on(frame) }

  target = @frame_at(@loaded)
  if not @reaches(video, target) { return none }
  prove video.has(@next)
  needed = needs(target)
  missing = try needed.find_where(frame => not memory.has_whole(frame))
  frame = needed[missing]
  prove video.has(frame)
  if memory.slots.get(frame) is some(slot) { return next_piece(video, frame, slot, piece_size) }

  size = video.size_of(frame)
  is_over_share = @would_exceed_share(memory, video, size)
  if is_over_share and @can_put_off(memory, needed[..missing], size) { return none }
  if memory.has_room_for(size) { return :keep(frame, size) }

  spare = @spare_frames(memory, needed[..missing])
  proof if spare.is_empty() { has_room_if_none_is_spare(self, memory, video, missing) }
  :drop(try @first_to_go(video, spare, needed, seen, is_over_share))
}

fn next_piece(video: Video, frame: Frame, slot: Slot, piece_size: Size) -> Message {
  size = min(piece_size, slot.size - slot.sent)
  :piece(frame, slot.sent, video.bytes_of(frame, slot.sent, size))
}

// Whether `size` more bytes would take a play over its share. All the held frames that it will need
// count, even those that are left over from earlier commands.
fn Course.would_exceed_share(self, memory: Memory, video: Video, size: Int) -> Bool {
  proved require video.has(@next)

  share = @share else return false
  memory.bytes_where(held => @will_need(video, held)) + size > share.size_in(memory.capacity)
}

// Whether a play can leave a frame of `size` bytes until after its next show, and still have no
// show late. `earlier` has the frames that were loaded before that one, for the same show.
fn Course.can_put_off(self, memory: Memory, earlier: [Frame], size: Int) -> Bool {
  @share is some(share)
    and @loaded > 0
    and memory.bytes_where(held => @is_waiting_on(held) or earlier.has(held)) + size > share.least
}

// The held frames that may be dropped: all but `earlier`, and those that the course is waiting on.
fn Course.spare_frames(self, memory: Memory, earlier: [Frame]) -> List<Frame> {
  memory.slots.keys().filter(held => not @is_waiting_on(held) and not earlier.has(held))
}

// Chooses the frame to drop, which is the furthest away, or in a play, the furthest of the lowest
// standing. One that the frame being loaded needs later, in `needed`, is the last resort. A plan
// counts on that, as it allows time to send such a frame, but no room for it yet.
fn Course.first_to_go(
  self,
  video: Video,
  spare: [Frame],
  needed: [Frame],
  seen: Set<Frame>,
  is_over_share: Bool,
) -> Frame? {
  proved require video.has(@next)

  share = @share else return spare.min_by(held => (needed.has(held), -(held - @next).abs()))

  // A slowed play keeps all that it will need, so that a change of rate has nothing sent again.
  has_surplus = is_over_share and not share.is_slowed
  spare.min_by(held => {
    standing = @standing_of(video, held, seen, has_surplus)
    (needed.has(held), Int(standing), -@distance_to_users(held))
  })
}

// What a held frame is to a play. These make way in the order that they're listed.
type Standing =
  | unwanted  // The play hasn't shown it, and won't need it.
  | surplus  // It will be needed, but the play is over its share, and it would push out shown ones.
  | shown  // It's been shown, and the viewer may well go back over it.
  | to_come  // It will be needed.

fn Course.standing_of(
  self,
  video: Video,
  held: Frame,
  seen: Set<Frame>,
  has_surplus: Bool,
) -> Standing {
  proved require video.has(@next)

  if @will_need(video, held) {
    if has_surplus { :surplus } else { :to_come }
  } else {
    if seen.has(held) { :shown } else { :unwanted }
  }
}

// By this measure, a frame is never further from the next show than one that's built from it.
fn Course.distance_to_users(self, frame: Frame) -> Int {
  (first, last) = users(frame)
  max(first - @next, @next - last)
}
