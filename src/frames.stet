// Which frames depend on which. The pattern is the same in every video:
//
//     frame  0  1  2  3  4  5  6  7  8  …  44 45 46 47 48
//            K  b  B  b  A  b  B  b  A  …  A  b  B  b  K
//
// A key frame (K) stands alone. An anchor (A) is built from the anchor or key frame before it. A B
// is built from the anchors on either side, and a b from its two neighbors.

pub const frames_per_second = 24
pub const key_interval = 48
pub const anchor_interval = 4
pub const max_minutes = 24 * 60
pub const max_frame = max_minutes * 60 * frames_per_second
pub const max_needs = 15  // the most frames that one needs, counting itself

pub type Frame = Int where 0 <= it <= max_frame

// Returns the frames that `frame` is directly built from.
pub fn references(frame: Frame) -> List<Frame> {
  if frame % key_interval == 0 { return [] }
  if frame % anchor_interval == 0 { return [frame - anchor_interval] }
  if frame % 2 == 0 { [frame - 2, frame + 2] } else { [frame - 1, frame + 1] }
}

// Returns all that a player has to hold to show `frame`, in the order that it decodes them. The
// last is `frame` itself.
pub fn needs(frame: Frame) -> List<Frame> {
  claim every other: Frame { result.has(other) == is_needed_by(other, frame) }
  claim result.size <= max_needs
  claim never panics
  claim terminates

  key = frame - frame % key_interval
  anchor = frame - frame % anchor_interval
  var needed = List<Frame>()
  for earlier in key..=anchor by anchor_interval { needed.push(earlier) }
  if frame != anchor { needed.extend([anchor + anchor_interval, anchor + 2]) }
  if frame % 2 == 1 { needed.push(frame) }
  needed
}

// Returns the first and last frames that need `frame`. All those between them do too, so a run
// through the video in either direction never has to be sent a frame twice.
pub fn users(frame: Frame) -> (Int, Int) {
  if frame % anchor_interval == 0 {
    return (frame - anchor_interval + 1, frame - frame % key_interval + key_interval - 1)
  }

  if frame % 2 == 0 { (frame - 1, frame + 1) } else { (frame, frame) }
}

pub fn is_needed_by(frame: Frame, shown: Frame) -> Bool {
  (first, last) = users(frame)
  first <= shown <= last
}

// The multiples of such a stride land on the frames that depend on the fewest others.
pub fn fits_key_frames(stride: Int) -> Bool {
  key_interval % stride == 0 or stride % key_interval == 0
}
