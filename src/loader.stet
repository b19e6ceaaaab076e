// Decides which frame to send next, and which to drop to make room for it.
import ./frames { Frame, needs }
import ./memory { Memory }
import ./video { Video }
import ./wire { Message }

// Returns the next instruction toward having all that `target` needs, or none if it's all there.
pub fn next_load(target: Frame, memory: Memory, video: Video, piece_size: Size) -> Message? {
  claim if result is some(message) { memory.allows(message) and message is not :show(_) }

  needed = needs(target)
  frame = try needed.first_where(frame => not memory.has_whole(frame))
  if memory.slots.get(frame) is some(slot) {
    size = min(piece_size, slot.size - slot.sent)
    return :piece(frame, slot.sent, video.bytes_of(frame, slot.sent, size))
  }

  if memory.has_room_for(video.size_of(frame)) { return :keep(frame, video.size_of(frame)) }

  // Frames stay until their room is wanted, since a viewer often goes back over the same shot.
  spare = memory.slots.keys().filter(held => not needed.has(held))
  :drop(try spare.max_by(held => (held - target).abs()))
}
