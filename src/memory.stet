// The server's account of what's in one player's memory. Every message that a session sends is
// recorded here, and it can only record those that are safe.
part proofs/memory

import ./frames { Frame, anchor_interval, is_needed_by, needs, references }
import ./video { Video, every_frame_fits }
import ./wire { Message }

// The room that's set aside for a frame, and how much of that has been sent.
pub data Slot { size: Int, sent: Int }

pub type Memory {
  pub readonly capacity: Size,
  pub readonly slots: Map<Frame, Slot> = Map(),
  used: Int = 0,
}
  claim @used == @slots.values().sum(slot => slot.size)
  claim every _, slot in @slots { 0 <= slot.sent <= slot.size }

  // The player's memory is never exceeded.
  claim @slots.values().sum(slot => slot.size) <= @capacity

pub fn Memory.new(capacity: Size) -> Memory { Memory { capacity } }

// Whether it holds only frames of `video`, each with room for its real size.
pub spec fn Memory.is_of(self, video: Video) -> Bool {
  every frame, slot in @slots { video.has(frame) and slot.size == video.bytes_in(frame) }
}

pub fn Memory.has_room_for(self, size: Int) -> Bool { @used + size <= @capacity }

pub fn Memory.bytes_sent(self, frame: Frame) -> Int { @slots.get(frame)?.sent else 0 }

// The room that's taken by the frames that pass `is_counted`.
pub fn Memory.bytes_where(self, is_counted: fn(Frame) -> Bool) -> Int {
  claim 0 <= result <= @capacity

  var total = 0
  for frame, slot in @slots {
    invariant 0 <= total <= @slots.values()[..@slots.size - _rest.size()].sum(done => done.size)

    if is_counted(frame) { total += slot.size }
  }

  total
}

pub fn Memory.has_whole(self, frame: Frame) -> Bool {
  @slots.get(frame) is some(slot) and slot.sent == slot.size
}

pub fn Memory.can_show(self, frame: Frame) -> Bool {
  claim result == @has_all_for(frame)
  claim if result { @can_decode(frame) } by { needs_are_enough(self, frame, frame) }

  needs(frame).all(needed => @has_whole(needed))
}

// Whether all that `shown` needs is whole.
pub spec fn Memory.has_all_for(self, shown: Frame) -> Bool {
  every frame: Frame {
    if is_needed_by(frame, shown) { @has_whole(frame) }
  }
}

// Whether every byte of `frame` is there, and the same goes for all that it's built from.
pub spec fn Memory.can_decode(self, frame: Frame) -> Bool {
  decreases decoding_rank(frame)

  @slots.get(frame) is some(slot)
    and slot.sent == slot.size
    and every earlier in references(frame) { @can_decode(earlier) }
}

// A frame ranks above its references, even those that are shown after it.
spec fn decoding_rank(frame: Frame) -> Int {
  if frame % anchor_interval == 0 { frame } else if frame % 2 == 0 { frame + 3 } else { frame + 5 }
}

// Whether the player could obey `message`.
pub spec fn Memory.allows(self, message: Message) -> Bool {
  match message {
    :keep(frame, size) => {
      not @slots.has(frame) and 0 < size <= @capacity - @slots.values().sum(slot => slot.size)
    }
    :piece(frame, offset, bytes) => {
      @slots.get(frame) is some(slot) and offset == slot.sent and offset + bytes.size <= slot.size
    }
    :show(frame) => @can_decode(frame)
    :drop(frame) => @slots.has(frame)
    :answer(_) | :ended(_) => true
  }
}

// Whether this is what the player holds once it has obeyed `message`, if it held `before`.
pub spec fn Memory.follows(self, before: Memory, message: Message) -> Bool {
  added = if message is :keep(..) { 1 } else if message is :drop(_) { -1 } else { 0 }
  @capacity == before.capacity and @slots.size == before.slots.size + added and every other: Frame {
    match message {
      :keep(frame, size) if frame == other => @slots.get(frame) == Slot { size, sent: 0 }
      :piece(frame, offset, bytes) if frame == other => {
        @slots.get(frame) is some(slot)
          and before.slots.get(frame) is some(was)
          and slot.size == was.size
          and slot.sent == offset + bytes.size
      }
      :drop(frame) if frame == other => not @slots.has(frame)
      else => @slots.get(other) == before.slots.get(other)
    }
  }
}

pub fn Memory.record(edit self, message: Message) {
  proved require @allows(message)
  claim @follows(old self, message)

  match message {
    :keep(frame, size) => {
      @slots[frame] = Slot { size, sent: 0 }
      @used += size
    }
    :piece(frame, _, bytes) => @slots[frame].sent += bytes.size
    :drop(frame) => {
      @used -= @slots[frame].size
      @slots.swap_remove(frame)
    }
    :show(_) | :answer(_) | :ended(_) => {}
  }
}
