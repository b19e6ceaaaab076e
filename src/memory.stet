// The server's account of what's in one player's memory. Every message that a session sends is
// recorded here, and it can only record those that are safe.
import ./frames { Frame, anchor_interval, needs, references }
import ./wire { Message }

// The room that's set aside for a frame, and how much of that has been sent.
pub data Slot { size: Int, sent: Int }

pub type Memory {
  pub readonly capacity: Size,
  pub readonly slots: Map<Frame, Slot> = Map(),
  used: Int = 0,
}
  claim @used == @slots.values().sum(slot => slot.size)
  claim every _, slot in @slots { 0 <= slot.sent <= slot.size }

  // The player's memory is never exceeded.
  claim @slots.values().sum(slot => slot.size) <= @capacity

pub fn Memory.new(capacity: Size) -> Memory { Memory { capacity } }

pub fn Memory.has_room_for(self, size: Int) -> Bool { @used + size <= @capacity }

pub fn Memory.has_whole(self, frame: Frame) -> Bool {
  @slots.get(frame) is some(slot) and slot.sent == slot.size
}

pub fn Memory.can_show(self, frame: Frame) -> Bool {
  needs(frame).all(needed => @has_whole(needed))
}

// Whether the player could obey `message`.
pub spec fn Memory.allows(self, message: Message) -> Bool {
  match message {
    :keep(frame, size) => {
      not @slots.has(frame) and 0 < size <= @capacity - @slots.values().sum(slot => slot.size)
    }
    :piece(frame, offset, bytes) => {
      @slots.get(frame) is some(slot) and offset == slot.sent and offset + bytes.size <= slot.size
    }
    :show(frame) => @can_show(frame)
    :drop(frame) => @slots.has(frame)
    :answer(_) | :ended(_) => true
  }
}

pub fn Memory.record(edit self, message: Message) {
  proved require @allows(message)

  match message {
    :keep(frame, size) => {
      @slots[frame] = Slot { size, sent: 0 }
      @used += size
    }
    :piece(frame, _, bytes) => @slots[frame].sent += bytes.size
    :drop(frame) => {
      @used -= @slots[frame].size
      @slots.swap_remove(frame)
    }
    :show(_) | :answer(_) | :ended(_) => {}
  }
}
