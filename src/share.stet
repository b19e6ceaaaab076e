// How a play divides the player's memory between the frames to come and those that it has shown.

pub data Share {
  least: Int,               // the bytes that it has to load ahead into, for no show to be late
  is_slowed: Bool = false,  // whether it has been planned again, for a lower rate
}

fn half_of(capacity: Size) -> Int { capacity / 2 }

// The bytes for the frames to come: half of the memory, or more if the play needs that.
pub fn Share.size_in(self, capacity: Size) -> Int { max(half_of(capacity), @least) }

pub fn Share.is_over_half_of(self, capacity: Size) -> Bool { @least > half_of(capacity) }
