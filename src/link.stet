// Paces what's sent to one player. Times are measured from the start of its session.
import ./wire { piece_overhead }

// The most that the server sends to one player, in bytes a second. Playing every frame at the
// normal speed takes about a hundredth of it.
pub const max_rate = 4_000_000

pub type Rate = Int where 1 <= it <= max_rate

pub type Link {
  pub readonly rate: Rate,
  pub readonly free_at: Duration = 0s,  // when all that's been sent will have crossed
}

pub fn Link.new(rate: Rate) -> Link { Link { rate } }

// What's been sent still takes its time at the old rate, so a change never makes room for a burst.
pub fn Link.at_rate(self, stated: Int) -> Link {
  require stated >= 1

  Link { ..self, rate: min(stated, max_rate) }
}

// Nothing can overtake a piece, so one should cross in about 20 ms. On a very thin link, pieces
// that small would be mostly headers.
pub fn Link.piece_size(self) -> Int { (@rate / 50).clamp(128, 1400 - piece_overhead) }

pub fn Link.time_for(self, bytes: u16) -> Duration {
  claim result.micros() * @rate >= Int(bytes) * 1_000_000
  claim (result.micros() - 1) * @rate < Int(bytes) * 1_000_000

  (Int(bytes) * 1_000_000).ceil_div(@rate) * 1us
}

pub fn Link.piece_time(self) -> Duration { @time_for(u16(piece_overhead + @piece_size())) }

// Time that the link spends idle can't be saved up for a burst.
pub fn Link.idle_until(edit self, time: Duration) { @free_at = max(@free_at, time) }

pub fn Link.carry(edit self, bytes: u16) { @free_at += @time_for(bytes) }
