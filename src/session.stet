// What one player is sent, and when. It never waits or reads the clock: the connection passes in
// the time since the session began.
import ./command { Command }
import ./frames { Frame, frames_per_second }
import ./link { Link, Rate }
import ./loader
import ./memory { Memory }
import ./video { Video }
import ./wire { Answer, Message }

// The most of a player's memory that the server uses, since it has to track each frame there. It
// holds nearly a minute of video.
pub const max_memory = 2 << 20

// A player can't display frames any closer together than this.
pub const refresh = 1s / frames_per_second

// The connection may run this late and then catch up. If it's later, as when the player has stopped
// reading, the schedule is put back instead, so that the link doesn't get a burst.
pub const max_lag = 50ms

type Mode = paused | seeking(target: Frame)

pub type Session {
  link: Link,
  pub readonly memory: Memory,
  pub readonly position: Frame = 0,  // the frame that was shown last
  shown_at: Duration = -refresh,
  mode: Mode,
  answer: Answer?,  // the answer to the last command, until it's sent
}

pub type Next = send(Message) | wait_until(Duration) | idle

// Starts by showing the first frame.
pub fn Session.new(video: Video, stated_rate: Int, stated_memory: Int) -> Session {
  require stated_rate >= 1 and stated_memory >= video.min_memory
  claim result.memory.capacity <= stated_memory and result.memory.slots.is_empty()

  rate: Rate = min(stated_rate, link.max_rate)
  capacity = min(stated_memory, max_memory)
  Session {
    link: Link(rate),
    memory: Memory(capacity),
    mode: :seeking(0),
    answer: :opened(video.frame_count(), rate, capacity),
  }
}

// A command has to wait until the one before it is answered, and its frame is shown.
pub fn Session.is_ready(self) -> Bool { @answer is none and @mode is not :seeking(_) }

pub fn Session.obey(edit self, video: Video, command: Command, now: Duration) {
  require @is_ready()

  @link.idle_until(now)
  match command {
    :seek(target) if video.has(target) => {
      @mode = :seeking(target)
      @answer = :seeking(target)
    }
    :seek(_) => @answer = :refused(:no_such_frame, video.frame_count() - 1)
  }
}

// Returns the next message if it's due, and from then on counts it as sent.
pub fn Session.next(edit self, video: Video, now: Duration) -> Next {
  if @link.free_at > now { return :wait_until(@link.free_at) }
  (due, message) = @choose(video) else return :idle
  if due > now { return :wait_until(due) }

  sent_at = if now - due > max_lag { now } else { due }
  @link.idle_until(sent_at)
  @link.carry(message.size())
  @memory.record(message)
  match message {
    :answer(_) => @answer = none
    :show(frame) => {
      @position = frame
      @shown_at = sent_at
      @mode = :paused
    }
    :keep(..) | :piece(..) | :drop(_) => {}
  }

  :send(message)
}

// Returns the next message, and the time to send it.
fn Session.choose(self, video: Video) -> (Duration, Message)? {
  if @answer is some(answer) { return (@link.free_at, :answer(answer)) }
  :seeking(target) = @mode else return none
  if @memory.can_show(target) {
    return (max(@link.free_at, @shown_at + refresh), :show(target))
  }

  (@link.free_at, try loader.next_load(target, @memory, video, @link.piece_size()))
}
