// What one player is sent, and when. It never waits or reads the clock: the connection passes in
// the time since the session began.
//
// Each line is prepared, which turns it into an order, and then obeyed. Between lines, `next` gives
// the messages as they come due. This file has the state, and the parts have those steps. The terms
// of their claims are in session/spec, apart from the code that they check.
part session/preparing, session/obeying, session/changing_rate, session/sending
part session/spec/state, session/spec/preparing, session/spec/obeying, session/spec/sending

import ./budget { Budget }
import ./command { Command, Direction, StatedRate }
import ./course {
  Course, course_after, is_in_lap, loads_are_not_negative, max_stride, progress_leaves_less,
  whole_lap_is_loaded,
}
import ./expectation { Expectation, Laps, Promise }
import ./frames { Frame, frames_per_second, key_interval, needs }
import ./lap { Lap, next_multiple_is_in_lap, thinner_needs_less }
import ./layout
import ./link { Link, Rate }
import ./loop_planner { will_carry, will_do }
import ./memory { Memory }
import ./planner { Choice, Plan, SlowedPlay }
import ./rehearsal
import ./shots { ShotName }
import ./speed { Speed, interval_for, is_interval }
import ./video { Video }
import ./wire { Answer, Message, rate_size }

// The most of a player's memory that the server uses, since it has to track each frame there. It
// holds nearly a minute of video.
const max_memory = 2 << 20

type Mode =
  | paused
  | seeking   // The course's next frame is shown as soon as it's loaded.
  | stepping  // The same, but another step in this direction is likely to follow.
  | between_steps
  // A play or a loop has yet to begin, or a play to go on at a lower rate, no sooner than `due`.
  | buffering(head_start: Int, interval: Duration, due: Duration?)
  | playing(due: Duration, interval: Duration)

pub type Session {
  pub readonly link: Link,
  pub readonly memory: Memory,
  pub readonly position: Frame = 0,  // the frame that was shown last
  shown_at: Duration = -refresh,
  played_at: Duration = 0s,  // when the latest `playing` was sent
  // The held frames that shows have needed since the latest seek or `shot`.
  seen: Set<Frame> = Set(),
  course: Course = Course { next: 0, stride: 1 },
  mode: Mode,
  speed: Speed = 1,  // of the latest play or loop
  answer: Answer?,   // the answer to the last command, until it's sent

  // What the player has been led to expect.
  pub readonly expected: ProofOnly<Expectation>,
}

// Starts by showing the first frame.
pub fn Session.new(video: Video, stated_rate: Int, stated_memory: Int) -> Session {
  require stated_rate >= 1 and stated_memory >= video.min_memory
  proved require stated_rate >= 1 and stated_memory >= video.min_memory
  claim never panics
  claim result.memory.capacity == min(stated_memory, 2 << 20) and result.memory.slots.is_empty()
  claim result.link.rate == min(stated_rate, 4_000_000)
  claim result.is_sound(video)
    and result.expected == Expectation { frame_count: video.frame_count(), shots: video.shots }

  rate: Rate = min(stated_rate, link.max_rate)
  capacity = min(stated_memory, max_memory)
  Session {
    link: Link(rate),
    memory: Memory(capacity),
    mode: :seeking,
    answer: :opened(video.frame_count(), rate, capacity),
    expected: proof_only(Expectation { frame_count: video.frame_count(), shots: video.shots }),
  }
}

// A command has to wait until the one before it is answered, and its frame is shown.
pub fn Session.is_ready(self) -> Bool { @answer is none and @awaited() is none }

// The frame that a step, a seek or a `shot` has yet to show.
pub fn Session.awaited(self) -> Int? {
  if @mode is :seeking | :stepping { @course.next } else { none }
}

fn Session.budget(self) -> Budget { Budget { link: @link, memory: @memory.capacity } }

fn Session.is_under_way(self) -> Bool { @mode is :buffering(..) | :playing(..) }

// The stride of the play or the loop that's under way, or 0 if there's none.
fn Session.stride(self) -> Int {
  if @is_under_way() { @course.stride.abs() } else { 0 }
}

fn Session.interval(self) -> Duration? {
  if @mode is :buffering(_, interval, _) | :playing(_, interval) { interval } else { none }
}

// When the next show of a play or a loop is due, or none if it only waits to be loaded.
fn Session.next_due(self) -> Duration? {
  match @mode {
    :paused | :seeking | :stepping | :between_steps => none
    :buffering(_, _, due) => due
    :playing(due, _) => due
  }
}
