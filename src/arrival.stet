// Puts the claims on single calls of a session together, to prove that what a player waits for does
// come. Nothing here is part of the server: these loops stand in for a connection that keeps
// running, and that oversleeps each wait by `lateness`.
import ./command { Direction }
import ./frames { Frame }
import ./session { Session }
import ./video { Video }

// Runs the session until it shows a frame, or returns none if its play ends instead.
pub fn next_shown(
  edit session: Session,
  video: Video,
  edit now: Duration,
  lateness: Duration,
) -> Frame? {
  proved require session.is_sound(video) and not session.is_still() and lateness >= 0s
  claim terminates
  claim never panics
  claim session.is_sound(video) and session.is_ready()

  // A step's, a seek's or a `shot`'s frame always arrives.
  claim if old session.awaited() is some(target) { result == target and session.position == target }

  // So does a loop's next, since a loop never ends.
  claim if old session.is_looping() {
    result is not none and session.is_looping() and not session.is_still()
  }

  loop {
    invariant session.is_sound(video) and not session.is_still()
    invariant session.awaited() == old session.awaited()
    decreases (session.messages_left(video), max(session.wakes_at().micros() - now.micros(), 0))

    match session.next(video, now) {
      :send(:show(frame)) => return frame
      :send(:ended(_)) => return none
      :send(_) => {}
      :wait_until(time) => now = time + lateness
      :idle => panic("a session always works on its command")
    }
  }
}

// Steps until a step is refused, and returns the frames that were shown.
pub fn step_to_the_end(
  take session: Session,
  video: Video,
  direction: Direction,
  take now: Duration,
  lateness: Duration,
) -> List<Frame> {
  proved require session.is_sound(video) and session.is_ready() and lateness >= 0s
  claim terminates
  claim never panics

  // Single stepping visits every frame exactly once in the chosen direction.
  spec start = old session.position
  claim result.size == if direction is :forward { video.frame_count() - 1 - start } else { start }
  claim every count, frame in result {
    frame == if direction is :forward { start + 1 + count } else { start - 1 - count }
  }

  var shown = List<Frame>()
  loop {
    invariant session.position
      == if direction is :forward { start + shown.size } else { start - shown.size }

    decreases video.frame_count() - shown.size

    session.obey(video, :step(direction), now)
    if session.awaited() is none { return shown }
    shown.push(
      next_shown(edit session, video, edit now, lateness) else panic("a step never ends a play")
    )
  }
}

// Sends `shot next` until it's refused, and returns the frames that were shown.
pub fn visit_later_shots(
  take session: Session,
  video: Video,
  take now: Duration,
  lateness: Duration,
) -> List<Frame> {
  proved require session.is_sound(video) and session.is_ready() and lateness >= 0s
  claim terminates
  claim never panics

  // It visits every later shot exactly once, in order, and no other.
  spec start = old session.position
  spec skipped = video.shots.size - result.size
  claim skipped >= 0
  claim every index, shot in video.shots { (shot.first > start) == (index >= skipped) }
  claim every count, frame in result { frame == video.shots[skipped + count].first }

  spec passed = video.shots.find_where(shot => shot.first > session.position) else video.shots.size
  var shown = List<Frame>()
  loop {
    invariant passed + shown.size <= video.shots.size
    invariant every count, frame in shown { frame == video.shots[passed + count].first }
    invariant every index, shot in video.shots {
      (shot.first > session.position) == (index >= passed + shown.size)
    }

    decreases video.shots.size - shown.size

    session.obey(video, :shot(:next), now)
    if session.awaited() is none { return shown }
    shown.push(
      next_shown(edit session, video, edit now, lateness) else panic("a seek never ends a play")
    )
  }
}
