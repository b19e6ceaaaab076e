// Turns a line into an order that the session can obey at once. Planning looks at the rest of the
// video, which is too slow to do here, so it's handed to the caller to do on another thread.
part of session

// A line that's ready to obey.
pub type Order =
  | seek(frame: Int)
  | step(Direction)
  | shot(ShotName)
  | play(Plan)
  | play_to_nowhere(Speed, end: Int)
  | loop_frames(Speed, first: Int, last: Int)
  | loop_shot(Speed)
  | pause
  | rate(StatedRate, Plan?)  // It has a plan if there's a play that it slows.
  | mistyped

// How far the preparing of a line has got.
pub type Preparation =
  | ready(Order)
  // The plan starts from the frame that was shown last, so nothing may be shown until it's obeyed.
  | needs_plan(PlayRequest)
  // The play goes on during the search, and `Session.resume_preparing` takes what that finds.
  | needs_search(StatedRate, Search)

pub data PlayRequest { budget: Budget, position: Frame, speed: Speed, end: Frame? }

pub fn PlayRequest.plan(self, video: Video) -> Plan {
  claim @is_met_by(result)

  planner.plan(video, @budget, @position, @speed, @end)
}

// `line` is none if it wasn't a command.
pub fn Session.prepare(self, video: Video, line: Command?, now: Duration) -> Preparation {
  claim @is_preparing(video, line, result)

  given = line else return :ready(:mistyped)
  match given {
    :seek(frame) => :ready(:seek(frame))
    :step(direction) => :ready(:step(direction))
    :shot(name) => :ready(:shot(name))
    :loop_frames(speed, first, last) => :ready(:loop_frames(speed, first, last))
    :loop_shot(speed) => :ready(:loop_shot(speed))
    :pause => :ready(:pause)
    :rate(stated) => @prepare_rate(stated, now)
    :play(speed, some(end)) if not video.has(end) => :ready(:play_to_nowhere(speed, end))
    :play(speed, end) =>
      :needs_plan(PlayRequest { budget: @budget(), position: @position, speed, end })
  }
}
