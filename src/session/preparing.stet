// Turns a line into an order that the session can obey at once. Planning looks at the rest of the
// video, which is too slow to do here, so it's handed to the caller to do on another thread.
part of session

// A line that's ready to obey.
pub type Order =
  | seek(frame: Int)
  | step(Direction)
  | shot(ShotName)
  | play(Plan)
  | play_to_nowhere(Speed, end: Int)
  | loop_frames(Speed, first: Int, last: Int)
  | loop_shot(Speed)
  | pause
  | rate(StatedRate, Plan?)  // It has a plan if there's a play that it slows.
  | mistyped

// The command that this carries out, or none if the line wasn't one.
pub spec fn Order.command(self) -> Command? {
  match self {
    :seek(frame) => :seek(frame)
    :step(direction) => :step(direction)
    :shot(name) => :shot(name)
    :play(plan) => :play(plan.speed, plan.course.end())
    :play_to_nowhere(speed, end) => :play(speed, end)
    :loop_frames(speed, first, last) => :loop_frames(speed, first, last)
    :loop_shot(speed) => :loop_shot(speed)
    :pause => :pause
    :rate(stated, _) => :rate(stated)
    :mistyped => none
  }
}

// How far the preparing of a line has got.
pub type Preparation =
  | ready(Order)
  // The plan starts from the frame that was shown last, so nothing may be shown until it's obeyed.
  | needs_plan(PlayRequest)
  // The play goes on during the search, and `Session.resume_preparing` takes what that finds.
  | needs_search(StatedRate, Search)

pub data PlayRequest { budget: Budget, position: Frame, speed: Speed, end: Frame? }

pub spec fn PlayRequest.is_met_by(self, plan: Plan) -> Bool {
  plan.speed == @speed
    and plan.course.end() == @end
    and plan.starts_after(@position)
    and plan.keeps_speed()
    and plan.interval >= 1s / 24
}

pub fn PlayRequest.plan(self, video: Video) -> Plan {
  claim @is_met_by(result)

  planner.plan(video, @budget, @position, @speed, @end)
}

// Whether this is on its way to an order for `line` that the session can obey as it is now.
pub spec fn Session.is_preparing(
  self,
  video: Video,
  line: Command?,
  preparation: Preparation,
) -> Bool {
  match preparation {
    :ready(order) => order.command() == line and @can_obey(video, order)
    :needs_plan(request) => line is some(:play(speed, end))
      and request.speed == speed
      and request.end == end
      and (end is not some(frame) or video.has(frame))
      and request.position == @position
      and request.budget == @budget()
    :needs_search(stated, search) => line == :rate(stated)
      and search.budget().link.rate == min(stated, 4_000_000)
      and search.budget().memory == @memory.capacity
  }
}

// Whether any plan in `order` is for this session as it is now.
pub spec fn Session.can_obey(self, video: Video, order: Order) -> Bool {
  match order {
    :play(plan) => plan.starts_after(@position)
      and plan.keeps_speed()
      and plan.interval >= 1s / 24
      and (plan.course.end() is not some(end) or video.has(end))
    :play_to_nowhere(_, end) => not video.has(end)
    :rate(stated, plan) => @is_planned_for(stated, plan)
    :seek(_) | :step(_) | :shot(_) | :loop_frames(..) | :loop_shot(_) | :pause | :mistyped => true
  }
}

// `line` is none if it wasn't a command.
pub fn Session.prepare(self, video: Video, line: Command?, now: Duration) -> Preparation {
  claim @is_preparing(video, line, result)

  given = line else return :ready(:mistyped)
  match given {
    :seek(frame) => :ready(:seek(frame))
    :step(direction) => :ready(:step(direction))
    :shot(name) => :ready(:shot(name))
    :loop_frames(speed, first, last) => :ready(:loop_frames(speed, first, last))
    :loop_shot(speed) => :ready(:loop_shot(speed))
    :pause => :ready(:pause)
    :rate(stated) => @prepare_rate(stated, now)
    :play(speed, some(end)) if not video.has(end) => :ready(:play_to_nowhere(speed, end))
    :play(speed, end) =>
      :needs_plan(PlayRequest { budget: @budget(), position: @position, speed, end })
  }
}
