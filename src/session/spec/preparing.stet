// What `Session.prepare` guarantees, and `Session.obey` requires, of an order.
part of session

// The command that this carries out, or none if the line wasn't one.
pub spec fn Order.command(self) -> Command? {
  match self {
    :seek(frame) => :seek(frame)
    :step(direction) => :step(direction)
    :shot(name) => :shot(name)
    :play(plan) => :play(plan.speed, plan.course.end())
    :play_to_nowhere(speed, end) => :play(speed, end)
    :loop_frames(speed, first, last) => :loop_frames(speed, first, last)
    :loop_shot(speed) => :loop_shot(speed)
    :pause => :pause
    :rate(stated, _) => :rate(stated)
    :mistyped => none
  }
}

// Whether this is on its way to an order for `line` that the session can obey as it is now.
pub spec fn Session.is_preparing(
  self,
  video: Video,
  line: Command?,
  preparation: Preparation,
) -> Bool {
  match preparation {
    :ready(order) => order.command() == line and @can_obey(video, order)
    :needs_plan(request) => line is some(:play(speed, end))
      and request.speed == speed
      and request.end == end
      and (end is not some(frame) or video.has(frame))
      and request.position == @position
      and request.budget == @budget()
    :needs_search(stated, search) => line == :rate(stated)
      and search.budget().link.rate == min(stated, 4_000_000)
      and search.budget().memory == @memory.capacity
  }
}

pub spec fn PlayRequest.is_met_by(self, plan: Plan) -> Bool {
  plan.speed == @speed
    and plan.course.end() == @end
    and plan.starts_after(@position)
    and plan.keeps_speed()
    and plan.interval >= 1s / 24
}

pub spec fn Search.budget(self) -> Budget {
  match self {
    :smaller_share(budget, _, _) | :slower_stride(budget, _, _, _) => budget
  }
}

// Whether any plan in `order` is for this session as it is now.
pub spec fn Session.can_obey(self, video: Video, order: Order) -> Bool {
  match order {
    :play(plan) => plan.starts_after(@position)
      and plan.keeps_speed()
      and plan.interval >= 1s / 24
      and (plan.course.end() is not some(end) or video.has(end))
    :play_to_nowhere(_, end) => not video.has(end)
    :rate(stated, plan) => @is_planned_for(stated, plan)
    :seek(_) | :step(_) | :shot(_) | :loop_frames(..) | :loop_shot(_) | :pause | :mistyped => true
  }
}

// Whether a `rate` line comes with a plan just when it slows a play, and that's for the rest of the
// same play, with frames that are no closer together.
spec fn Session.is_planned_for(self, stated: Int, rest_of_play: Plan?) -> Bool {
  slows_play = stated < @link.rate and @is_under_way() and not @is_looping()
  plan = rest_of_play else return not slows_play
  slows_play
    and plan.speed == @speed
    and plan.starts_after(@position)
    and plan.keeps_speed()
    and plan.course.extent == @course.extent
    and plan.course.stride.abs() >= @course.stride.abs()
}
