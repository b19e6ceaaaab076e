// A change of rate, in the order that it happens. Only a play needs the first two steps, and it
// goes on at the old rate until the third.
//
// 1. `prepare_rate` says what has to be searched for: a smaller share of the memory at a higher
//    rate, or a stride at a lower one. The caller runs that `Search` on another thread.
// 2. `resume_preparing` takes the `Finding`. It shrinks the share, or has `plan_from_here` start
//    the stride from where the play has got to. If that no longer does, it asks for another search.
// 3. `change_rate` obeys the order. It changes the link's rate, and then a slowed play takes up its
//    plan in `go_on_with`, and a slowed loop goes through `thin_loop`.
part of session

// The slow work that a change of rate may need during a play.
pub type Search =
  | smaller_share(Budget, Course, interval: Duration)
  | slower_stride(Budget, held: Memory, SlowedPlay, too_short: Int)

pub type Finding = least_room(Int?) | stride(Choice)

// At a higher rate, a play that takes over half of the memory may need less.
fn Session.prepare_rate(self, stated: StatedRate, now: Duration) -> Preparation {
  if stated > @link.rate
      and @course.share is some(share)
      and share.is_over_half_of(@memory.capacity)
      and @interval() is some(interval) {
    return :needs_search(stated, :smaller_share(@budget_at(stated), @course, interval))
  }

  @prepare_stride(stated, 0, now)
}

// If `stated` slows a play, that needs a stride above `too_short`. Otherwise the order is ready.
fn Session.prepare_stride(self, stated: StatedRate, too_short: Int, now: Duration) -> Preparation {
  play = @slowed_play(stated, now) else return :ready(:rate(stated, none))
  :needs_search(stated, :slower_stride(@budget_at(stated), @memory, play, too_short))
}

// The play that's under way, if it has to be planned again because `stated` is a lower rate.
fn Session.slowed_play(self, stated: StatedRate, now: Duration) -> SlowedPlay? {
  if stated >= @link.rate or not @is_under_way() or @course.extent is :around(_) { return none }
  answered_at = max(@link.free_at, now) + @link.at_rate(stated).time_for(rate_size)
  time_left = @next_due().map(due => due - answered_at)
  SlowedPlay { speed: @speed, position: @position, course: @course, time_left }
}

fn Session.budget_at(self, stated: StatedRate) -> Budget {
  Budget { ..@budget(), link: @link.at_rate(stated) }
}

pub fn Search.run(self, video: Video) -> Finding {
  match self {
    :smaller_share(budget, course, interval) =>
      :least_room(rehearsal.least_room(video, budget, course, interval))
    :slower_stride(budget, held, play, too_short) =>
      :stride(planner.choose_slowed_stride(video, budget, held, play, too_short))
  }
}

// Takes what a search has found. The play has moved on meanwhile, so a stride may no longer do, and
// then a wider one is looked for.
pub fn Session.resume_preparing(
  edit self,
  video: Video,
  stated: StatedRate,
  finding: Finding,
  now: Duration,
) -> Preparation {
  proved require @is_sound(video) and @is_ready()
  claim @is_preparing(video, :rate(stated), result)
  claim identical(self, Session {
    ..old self,
    course: Course { ..old @course, share: @course.share },
  })

  claim @is_sound(video)

  match finding {
    :least_room(room) => {
      if room is some(least) { @shrink_share(least) }
      @prepare_stride(stated, 0, now)
    }
    :stride(choice) => if @plan_from_here(video, stated, choice, now) is some(plan) {
      :ready(:rate(stated, plan))
    } else {
      @prepare_stride(stated, choice.stride, now)
    }
  }
}

fn Session.shrink_share(edit self, least: Int) {
  claim identical(self, Session {
    ..old self,
    course: Course { ..old @course, share: @course.share },
  })

  if edit @course.share is some(share) { share.least = min(share.least, least) }
}

// The plan for going on from here with `choice`, or none if that won't do or the play has ended.
fn Session.plan_from_here(
  self,
  video: Video,
  stated: StatedRate,
  choice: Choice,
  now: Duration,
) -> Plan? {
  proved require @is_sound(video) and @is_ready()
  claim if result is not none { @is_planned_for(stated, result) }

  // It's planned for the new rate, and for the frames that the player holds now.
  claim before planner.start_slowed_play(_, given, held, _, _) {
    given.link.rate == min(stated, 4_000_000)
      and given.memory == @memory.capacity
      and identical(held, @memory)
  }

  planner.start_slowed_play(
    video,
    @budget_at(stated),
    @memory,
    try @slowed_play(stated, now),
    choice,
  )
}

inline fn Session.change_rate(edit self, video: Video, stated: StatedRate, rest_of_play: Plan?) {
  is_lower = stated < @link.rate
  @link = @link.at_rate(stated)
  if rest_of_play is some(plan) { @go_on_with(plan) }
  if is_lower and @is_under_way() and @course.extent is :around(lap) { @thin_loop(video, lap) }
  @answer = :rate(@link.rate, @stride())
}

// The play keeps its schedule, unless the plan has it buffer for longer. One that has yet to begin
// has none, so the time for any extra distance is counted from its `playing`.
fn Session.go_on_with(edit self, plan: Plan) {
  is_further = (plan.course.next - @course.next) * @course.stride.sign() > 0
  was_due: Duration? = if is_further { @next_due() else @played_at } else { @next_due() }
  due = was_due.map(time => time + planner.delay(@course, plan.course.next, @speed))
  @course = plan.course
  @mode = if @mode is :playing(..) and plan.head_start == 0 and due is some(time) {
    :playing(time, plan.interval)
  } else {
    :buffering(plan.head_start, plan.interval, due)
  }
}

// A loop needs nothing of the link but its shows. If it can't have even those on time, it stops.
fn Session.thin_loop(edit self, video: Video, lap: Lap) {
  proved require @is_under_way() and @course.extent == :around(lap)
  proved require @course.keeps_to_its_lap() and @course.is_loaded_in(@memory, video)
  proved require @has_room_to_loop(video) and @is_set_to_show(@expected)
  proved require @expected.last_shown == @position
  claim never panics
  claim identical(self, Session { ..old self, course: @course, mode: @mode })
  claim @course.keeps_to_its_lap() and @course.is_loaded_in(@memory, video)
  claim @has_room_to_loop(video) and @has_thinned(lap)
  claim if @link.rate >= 264 or (@is_under_way() and @course.extent == :around(lap)) {
    @goes_on_as(old self)
  }

  claim @is_set_to_show(@expected.after(:answer(:rate(@link.rate, @stride()))))

  thinner = loop_planner.thin_lap(@link, @speed, lap) else {
    @mode = :paused
    return
  }

  if thinner.stride == lap.stride { return }
  proof thinner_needs_less(lap, thinner, video, @memory)
  prove thinner.lowest == lap.lowest.ceil_div(thinner.stride) * thinner.stride
  prove thinner.highest == lap.highest - lap.highest % thinner.stride
  stride = thinner.stride * @speed.units.sign()
  interval = interval_for(thinner.stride, @speed)
  @course = Course { next: thinner.start(stride > 0), stride, extent: :around(thinner) }
  if @mode is :playing(due, was) {
    following = course_after(@position, stride).next
    proof next_multiple_is_in_lap(lap, thinner, @position, following, stride > 0)
    if thinner.lowest <= following <= thinner.highest { @course.next = following }
    @mode = :playing(due - was + interval, interval)
  } else {
    @mode = :buffering(Int.max_value(), interval, none)
  }
}
