// What one player is sent, and when. It never waits or reads the clock: the connection passes in
// the time since the session began.
part session/preparing

import ./command { Command, Direction, StatedRate }
import ./course {
  Course, is_in_lap, loads_are_not_negative, max_stride, progress_leaves_less, whole_lap_is_loaded,
}
import ./expectation { Expectation, Laps, Promise }
import ./frames { Frame, frames_per_second, key_interval, needs }
import ./lap { Lap, next_multiple_is_in_lap, thinner_needs_less }
import ./layout
import ./link { Link, Rate }
import ./memory { Memory }
import ./planner { Budget, Plan, Progress, Proposal, Speed, is_interval, will_carry, will_do }
import ./shots { ShotName }
import ./video { Video }
import ./wire { Answer, Message, rate_size }

// The most of a player's memory that the server uses, since it has to track each frame there. It
// holds nearly a minute of video.
pub const max_memory = 2 << 20

// A player can't display frames any closer together than this.
pub const refresh = 1s / frames_per_second

// The connection may run this late and then catch up. If it's later, as when the player has stopped
// reading, the schedule is put back instead, so that the link doesn't get a burst.
pub const max_lag = 50ms

type Mode =
  | paused
  | seeking   // The course's next frame is shown as soon as it's loaded.
  | stepping  // The same, but another step in this direction is likely to follow.
  | between_steps
  // A play or a loop has yet to begin, or a play to go on at a lower rate, no sooner than `due`.
  | buffering(head_start: Int, interval: Duration, due: Duration?)
  | playing(due: Duration, interval: Duration)

// How many of the course's frames may be loaded before they're shown.
table load_limit(mode: Mode) -> Int {
  :paused                        => 0
  :seeking                       => 1
  :stepping or :between_steps    => key_interval
  :buffering(..) or :playing(..) => Int.max_value()
}

pub type Session {
  pub readonly link: Link,
  pub readonly memory: Memory,
  pub readonly position: Frame = 0,  // the frame that was shown last
  shown_at: Duration = -refresh,
  played_at: Duration = 0s,  // when the latest `playing` was sent
  // The held frames that shows have needed since the latest seek or `shot`.
  seen: Set<Frame> = Set(),
  course: Course = Course { next: 0, stride: 1 },
  mode: Mode,
  speed: Speed = 1,  // of the latest play or loop
  answer: Answer?,   // the answer to the last command, until it's sent

  // What the player has been led to expect.
  pub readonly expected: ProofOnly<Expectation>,
}

pub type Next = send(Message) | wait_until(Duration) | idle

// What holds of a session of `video` from one call to the next.
pub spec fn Session.is_sound(self, video: Video) -> Bool {
  @expected.frame_count == video.frame_count()
    and @expected.shots == video.shots
    and @expected.last_shown == @position
    and video.has(@position)
    and @keeps_its_word()
    and @memory.is_of(video)
    and video.min_memory <= @memory.capacity <= max_memory
    and @course.is_loaded_in(@memory, video)
    and @course.keeps_to_its_lap()
    and @has_room_to_loop(video)
    and if @answer is some(:opened(_, rate, memory)) {
      rate == @link.rate and memory == @memory.capacity
    } else if @answer is some(:looping(_, _, _, bytes)) {
      0 <= bytes <= @memory.capacity
    } else if @answer is some(:rate(rate, stride)) {
      rate == @link.rate and 0 <= stride <= max_stride
    }
}

// Whether a loop's lap fits in the memory, and is all there once the loop has begun.
spec fn Session.has_room_to_loop(self, video: Video) -> Bool {
  :around(lap) = @course.extent else return true
  video.has(lap.highest) and lap.size_in(video) <= @memory.capacity and match @mode {
    :buffering(head_start, _, _) =>
      head_start == Int.max_value() and @course.next == lap.start(@course.stride > 0)
    :playing(..) => lap.is_held_in(@memory)
    :paused | :seeking | :stepping | :between_steps => true
  }
}

// Whether the answer that's waiting is right, and the mode and the course are what it will promise.
spec fn Session.keeps_its_word(self) -> Bool {
  answer = @answer else return @expected.unanswered is none and @is_set_for(@expected)
  @expected.allows(:answer(answer)) and @is_set_for(@expected.after(:answer(answer)))
}

spec fn Session.is_set_for(self, told: Expectation) -> Bool {
  told.rate == @link.rate and @is_set_to_show(told)
}

spec fn Session.is_set_to_show(self, told: Expectation) -> Bool {
  match @mode {
    :paused | :between_steps => told.promise is :nothing
    :seeking | :stepping => told.promise == :frame(@course.next)
      and 0 <= @course.next < told.frame_count
      and @course.extent is :whole_video
    :buffering(..) | :playing(..) => {
      promise: Promise = if @course.extent is :around(lap) {
        :laps(Laps {
          stride: lap.stride,
          lowest: lap.lowest,
          highest: lap.highest,
          is_forward: @course.stride > 0,
          has_begun: @mode is :playing(..),
        })
      } else {
        :multiples(@course.stride.abs(), @course.stride > 0, @course.end())
      }

      told.promise == promise
        and told.is_next(@course.next)
        and (@speed > 0) == (@course.stride > 0)
        and @speed.units.abs() <= @course.stride.abs() * 1000
    }
  }
}

// Starts by showing the first frame.
pub fn Session.new(video: Video, stated_rate: Int, stated_memory: Int) -> Session {
  require stated_rate >= 1 and stated_memory >= video.min_memory
  proved require stated_rate >= 1 and stated_memory >= video.min_memory
  claim never panics
  claim result.memory.capacity == min(stated_memory, 2 << 20) and result.memory.slots.is_empty()
  claim result.link.rate == min(stated_rate, 4_000_000)
  claim result.is_sound(video)
    and result.expected == Expectation { frame_count: video.frame_count(), shots: video.shots }

  rate: Rate = min(stated_rate, link.max_rate)
  capacity = min(stated_memory, max_memory)
  Session {
    link: Link(rate),
    memory: Memory(capacity),
    mode: :seeking,
    answer: :opened(video.frame_count(), rate, capacity),
    expected: proof_only(Expectation { frame_count: video.frame_count(), shots: video.shots }),
  }
}

// The frame that a step, a seek or a `shot` has yet to show.
pub fn Session.awaited(self) -> Int? {
  if @mode is :seeking | :stepping { @course.next } else { none }
}

// Whether the picture stays as it is until the next command.
pub spec fn Session.is_still(self) -> Bool { @mode is :paused | :between_steps }

// Whether the last command that was accepted was a `loop`.
pub spec fn Session.is_looping(self) -> Bool {
  @course.extent is :around(_) and @mode is :buffering(..) | :playing(..)
}

// A limit on how many messages can come before the next show.
pub spec fn Session.messages_left(self, video: Video) -> Int {
  Int(@answer is not none) + @course.loads_left(@memory, video)
}

// From this time on, the session has nothing to wait for before its next message.
pub spec fn Session.wakes_at(self) -> Duration {
  match @mode {
    :paused | :between_steps => @link.free_at
    :seeking | :stepping | :buffering(_, _, none) => max(@link.free_at, @shown_at + refresh)
    :buffering(_, _, some(due)) => max(@link.free_at, max(due, @shown_at + refresh))
    :playing(due, _) => max(@link.free_at, due)
  }
}

// A command has to wait until the one before it is answered, and its frame is shown.
pub fn Session.is_ready(self) -> Bool { @answer is none and @awaited() is none }

pub fn Session.budget(self) -> Budget { Budget { link: @link, memory: @memory.capacity } }

fn Session.budget_at(self, stated: StatedRate) -> Budget {
  Budget { ..@budget(), link: @link.at_rate(stated) }
}

// The play that's under way, if it has to be planned again because `stated` is a lower rate.
fn Session.slowed_play(self, stated: StatedRate, now: Duration) -> Progress? {
  if stated >= @link.rate or not @is_under_way() or @course.extent is :around(_) { return none }
  answered_at = max(@link.free_at, now) + @link.at_rate(stated).time_for(rate_size)
  time_left = @next_due().map(due => due - answered_at)
  Progress { speed: @speed, position: @position, course: @course, time_left }
}

// The slow work that a change of rate may need during a play.
pub type Search =
  | smaller_share(Budget, Course, interval: Duration)
  | slower_stride(Budget, held: Memory, Progress, too_short: Int)

pub type Finding = least_room(Int?) | stride(Proposal)

pub spec fn Search.budget(self) -> Budget {
  match self {
    :smaller_share(budget, _, _) | :slower_stride(budget, _, _, _) => budget
  }
}

pub fn Search.run(self, video: Video) -> Finding {
  match self {
    :smaller_share(budget, course, interval) =>
      :least_room(planner.least_room(video, budget, course, interval))
    :slower_stride(budget, held, play, too_short) =>
      :stride(planner.propose(video, budget, held, play, too_short))
  }
}

// At a higher rate, a play that takes over half of the memory may need less.
fn Session.prepare_rate(self, stated: StatedRate, now: Duration) -> Preparation {
  if stated > @link.rate
      and @course.share is some(share)
      and share.is_over_half_of(@memory.capacity)
      and @interval() is some(interval) {
    return :needs_search(stated, :smaller_share(@budget_at(stated), @course, interval))
  }

  @prepare_stride(stated, 0, now)
}

// If `stated` slows a play, that needs a stride above `too_short`. Otherwise the order is ready.
fn Session.prepare_stride(self, stated: StatedRate, too_short: Int, now: Duration) -> Preparation {
  play = @slowed_play(stated, now) else return :ready(:rate(stated, none))
  :needs_search(stated, :slower_stride(@budget_at(stated), @memory, play, too_short))
}

// Takes what a search has found. The play has moved on meanwhile, so a stride may no longer do, and
// then a wider one is looked for.
pub fn Session.resume_preparing(
  edit self,
  video: Video,
  stated: StatedRate,
  finding: Finding,
  now: Duration,
) -> Preparation {
  proved require @is_sound(video) and @is_ready()
  claim @is_preparing(video, :rate(stated), result)
  claim identical(self, Session {
    ..old self,
    course: Course { ..old @course, share: @course.share },
  })

  claim @is_sound(video)

  match finding {
    :least_room(room) => {
      if room is some(least) { @shrink_share(least) }
      @prepare_stride(stated, 0, now)
    }
    :stride(proposal) => if @plan_from(video, stated, proposal, now) is some(plan) {
      :ready(:rate(stated, plan))
    } else {
      @prepare_stride(stated, proposal.stride, now)
    }
  }
}

fn Session.shrink_share(edit self, least: Int) {
  claim identical(self, Session {
    ..old self,
    course: Course { ..old @course, share: @course.share },
  })

  if edit @course.share is some(share) { share.least = min(share.least, least) }
}

// The plan for going on from here with `proposal`, or none if that won't do or the play has ended.
fn Session.plan_from(
  self,
  video: Video,
  stated: StatedRate,
  proposal: Proposal,
  now: Duration,
) -> Plan? {
  proved require @is_sound(video) and @is_ready()
  claim if result is not none { @is_planned_for(stated, result) }

  // It's planned for the new rate, and for the frames that the player holds now.
  claim before planner.replan(_, given, held, _, _) {
    given.link.rate == min(stated, 4_000_000)
      and given.memory == @memory.capacity
      and identical(held, @memory)
  }

  planner.replan(video, @budget_at(stated), @memory, try @slowed_play(stated, now), proposal)
}

fn Session.is_under_way(self) -> Bool { @mode is :buffering(..) | :playing(..) }

// The stride of the play or the loop that's under way, or 0 if there's none.
fn Session.stride(self) -> Int {
  if @is_under_way() { @course.stride.abs() } else { 0 }
}

// When the next show of a play or a loop is due, or none if it only waits to be loaded.
fn Session.next_due(self) -> Duration? {
  match @mode {
    :paused | :seeking | :stepping | :between_steps => none
    :buffering(_, _, due) => due
    :playing(due, _) => due
  }
}

// Whether the answer is a loop with the shortest stride that will do for this player, with its
// missing bytes and at its speed, or else a refusal where no stride will do.
spec fn Session.has_chosen_loop(self, video: Video, speed: Speed, first: Int, last: Int) -> Bool {
  if @answer is some(:looping(stride, _, _, bytes)) {
    @course.extent is :around(lap)
      and will_do(video, @budget(), speed, first, last, lap)
      and (every other: Lap {
        if will_do(video, @budget(), speed, first, last, other) { stride <= other.stride }
      })
      and bytes == lap.size_missing(video, @memory)
      and @mode is :buffering(_, interval, none)
      and @speed == speed
      and is_interval(interval, stride, speed)
  } else {
    every other: Lap { not will_do(video, @budget(), speed, first, last, other) }
  }
}

// Whether a `rate` line comes with a plan just when it slows a play, and that's for the rest of the
// same play, with frames that are no closer together.
pub spec fn Session.is_planned_for(self, stated: Int, rest_of_play: Plan?) -> Bool {
  slows_play = stated < @link.rate and @is_under_way() and not @is_looping()
  plan = rest_of_play else return not slows_play
  slows_play
    and plan.speed == @speed
    and plan.starts_after(@position)
    and plan.keeps_speed()
    and plan.course.extent == @course.extent
    and plan.course.stride.abs() >= @course.stride.abs()
}

// Whether the loop goes on at its speed with as many of the frames of `lap` as the link can carry
// the shows of, or has stopped where that isn't two.
spec fn Session.has_thinned(self, lap: Lap) -> Bool {
  if @is_under_way() {
    @course.extent is :around(thinner)
      and will_carry(@link, @speed, lap, thinner)
      and (every other: Lap {
        if will_carry(@link, @speed, lap, other) { thinner.stride <= other.stride }
      })
      and (thinner == lap
        or (@interval() is some(time) and is_interval(time, thinner.stride, @speed)))
  } else {
    every other: Lap { not will_carry(@link, @speed, lap, other) }
  }
}

spec fn Session.goes_on_as(self, before: Session) -> Bool {
  @course == before.course and @mode == before.mode and @speed == before.speed
}

fn Session.interval(self) -> Duration? {
  if @mode is :buffering(_, interval, _) | :playing(_, interval) { interval } else { none }
}

pub fn Session.obey(edit self, video: Video, order: Order, now: Duration) {
  require @is_ready()
  proved require @is_ready()
  proved require @is_sound(video)
  proved require @can_obey(video, order)
  claim @is_sound(video)
  claim never panics

  // A command never cuts in on an answer or a frame that the player is waiting for.
  claim (old @expected).is_met() and @expected == (old @expected).after_line(order.command())

  claim identical(@memory, old @memory) and @position == old @position
  claim @shown_at == old @shown_at and @played_at == old @played_at
  claim @link.rate
    == if order is :rate(stated, _) { min(stated, 4_000_000) } else { old @link.rate }
  claim @link.free_at >= old @link.free_at

  // A step is to the very next frame, and is only refused at an end of the video.
  claim if order is :step(direction) {
    target = if direction is :forward { @position + 1 } else { @position - 1 }
    @awaited() == if 0 <= target < video.frame_count() { target } else { none }
  }

  // A seek awaits the frame that was asked for, if there is one.
  claim if order is :seek(target) {
    @awaited() == if 0 <= target < video.frame_count() { target } else { none }
  }

  claim if order is :shot(name) {
    @awaited()
      == if name.find(video.shots, @position) is some(index) {
        video.shots[index].first
      } else {
        none
      }
  }

  claim if order is :play(plan) {
    @mode == :buffering(plan.head_start, plan.interval, none) and @speed == plan.speed
  }

  claim if order is :loop_frames(speed, first, last) and video.has(first) and video.has(last) {
    @has_chosen_loop(video, speed, first, last)
  }

  claim if order is :loop_shot(speed)
      and video.shots.find_last_where(shot => shot.first <= @position) is some(index) {
    @has_chosen_loop(video, speed, video.shots[index].first, video.shots[index].last)
  }

  // A pause stops the shows and the loading.
  claim if order is :pause { @mode is :paused }

  // A change of rate leaves a still picture alone, and a play or a loop too unless the rate is
  // lower.
  claim if order is :rate(stated, _) and (stated >= old @link.rate or old @is_still()) {
    @goes_on_as(old self)
  }

  // At a lower rate, a play follows its new plan, and a loop is only thinned if it has to be.
  claim if order is :rate(_, some(plan)) { @course == plan.course and @interval() == plan.interval }
  claim if order is :rate(stated, _) and stated < old @link.rate and old @is_looping() {
    old @course.extent is :around(lap)
      and @has_thinned(lap)
      and (@goes_on_as(old self) or stated < 264)
      and if @is_under_way() and @course.extent == :around(lap) { @goes_on_as(old self) }
  }

  // No change of rate alters the speed, or brings a play's next show forward.
  claim if order is :rate(..) { @speed == old @speed }
  claim if order is :rate(_, some(_)) and old @next_due() is some(was) {
    @next_due() is some(due) and due >= was
  }

  // If it moves a play's next frame further off, that waits for the extra distance, even if it's
  // the play's first.
  claim if order is :rate(_, some(_)) {
    extra = (@course.next - old @course.next) * @speed.units.sign()
    since = (old @next_due()) else @played_at
    micros = extra * 1_000_000_000 / (24 * @speed.units.abs())
    extra <= 0 or (@next_due() is some(due) and due >= since + micros * 1us)
  }

  // Just mistyped lines, commands that go to no frame and loops that can't be had are refused, and
  // a play or a loop then goes on as it was.
  claim (@answer is some(:refused(..))) == match order {
    :mistyped | :play_to_nowhere(..) => true
    :seek(_) | :step(_) | :shot(_) => @awaited() is none
    :loop_frames(..) | :loop_shot(_) => @answer is not some(:looping(..))
    :play(_) | :pause | :rate(..) => false
  }

  claim if @answer is some(:refused(..)) { @goes_on_as(old self) }

  @expected = proof_only(@expected.after_line(order.command()))
  @link.idle_until(now)
  match order {
    :seek(target) => @go_to(video, Course { next: target, stride: 1 }, :seeking)
    :step(direction) => {
      stride = direction.sign
      @go_to(video, Course { next: @position + stride, stride }, :stepping)
    }
    :shot(name) => @go_to_shot(video, name)
    :play(plan) => {
      @course = plan.course
      @mode = :buffering(plan.head_start, plan.interval, none)
      @speed = plan.speed
      @answer = :playing(plan.course.stride.abs())
    }
    :play_to_nowhere(..) => @answer = no_such_frame(video)
    :loop_frames(speed, first, last) => @start_loop(video, speed, first, last)
    :loop_shot(speed) => @loop_shot(video, speed)
    :pause => {
      @mode = :paused
      @answer = :paused(@position)
    }
    :rate(stated, plan) => @change_rate(video, stated, plan)
    :mistyped => @answer = :refused(:mistyped, 0)
  }
}

fn no_such_frame(video: Video) -> Answer { :refused(:no_such_frame, video.frame_count() - 1) }

fn no_such_shot(video: Video) -> Answer { :refused(:no_such_shot, video.shots.size) }

fn Session.go_to(edit self, video: Video, course: Course, mode: Mode) {
  if not video.has(course.next) {
    @answer = no_such_frame(video)
    return
  }

  @course = course
  @mode = mode
  @answer = :seeking(course.next)
}

fn Session.go_to_shot(edit self, video: Video, name: ShotName) {
  index = name.find(video.shots, @position) else {
    @answer = no_such_shot(video)
    return
  }

  shot = video.shots[index]
  @course = Course { next: shot.first, stride: 1 }
  @mode = :seeking
  @answer = :shot(index + 1, video.shots.size, shot.first, shot.last)
}

fn Session.loop_shot(edit self, video: Video, speed: Speed) {
  proved require @memory.is_of(video)

  index = video.shots.find_last_where(shot => shot.first <= @position) else {
    @answer = no_such_shot(video)
    return
  }

  @start_loop(video, speed, video.shots[index].first, video.shots[index].last)
}

fn Session.start_loop(edit self, video: Video, speed: Speed, first: Int, last: Int) {
  proved require @memory.is_of(video)

  if not video.has(first) or not video.has(last) {
    @answer = no_such_frame(video)
    return
  }

  lap = planner.choose_lap(video, @budget(), speed, first, last) else {
    @answer = :refused(:cannot_loop, 0)
    return
  }

  stride = lap.stride * speed.units.sign()
  @course = Course { next: lap.start(stride > 0), stride, extent: :around(lap) }

  // Its head start is the whole lap, so nothing is shown until all has arrived.
  @mode = :buffering(Int.max_value(), planner.interval_for(lap.stride, speed), none)
  @speed = speed
  bytes = lap.bytes_to_send(video, @memory, @memory.capacity)
  @answer = :looping(lap.stride, lap.lowest, lap.highest, bytes)
}

inline fn Session.change_rate(edit self, video: Video, stated: StatedRate, rest_of_play: Plan?) {
  is_lower = stated < @link.rate
  @link = @link.at_rate(stated)
  if rest_of_play is some(plan) { @go_on_with(plan) }
  if is_lower and @is_under_way() and @course.extent is :around(lap) { @thin_loop(video, lap) }
  @answer = :rate(@link.rate, @stride())
}

// The play keeps its schedule, unless the plan has it buffer for longer. One that has yet to begin
// has none, so the time for any extra distance is counted from its `playing`.
fn Session.go_on_with(edit self, plan: Plan) {
  is_further = (plan.course.next - @course.next) * @course.stride.sign() > 0
  was_due: Duration? = if is_further { @next_due() else @played_at } else { @next_due() }
  due = was_due.map(time => time + planner.delay(@course, plan.course.next, @speed))
  @course = plan.course
  @mode = if @mode is :playing(..) and plan.head_start == 0 and due is some(time) {
    :playing(time, plan.interval)
  } else {
    :buffering(plan.head_start, plan.interval, due)
  }
}

// A loop needs nothing of the link but its shows. If it can't have even those on time, it stops.
fn Session.thin_loop(edit self, video: Video, lap: Lap) {
  proved require @is_under_way() and @course.extent == :around(lap)
  proved require @course.keeps_to_its_lap() and @course.is_loaded_in(@memory, video)
  proved require @has_room_to_loop(video) and @is_set_to_show(@expected)
  proved require @expected.last_shown == @position
  claim never panics
  claim identical(self, Session { ..old self, course: @course, mode: @mode })
  claim @course.keeps_to_its_lap() and @course.is_loaded_in(@memory, video)
  claim @has_room_to_loop(video) and @has_thinned(lap)
  claim if @link.rate >= 264 or (@is_under_way() and @course.extent == :around(lap)) {
    @goes_on_as(old self)
  }

  claim @is_set_to_show(@expected.after(:answer(:rate(@link.rate, @stride()))))

  thinner = planner.thin_lap(@link, @speed, lap) else {
    @mode = :paused
    return
  }

  if thinner.stride == lap.stride { return }
  proof thinner_needs_less(lap, thinner, video, @memory)
  prove thinner.lowest == lap.lowest.ceil_div(thinner.stride) * thinner.stride
  prove thinner.highest == lap.highest - lap.highest % thinner.stride
  stride = thinner.stride * @speed.units.sign()
  interval = planner.interval_for(thinner.stride, @speed)
  @course = Course { next: thinner.start(stride > 0), stride, extent: :around(thinner) }
  if @mode is :playing(due, was) {
    following = planner.course_after(@position, stride).next
    proof next_multiple_is_in_lap(lap, thinner, @position, following, stride > 0)
    if thinner.lowest <= following <= thinner.highest { @course.next = following }
    @mode = :playing(due - was + interval, interval)
  } else {
    @mode = :buffering(Int.max_value(), interval, none)
  }
}

// Returns the next message if it's due, and from then on counts it as sent. Its claims spell out
// their times, so that a slip in `refresh` or `max_lag` can't change them too.
pub fn Session.next(edit self, video: Video, now: Duration) -> Next {
  proved require @is_sound(video)
  claim @is_sound(video)
  claim never panics

  // Every answer is the right one for its command, and every show is the one that was promised.
  claim if result is :send(message) {
    (old @expected).allows(message) and @expected == (old @expected).after(message)
  } else {
    @expected == old @expected
  }

  // The player can obey every message, and the account of its memory follows just those that are
  // sent. So no frame is shown before all that it depends on, and the memory is never exceeded.
  claim if result is :send(message) {
    (old @memory).allows(message) and @memory.follows(old @memory, message)
  } else {
    identical(@memory, old @memory)
  }

  // What's loaded is the video's own frames.
  claim if result is :send(:keep(frame, size)) { size == video.size_of(frame) }
  claim if result is :send(:piece(frame, offset, bytes)) {
    bytes == video.bytes_of(frame, offset, bytes.size) and 1 <= bytes.size <= 1385
  }

  // A loop shows nothing until all of it has arrived, and drops nothing that it needs.
  claim if @course.extent is :around(lap) {
    if result is :send(:show(_)) {
      lap.is_held_in(@memory)
    } else if result is :send(:drop(frame)) {
      not lap.needs(frame)
    }
  }

  // It only stops for another command.
  claim @is_looping() == old @is_looping()
  claim if @is_looping() { result is not :send(:ended(_)) }

  // Every message fits in a packet.
  claim if result is :send(message) { layout.fields(message).fit() }

  // The frame that a step is waiting for is never given up, and no other is shown in its place.
  // Once it's shown, nothing else is until the next command.
  claim if old @awaited() is some(target) {
    if result is :send(:show(frame)) {
      frame == target and @is_still()
    } else {
      @awaited() == target
    }
  }

  claim if old @is_still() { result is not :send(:show(_)) and @is_still() }

  // Only a command gives it something to owe.
  claim if old @is_ready() { @is_ready() }

  // It's never idle while it owes an answer or a frame, or in a play.
  claim if result is :idle { @is_ready() and @is_still() }

  // It only waits for the link or for a show's time, and each other message brings the show nearer.
  claim if result is :wait_until(time) {
    now < time <= @wakes_at() and @wakes_at() == old @wakes_at()
  }

  claim @messages_left(video) >= 0 by { loads_are_not_negative(@course, @memory, video) }
  claim match result {
    :send(:show(_) | :ended(_)) => true
    :send(_) => @messages_left(video) < old @messages_left(video)
    :wait_until(_) | :idle => @messages_left(video) <= old @messages_left(video)
  }

  // After a pause, nothing but its answer is sent until the next command.
  claim if old @mode is :paused {
    @mode is :paused and (result is not :send(_) or result is :send(:answer(_)))
  }

  // An answer goes before anything else, once, and sending it doesn't disturb a play.
  claim if result is :send(message) {
    (if message is :answer(answer) { some(answer) } else { none }) == old @answer
      and @answer is none
  } else {
    @answer == old @answer
  }

  claim if result is not :send(:show(_) | :ended(_)) { @mode == old @mode }

  // From one command to the next, the frames that are shown are one stride apart, except where a
  // loop starts over.
  claim @course.stride == old @course.stride and @course.extent == old @course.extent
  claim @speed == old @speed
  claim if result is :send(:show(frame)) {
    frame == old @course.next
      and @position == frame
      and @course.next
        == if @course.extent is :around(lap) and frame == lap.start(@course.stride < 0) {
          lap.start(@course.stride > 0)
        } else {
          frame + @course.stride
        }
  } else {
    @position == old @position and @course.next == old @course.next
  }

  // `opened` gives the rate and the memory that the session keeps to.
  claim if result is :send(:answer(:opened(_, rate, memory))) {
    rate == @link.rate and memory == @memory.capacity
  }

  // So does `rate`, which is itself sent at that rate.
  claim if result is :send(:answer(:rate(rate, _))) { rate == @link.rate }

  // A step's or a seek's frame, or a play's first, leaves the one before it on the screen for a
  // whole refresh, however late that one was.
  claim @shown_at == if result is :send(:show(_)) { now } else { old @shown_at }
  claim if result is :send(:show(_)) and old @mode is not :playing(..) {
    now >= old @shown_at + 1s / 24
  }

  claim @played_at == if result is :send(:answer(:playing(_))) { now } else { old @played_at }

  // A play's schedule starts at its first show, and then moves on by one interval for each. No show
  // is early, and the schedule is only put back by one that's late by more than a piece and 50 ms.
  claim if result is :send(:show(_)) and old @mode is :buffering(_, interval, due) {
    (due is not some(time) or now >= time)
      and @mode is :playing(following, same)
      and same == interval
      and now - 50ms + interval <= following <= now + interval
  }

  claim if result is :send(:show(_)) and old @mode is :playing(due, interval) {
    latest = if now - due <= @link.piece_time() + 50ms { due } else { now }
    now >= due
      and @mode is :playing(following, same)
      and same == interval
      and due + interval <= following <= latest + interval
  }

  // Once a loaded frame is due, no more loading goes ahead of it.
  claim if old @mode is :playing(due, _) and result is :send(:keep(..) | :piece(..) | :drop(_)) {
    old @link.free_at < due
      or not (video.has(@course.next) and (old @memory).has_all_for(@course.next))
  }

  // A message waits until the link is free, and then takes it for as long as its bytes need.
  claim @link.rate == old @link.rate
  claim if result is :send(message) {
    started = max(old @link.free_at, now - 50ms)
    time = @link.time_for(u16(layout.packet(message).size))
    started <= now and started + time <= @link.free_at <= now + time
  } else {
    @link.free_at == old @link.free_at
  }

  if @link.free_at > now { return :wait_until(@link.free_at) }
  @course.look_ahead(@memory, video, load_limit(@mode))
  proof if @course.extent is :around(lap) {
    spec target = @course.next + @course.loaded * @course.stride
    if lap.lowest <= target <= lap.highest {
      is_in_lap(@course, lap, @course.loaded)
    } else if @mode is :buffering(..) {
      whole_lap_is_loaded(@course, lap, @memory, video)
    }
  }

  (due, message) = @choose(video) else return :idle
  if due > now { return :wait_until(due) }
  prove if message is :show(_) { video.has(@course.next) and @course.loaded > 0 }

  sent_at = if now - due > max_lag { now } else { due }
  @link.idle_until(sent_at)
  @link.carry(message.size())
  spec held = @memory
  @memory.record(message)
  prove @course.is_loaded_in(@memory, video)
  prove @memory.is_of(video)
  proof if message is :keep(..) | :piece(..) | :drop(_) {
    progress_leaves_less(@course, held, @memory, video, message)
  }

  @expected = proof_only(@expected.after(message))
  match message {
    :answer(answer) => {
      @answer = none
      if answer is :playing(_) { @played_at = now }
    }
    :show(frame) => {
      @shown_at = now  // If it's late, it still gets a whole refresh on the screen.
      @note_shown(frame, sent_at)
    }
    :ended(_) => @mode = :paused
    :drop(frame) => _ = @seen.swap_remove(frame)
    :keep(..) | :piece(..) => {}
  }

  prove @course.is_loaded_in(@memory, video)
  prove @keeps_its_word()
  :send(message)
}

// Returns the next message, and the time to send it. A show that's due goes first, and until then
// the link is used for loading.
fn Session.choose(self, video: Video) -> (Duration, Message)? {
  proved require @course.is_loaded_in(@memory, video) and @memory.is_of(video)

  free_at = @link.free_at
  if @answer is some(answer) { return (free_at, :answer(answer)) }
  if @is_under_way() and not @course.reaches(video, @course.next) {
    return (free_at, :ended(@position))
  }

  show_at = if @is_next_loaded(video) { @show_time() } else { none }
  is_buffering = @mode is :buffering(head_start, _, _) and @course.loaded < head_start
  is_show_due = show_at is some(time) and time <= free_at and not is_buffering
  if not is_show_due and @next_load(video) is some(load) { return (free_at, load) }
  (max(try show_at, free_at), :show(@course.next))
}

fn Session.is_next_loaded(self, video: Video) -> Bool {
  video.has(@course.next) and @memory.can_show(@course.next)
}

fn Session.next_load(self, video: Video) -> Message? {
  proved require @course.is_loaded_in(@memory, video) and @memory.is_of(video)

  if @course.loaded >= load_limit(@mode) { return none }
  @course.next_load(@memory, video, @link.piece_size(), @seen)
}

// The earliest that the course's next frame may be shown, or none if nobody has asked for it.
fn Session.show_time(self) -> Duration? {
  match @mode {
    :paused | :between_steps => none
    :seeking | :stepping | :buffering(_, _, none) => @shown_at + refresh
    :buffering(_, _, some(due)) => max(due, @shown_at + refresh)
    :playing(due, _) => due
  }
}

fn Session.note_shown(edit self, frame: Frame, time: Duration) {
  proved require @course.loaded > 0 and @course.next == frame

  @position = frame
  @course.advance()
  if @mode is :seeking { @seen.clear() }
  @seen.extend(needs(frame))
  @mode = match @mode {
    :paused | :seeking => :paused
    :stepping | :between_steps => :between_steps
    :buffering(_, interval, _) => :playing(time + interval, interval)
    // A show that only waited for a piece to cross mustn't delay the ones after it. But after a
    // stall, they mustn't be rushed.
    :playing(due, interval) => {
      was_stalled = time - due > @link.piece_time() + max_lag
      :playing((if was_stalled { time } else { due }) + interval, interval)
    }
  }
}
