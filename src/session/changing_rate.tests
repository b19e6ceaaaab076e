// Changes of rate: with a still picture, during a play, and during a loop.
import random
import ../rig { Rig, TimedEvent, multiples_after }
import ../samples { draw_speed, least_where, minute, plenty, stride_for, tight_rate, wild_video }
import ../watch/player { Event }

data Play { speed: Speed, end: Frame, stride: Int }

// Starts a play of a wild video on a link with little to spare, and lets it run for a while.
fn start_wild_play(edit rng: random.Rng) -> (Rig, Play) {
  wild = wild_video(edit rng)
  memory = wild.min_memory + rng.below(3) * rng.below(200_000)
  speed = draw_speed(edit rng, [0.05, 0.3, 1, 1.7, 4, 13, -0.05, -0.3, -1, -1.7, -4, -13])
  sign = speed.units.sign()
  (start, end) = (240 - sign * rng.below(241), 240 + sign * rng.below(241))
  rate = tight_rate(wild, memory, start, speed, end, 1 << rng.between(12, 21))
  var rig = Rig(wild, rate << rng.below(3), memory)
  rig.say("seek {start}")
  rig.say("play {speed} to {end}")
  :playing(stride) = rig.events()[0] else panic("play wasn't answered")
  rig.run_for(rng.below(200_000) * 1s / rate)
  (rig, Play { speed, end, stride })
}

fn Rig.has_ended(self) -> Bool { @events().last() is some(:ended(_)) }

// Returns the least rate at which a play goes on with the same stride, and the same need to buffer,
// as at `high`. A slip in a plan would show there.
fn Rig.tight_new_rate(self, high: Int) -> Int {
  outcome = @outcome_at(high)
  least_where(1, high, rate => @outcome_at(rate) == outcome)
}

fn Rig.outcome_at(self, rate: StatedRate) -> (Int, Bool)? {
  var trial = copy self
  :rate(_, some(plan)) = trial.prepare("rate {rate}") else return none
  (plan.course.stride, plan.head_start > 0)
}

// Until the answer, the play has to go on as if nothing had been said.
fn Rig.prepare_unnoticed(edit self, line: Str) -> Order {
  var quiet = copy self
  order = @prepare(line)
  if @planning_time > 0s { quiet.run_for(@now - quiet.now) }
  expect @timeline == quiet.timeline
  order
}

// A slowed play's stride never narrows, and is no wider than a new play's would be. `before` is the
// rig as it was just before the answer.
fn Rig.expect_fair_stride(self, before: Rig, play: Play, stride: Int) {
  expect stride >= play.stride

  // A stride is chosen from where the play was when its planning began.
  if @planning_time > 0s { return }
  budget = Budget { link: Link(@rate), memory: @session.memory.capacity }
  afresh = stride_for(@video, budget, before.session.position, play.speed, play.end)
  if afresh >= play.stride { expect stride <= afresh }
}

fn Rig.expect_every_multiple(self, before: Rig, play: Play, stride: Int) {
  position = before.session.position
  shown = @shows().map(((frame, _)) => frame)
  expect shown == multiples_after(position, stride * play.speed.units.sign(), play.end)
  expect @events().last() == :ended(shown.last() else position)
}

// Every show is on the old schedule, or else on a new one after no more buffering than a play's.
fn Rig.expect_on_time(self, before: Rig, play: Play, stride: Int, keeps_schedule: Bool) {
  (first, first_at) = @shows().first() else return
  piece_time = Link(@rate).piece_time()
  var origin = first_at, slack = 0s
  if before.shows().last() is some((last, at)) {
    due = at + interval_for(max((first - last).abs(), play.stride), play.speed)
    old_slack = before.session.link.piece_time() + 2us
    expect first_at >= due - old_slack
    if keeps_schedule { (origin, slack) = (due, old_slack) }
  }

  if not keeps_schedule {
    buffering = max(@time_to_load(first) + 3s, interval_for(stride, play.speed))
    expect first_at - @timeline[0].at <= buffering + 2 * piece_time
  }

  for count, (_, at) in @shows() {
    due = origin + count * stride * 1000 * 1s / (24 * play.speed.units.abs())
    expect due - slack - count * 1us <= at <= due + piece_time + slack
  }
}

fn try_lower_rate(seed: Int, planning_time: Duration = 0s) {
  var rng = random.new(seed)
  (started, play) = start_wild_play(edit rng)
  if started.has_ended() { return }

  var rig = copy started
  rig.planning_time = planning_time
  rate = rig.tight_new_rate(1 + rng.below(rig.session.link.rate))
  keeps_schedule = rig.outcome_at(rate) is some((_, false))
  order = rig.prepare_unnoticed("rate {rate}")
  before = copy rig
  rig.obey(order)
  if before.has_ended() {
    expect rig.events() == [:rate(rate, 0)]
    return
  }

  rig.finish()
  :rate(answered, stride) = rig.events()[0] else panic("rate wasn't answered")
  expect answered == rate
  rig.expect_fair_stride(before, play, stride)
  rig.expect_every_multiple(before, play, stride)
  rig.expect_on_time(before, play, stride, keeps_schedule)
}

test "a change of rate costs its answer, and leaves a still picture and the memory alone" {
  var rig = Rig(minute, 100_000, plenty)
  rig.say("seek 1007")
  rig.say(each("pause", "step back", "play 1 to 1010"))
  rig.finish()
  (position, before) = (rig.session.position, rig.player.bytes_received)
  rate = each(1, 100_000, 4_000_000)
  rig.say("rate {rate}")
  rig.finish()
  expect rig.events() == [:rate(rate, 0)] and rig.session.position == position
  rig.say("seek {position}")
  expect rig.player.bytes_received - before == 15 + 22  // this answer, the seek's and the show
}

test "a play whose frames are all held keeps its stride and its times at a far lower rate" {
  var rig = Rig(minute, 1_000_000, plenty)
  rig.say("play 1 to 200")
  rig.run_for(1s)
  var quiet = copy rig
  quiet.timeline.clear()
  rig.say("rate 2000")
  quiet.finish()
  rig.finish()
  expect rig.events()[0] == :rate(2000, 1) and rig.shows()[1..] == quiet.shows()[1..]

  // The first show waits for the answer's 15 bytes.
  expect rig.shows()[0] == (quiet.shows()[0].0, rig.timeline[0].at + 7500us)
}

test "a wider stride shows each of its frames when the old one would have" {
  var rig = Rig(minute, 1_000_000, 300_000)
  rig.say(each("seek 0", "seek 1440"))
  rig.say(if rig.session.position == 0 { "play 1" } else { "play -1" })
  rig.run_for(1s)
  var quiet = copy rig
  quiet.timeline.clear()
  rig.say("rate 12000")
  quiet.finish()
  rig.finish()
  expect rig.events()[0] == :rate(12_000, 48)
  expected = quiet.shows().filter(((frame, _)) => frame % 48 == 0)
  expect rig.shows().size == expected.size
  for count, (frame, at) in rig.shows() {
    expect frame == expected[count].0 and (at - expected[count].1).abs() < 25ms
  }
}

test "a play that's waiting on a very low rate goes on once the rate is raised" {
  var rig = Rig(minute, 1_000_000, minute.min_memory)
  rig.say("play 1")
  rig.run_for(1s)
  rig.say("rate 10")
  rig.run_for(1m)
  expect rig.events() == [:rate(10, 768)]
  rig.say("rate 1000000")
  rig.run_for(1s)
  expect rig.events() == [:rate(1_000_000, 768), :shown(768), :ended(768)]
}

test "a play is smooth after a lower rate, at the least that its new plan accepts" (seed: Int) {
  try_lower_rate(seed)
}

test "a play is smooth after a lower rate, however far it moves on while that's planned" (
  seed: Int,
) {
  var rng = random.stream(seed, 1)
  try_lower_rate(seed, rng.between(1, 1 << rng.between(4, 12)) * 1ms)
}

test "a play stays on time at a higher rate, in the less memory that it then takes" (seed: Int) {
  var rng = random.new(seed)
  wild = wild_video(edit rng)
  memory = wild.min_memory + rng.below(100_000)
  speed = draw_speed(edit rng, [0.3, 1, 4, -0.3, -1, -4])
  start = if speed > 0 { 0 } else { 480 }
  rate = tight_rate(wild, memory, start, speed, none, 1 << rng.between(12, 20))
  var rig = Rig(wild, rate, memory)
  rig.say("seek {start}")
  rig.say("play {speed}")
  :playing(stride) = rig.events()[0] else panic("play wasn't answered")
  rig.run_for(rng.below(200_000) * 1s / rate)
  before = rig.shows()
  rig.say("rate {rate + 1 + rng.below(rate)}")
  rig.finish()

  shows = before + rig.shows()
  expect shows.size == if speed > 0 { 480 / stride } else { 479 / stride + 1 }
  leeway = Link(rate).piece_time() + Link(rate).time_for(15)  // A show may wait for the answer too.
  for count, (_, at) in shows {
    expect at <= shows[0].1 + count * interval_for(stride, speed) + leeway
  }
}

test "no changes of rate take a play through the match faster than its speed" (seed: Int) {
  var rng = random.new(seed)
  speed = draw_speed(edit rng, [0.05, 1, 1.7, 13, -0.05, -1, -4])
  sign = speed.units.sign()
  start = 720 - sign * rng.below(721)
  var rig = Rig(minute, 1 << rng.between(12, 21), minute.min_memory + rng.below(plenty))
  rig.say("seek {start}")
  rig.say("play {speed}")
  [TimedEvent { at: answered_at, event: :playing(stride) }] =
    rig.timeline else panic("play wasn't answered")
  promised = course_after(start, stride * sign).next

  var shows = List<(Int, Duration)>()
  for _ in 0..rng.between(1, 6) {
    rig.say("rate {1 + rng.below(1 << rng.between(3, 21))}")
    rig.run_for(rng.below(2) * rng.below(3000) * 1ms)
    shows += rig.shows()
  }

  rig.say("rate 1000000")
  rig.run_for(10s)
  for count, (frame, at) in shows + rig.shows() {
    travel = (frame - promised) * sign * 1000 * 1s / (24 * speed.units.abs())
    expect at - answered_at >= travel - (count + 6) * 1us  // Each wait is rounded down to 1us.
  }
}

// The rig fails if the link is overrun, or if a byte that the player holds is sent again.
test "a loop loads each byte once, and keeps to each rate, however often that changes" (seed: Int) {
  var rng = random.new(seed), rig = Rig(minute, 100_000, 186_915)
  before = rig.player.frame_bytes_received
  rig.say("loop 1 861 938")
  for _ in 0..rng.below(300) {
    rate = 264 + rng.below(1 << rng.between(1, 17))
    rig.say("rate {rate}")
    expect rig.events() == [:rate(rate, 1)]
    if rng.chance(0.5) { rig.run_for(rng.below(100) * 1ms) }
  }

  rig.run_until_shown()
  expect rig.player.frame_bytes_received - before == 186_915
}

test "a loop whose shows a rate can't carry goes on at its speed, with some of its frames" {
  (rate, stride) = each((263, 2), (100, 3), (12, 24))
  sign = each(1, -1)
  var rig = Rig(minute, 1_000_000, plenty)
  rig.say("loop {sign} 861 938")
  rig.run_until_shown()
  rig.run_for(each(0, 1, 40, 76, 77) * refresh)
  (position, shown_at) = rig.shows().last() else panic("nothing was shown")
  rig.say("rate {rate}")
  rig.run_for(1m)
  expect rig.events()[0] == :rate(rate, stride) and rig.loads.is_empty()

  all = List.filled_by(78, i => if sign > 0 { 861 + i } else { 938 - i })
  lap = all.filter(frame => frame % stride == 0)
  start = lap.find_where(frame => (frame - position) * sign > 0) else 0
  interval = stride * 1s / 24
  expect (rig.shows().size - 60 * 24 / stride).abs() <= 1
  for count, (frame, at) in rig.shows() {
    expect frame == lap[(start + count) % lap.size]

    // The answer may hold up the first few.
    late = at - (shown_at + (count + 1) * interval)
    expect 0s <= late <= if count < 5 { 15s / rate } else { 0s }
  }
}

test "a loop that's thinned while it loads begins with its first frame, once that has all arrived" {
  var rig = Rig(minute, 4000, 300_000)
  rig.say("loop -1 861 938")
  rig.run_for(each(0s, 10s))
  rig.say("rate 20")
  expect rig.events() == [:rate(20, 16)]
  rig.say("rate 1000000")
  rig.run_for(4s)
  expect rig.events()
    == [Event.rate(1_000_000, 16)] + [928, 912, 896, 880, 864, 928].map(frame => Event.shown(frame))
}

test "a loop stops where it is, if the link can't carry the shows of any two of its frames" {
  var rig = Rig(minute, 1_000_000, plenty)
  rig.say("loop 1 861 938")
  rig.run_for(1s)
  position = rig.session.position
  rig.say("rate 5")
  rig.finish()
  expect rig.events() == [:rate(5, 0)] and rig.session.position == position
  rig.say("rate 1000000")
  rig.say("loop 1 861 938")
  expect rig.events() == [:looping(1, 861, 938, 0)]
}
