import random
import ./rig { Rig, Seen, Wandering }
import ./samples {
  draw_speed, least_where, minute, plenty, stride_for, three_minutes, tight_rate, wild_video,
}
import ./video { FrameSize }
import ./watch/player { Event }

test "opening shows the first frame, as soon as the link has carried it" {
  rig = Rig(minute, 8000, plenty)
  expect rig.events() == [:opened(1441), :shown(0)]
  bare = minute.size_of(0) * 1s / 8000
  expect bare < rig.now < bare * 11 / 10
}

test "any frame can be sought with the least memory" (targets: [u16]) {
  var rig = Rig(minute, 100_000, minute.min_memory)
  for number in targets.first_items(8) {
    target = Int(number) % minute.frame_count()
    rig.say("seek {target}")
    expect rig.events() == [:seeking(target), :shown(target)]
  }
}

test "a frame past the end is refused, and nothing moves" {
  var rig = Rig(minute, 8000, plenty)
  rig.say("seek {each(1441, Int.max_value())}")
  rig.run_for(1m)
  expect rig.events() == [:refused(4, 1440)]
}

test "frames that are still in memory aren't sent again" {
  var rig = Rig(minute, 8000, plenty)
  rig.say("seek 501")
  rig.say("seek 1001")
  before = rig.player.bytes_received
  rig.say("seek 501")
  expect rig.player.bytes_received - before == 22  // the answer and the show
}

test "a huge rate and memory are used only up to the server's quotas" {
  var session = Session(minute, Int.max_value(), 1 << 50)
  expect session.next(minute, 0s) == :send(:answer(:opened(1441, link.max_rate, max_memory)))
}

test "a stall isn't made up for with a burst" {
  var session = Session(minute, 8000, plenty)
  expect session.next(minute, 0s) is :send(_)
  expect session.next(minute, 10s) is :send(_)
  expect session.next(minute, 10s) is :wait_until(_)
}

test "stepping visits every frame once, in either direction, with the least memory" {
  (word, start, sign) = each(("forward", 0, 1), ("back", 1440, -1))
  var rig = Rig(minute, 100_000, minute.min_memory)
  rig.say("seek {start}")
  for count in 1..=1440 {
    rig.say("step {word}")
    frame = start + count * sign
    expect rig.events() == [:seeking(frame), :shown(frame)]
  }

  rig.say("step {word}")
  rig.run_for(1m)
  expect rig.events() == [:refused(4, 1440)]
}

test "a step waits for as long as the link takes, and can turn around" {
  var rig = Rig(minute, 1, minute.min_memory)
  rig.say("seek 48")
  rig.say("step back")
  expect rig.events() == [:seeking(47), :shown(47)]
  expect rig.seen[1].at - rig.seen[0].at > 4h
  rig.say("step forward")
  expect rig.events() == [:seeking(48), :shown(48)]
}

test "a mistyped line costs its answer, and leaves the position and the memory alone" {
  var rig = Rig(minute, 8000, plenty)
  rig.say("seek 1007")
  before = rig.player.bytes_received
  rig.say("step bak")
  rig.run_for(1m)
  expect rig.events() == [:refused(5, 0)] and rig.session.position == 1007
  rig.say("seek 1007")
  expect rig.player.bytes_received - before == 15 + 22  // the refusal, the answer and the show
}

test "while the viewer looks at a frame, the next steps are loaded but not shown" {
  var rig = Rig(minute, 8000, plenty)
  rig.say("seek 490")
  rig.say("step back")
  rig.run_for(1m)
  expect rig.events() == [:seeking(489), :shown(489)]

  // These cross a key frame, and each is on the screen for one refresh.
  rig.say("step back")
  start = rig.now
  for _ in 0..24 { rig.say("step back") }
  expect 24 * refresh <= rig.now - start <= 24 * (refresh + 25ms)
}

test "a step loads 48 frames ahead, and then leaves the link alone" {
  (word, sign) = each(("forward", 1), ("back", -1))
  var rig = Rig(minute, 100_000, plenty)
  rig.say("seek 480")
  rig.say("step {word}")
  rig.finish()

  // No other frame is built from an odd one, so those are only loaded for their own sake.
  expect rig.player.bytes_of(480 + 49 * sign) is not none
  expect rig.player.bytes_of(480 + 51 * sign) is none
}

test "a step that's shown late still stays on the screen for a refresh" {
  var rig = Rig(minute, 4_000_000, plenty)
  rig.say("step forward")
  rig.run_for(1s)
  rig.say("step forward")

  // The next step's frame is loaded, so it only waits for the refresh. The server oversleeps that.
  rig.session.obey(minute, :step(:forward), rig.now)
  rig.run_for(1ms)
  rig.oversleep(refresh + each(45ms, 1ms, 1s))
  late_at = rig.now
  rig.run_for(0s)
  expect rig.shows().last() == (3, late_at)

  rig.say(each("step forward", "seek 1", "play 1"))
  rig.run_for(1s)
  expect rig.shows()[0].1 >= late_at + refresh
}

test "`shot next` visits every later shot once, and `shot back` every earlier one" {
  start = each(0, 306, 307, 308, 366, 367, 1331, 1440)
  all = List.filled_by(6, index => (index + 1, minute.shots[index]))
  (word, visited) = each(
    ("next", all.filter(((_, shot)) => shot.first > start)),
    ("back", all.filter(((_, shot)) => shot.first < start).reversed()),
  )

  var rig = Rig(minute, 100_000, minute.min_memory)
  rig.say("seek {start}")
  for (number, shot) in visited {
    rig.say("shot {word}")
    rig.finish()
    expect rig.events() == [:shot(number, 6, shot.first, shot.last), :shown(shot.first)]
  }

  rig.say("shot {word}")
  rig.finish()
  expect rig.events() == [:refused(6, 6)]
}

test "a match with no shots refuses them all" {
  var rig = Rig(Video(List.filled(49, FrameSize(250))), 8000, plenty)
  rig.say("shot {each("1", "next", "back")}")
  expect rig.events() == [:refused(6, 0)]
  rig.say("loop 1")
  expect rig.events() == [:refused(6, 0)]
}

test "`loop` takes the latest shot that has begun" {
  (position, first, last) =
    each((307, 307, 366), (403, 307, 366), (404, 404, 464), (1440, 1331, 1379))
  var rig = Rig(minute, 100_000, plenty)
  rig.say("seek 306")
  rig.say("loop 1")
  expect rig.events() == [:refused(6, 6)]
  rig.say("seek {position}")
  rig.say("loop 1")
  expect rig.events()[0] is :looping(1, lowest, highest, _) and (lowest, highest) == (first, last)
}

test "a shot of one frame can't be looped" {
  cut_off =
    Video(List.filled(49, FrameSize(250)), is_moving: List.filled_by(49, frame => frame == 48))
  var rig = Rig(cut_off, 8000, plenty)
  rig.say("shot 1")
  rig.say("loop 1")
  expect rig.events() == [:refused(7, 0)]
}

// The longest that it takes to send a play's answer and all that `shown` needs, with the drops.
fn time_to_load(video: Video, rate: Int, shown: Frame) -> Duration {
  link = Link(rate)
  var time = link.time_for(11)
  for frame in frames.needs(shown) {
    size = video.size_of(frame)
    time += link.time_for(23) + size.ceil_div(link.piece_size()) * link.piece_time()
    time += size.ceil_div(250) * link.time_for(11)
  }

  time
}

// Plays to the end of the video, or to `end`. It may buffer for 3 s, and then the frames have to be
// evenly spaced, and each on time but for one piece.
fn Rig.expect_smooth_play(edit self, speed: Speed, end: Frame? = none) {
  start = @session.position
  @say(if end is some(frame) { "play {speed} to {frame}" } else { "play {speed}" })
  @finish()
  :playing(spacing) = @events()[0] else panic("play wasn't answered")
  stride = spacing * speed.units.sign()
  shows = @shows()
  last = shows.last()?.0 else start
  limit = end else (if stride > 0 { @video.frame_count() - 1 } else { 0 })
  expect @events().last() == :ended(last) and (last + stride - limit) * stride > 0

  (first, first_at) = shows.first() else return
  expect (last - limit) * stride <= 0
  expect 0 < (first - start) * stride.sign() <= spacing
  piece_time = (Link(@rate).piece_size() + 15) * 1s / @rate + 1us
  expect first_at - @seen[0].at <= time_to_load(@video, @rate, first) + 3s + piece_time
  for count, (frame, at) in shows {
    expect frame == first + count * stride
    due = first_at + count * spacing * 1000 * 1s / (24 * speed.units.abs())
    expect due - count * 1us <= at <= due + piece_time  // An interval is rounded down to 1us.
  }
}

test "playing is smooth on any link, in either direction" {
  rate = each(2000, 12_000, 30_000, 60_000)
  speed: Speed = each(0.5, -1, 4, -30)
  var rig = Rig(minute, rate, each(minute.min_memory, plenty))
  rig.say("seek 701")
  rig.expect_smooth_play(speed)
  expect rig.shows().size >= 1
}

test "a pause stops the shows and the loading, and playing goes on from there" {
  var rig = Rig(minute, 100_000, plenty)
  rig.say("play 1")
  rig.run_for(5s)
  (last, _) = rig.shows().last() else panic("nothing was shown")
  rig.say("pause")
  received = rig.player.bytes_received
  rig.run_for(1m)
  expect rig.events() == [:paused(last)] and rig.player.bytes_received == received

  // It's loaded already, so there's no buffering.
  rig.say("play 1")
  rig.run_for(1ms)
  expect rig.events() == [:playing(1), :shown(last + 1)]
}

test "a shot that has just been played can be looped with nothing to load" {
  (rate, memory, start, speed, last) = each(
    (16_000, 500_000, 0, "0.25", 936),
    (200_000, 500_000, 850, "1", 940),
    (1_000_000, 2 << 20, 850, "1", 940),
    (1_000_000, 500_000, 950, "-1", 858),
  )

  var rig = Rig(video.make_up(180, 1), rate, memory)
  rig.say("seek {start}")
  rig.say("play {speed}")
  expect rig.events() == [:playing(1)]
  rig.run_to(last)
  rig.say("pause")
  rig.say(if last < start { "loop 1 861 938" } else { "loop 1" })
  expect rig.events() == [:looping(1, 861, 938, 0)]
}

test "stepping back over what has just been played loads none of it again" {
  var rig = Rig(video.make_up(180, 1), 200_000, 500_000)
  rig.say("seek 850")
  rig.say("play 1 to 1000")
  rig.finish()
  expect rig.events().last() == :ended(1000)

  played = needed_after(1000, -1, 861)
  for frame in reverse 861..=999 {
    rig.say("step back")
    expect rig.events() == [:seeking(frame), :shown(frame)]
    expect not rig.loads.any(load => load is :keep(kept, _) and played.has(kept))
  }
}

test "a play that doesn't fit in the memory leaves its last shot there" {
  (start, speed, end, first, last) = each((750, 1, 1100, 1041, 1089), (1200, -1, 861, 861, 938))
  var rig = Rig(video.make_up(180, 1), 1_000_000, 400_000)
  rig.say("seek {start}")
  rig.say("play {speed} to {end}")
  rig.finish()
  expect rig.events()[0] == :playing(1) and rig.events().last() == :ended(end)
  expect rig.loads.any(load => load is :drop(_))
  rig.say("loop 1 {first} {last}")
  expect rig.events() == [:looping(1, first, last, 0)]
}

test "frames left over from later in the match don't push out a shot that has just been played" {
  var rig = Rig(three_minutes, 200_000, 500_000)
  rig.say("seek 3000")
  rig.say("play 1")
  rig.run_to(3400)
  rig.say("seek 850")
  for stop in [each(851, 900), 940] {
    rig.say("play 1")
    rig.run_to(stop)
    rig.say("pause")
  }

  rig.say("loop 1")
  expect rig.events() == [:looping(1, 861, 938, 0)]
}

test "a play that half the memory wouldn't do for keeps its stride, and is on time" {
  set_time_limit(120s)
  match_video = video.make_up(180, 1)
  var rig = Rig(match_video, 40_000, 300_000)
  expect stride_for(match_video, Budget { link: Link(40_000), memory: 150_000 }, 0, 1, none) > 1
  rig.expect_smooth_play(1)
  expect rig.events()[0] == :playing(1)
}

test "a refused line changes neither which frames a play shows, nor when" {
  (line, refusal) = each(
    ("seek 1441", Event.refused(4, 1440)),
    ("paws", Event.refused(5, 0)),
    ("shot 7", Event.refused(6, 6)),
    ("play -1 to 1441", Event.refused(4, 1440)),
  )
  var quiet = Rig(minute, 4_000_000, plenty)
  quiet.say("play 2")
  quiet.run_for(each(0s, 5s))
  var refused = copy quiet
  quiet.seen.clear()
  refused.say(line)
  quiet.finish()
  refused.finish()
  expect refused.events() == [refusal] + quiet.events()

  // Either may have had to wait for a piece to cross.
  expected = quiet.shows()
  for count, (_, at) in refused.shows() { expect (at - expected[count].1).abs() < 1ms }
}

// The rig fails if the link is overrun.
test "any number of mistyped lines changes no frame of a play, and keeps to the rate" (seed: Int) {
  var rng = random.new(seed)
  wild = wild_video(edit rng)
  var quiet = Rig(wild, 1 << rng.between(8, 21), wild.min_memory + rng.below(2) * plenty)
  quiet.say("seek {rng.below(481)}")
  quiet.say("play {["1", "-1", "0.3", "13", "-60"][rng.below(5)]}")
  quiet.seen.clear()
  var noisy = copy quiet, events = List<Event>()
  quiet.finish()

  slip_count = rng.below(500)
  for _ in 0..slip_count {
    noisy.say("paws")
    if rng.chance(0.1) { noisy.run_for(rng.below(500) * 1ms) }
    events += noisy.events()
  }

  noisy.seen.clear()
  noisy.finish()
  events += noisy.events()
  expect events.count(event => event == :refused(5, 0)) == slip_count
  expect events.filter(event => event != :refused(5, 0)) == quiet.events()
}

test "playing with nothing left in that direction ends at once" {
  var rig = Rig(minute, 8000, plenty)
  rig.say("play -1")
  rig.finish()
  expect rig.events() == [:playing(1), :ended(0)]
}

test "a stall puts the schedule back, and no frame is skipped or rushed" {
  var rig = Rig(minute, 100_000, 200_000)
  rig.say("play 1")
  rig.run_for(5s)
  position = rig.session.position
  rig.now += 10s
  if each(false, true) { rig.say("seek 9999") }  // This is refused, so the play goes on.
  rig.run_for(1s)
  expect 23 <= rig.session.position - position <= 25
  frames = rig.shows().map(((frame, _)) => frame)
  expect frames.has(position + 1) and frames == List.filled_by(frames.size, i => frames[0] + i)
}

fn try_wild_session(seed: Int, end: Frame? = none) {
  var rng = random.new(seed)
  wild = wild_video(edit rng)
  memory = wild.min_memory + rng.below(3) * rng.below(30_000)
  speed = draw_speed(edit rng, [0.3, 1, 1.7, 4, 13, 60, -0.3, -1, -1.7, -4, -13, -60])
  start = rng.below(481)
  rate = tight_rate(wild, memory, start, speed, end, 1 << rng.between(10, 21))

  var rig = Rig(wild, rate, memory)
  rig.wander(edit rng, Wandering {
    most_stops: 5,
    first: start - 100,
    last: start + 100,
    lines: ["step back", "step forward", "play 1", "play -2"],
    most_bytes: 60_000,
  })

  rig.say("seek {start}")
  rig.expect_smooth_play(speed, end)
}

test "playing is smooth after any history, on the thinnest link that the plan accepts" (seed: Int) {
  try_wild_session(seed)
}

test "playing up to a frame is just as smooth" (seed: Int) {
  var rng = random.stream(seed, 1)
  try_wild_session(seed, rng.below(481))
}

test "a play loads nothing beyond its end, apart from what its last frame depends on" {
  var rig = Rig(minute, 1_000_000, plenty)
  rig.say("play 1 to 9")
  rig.finish()
  expect rig.session.memory.slots.keys().sorted() == [0, 1, 2, 3, 4, 5, 6, 7, 8, 9, 10, 12]
}

test "slow motion is smooth too, on the thinnest links, and straight after another play" (
  seed: Int,
) {
  var rng = random.new(seed)
  speed = draw_speed(edit rng, [0.001, 0.013, 0.1, 0.999, -0.001, -0.013, -0.1, -0.999])
  wild = wild_video(edit rng)
  rate = 1 + rng.below(1 << rng.between(1, 14))
  var rig = Rig(wild, rate, wild.min_memory + rng.below(3) * rng.below(200_000))
  rig.say("seek {rng.below(481)}")
  rig.say(["play 0.01", "play -0.01", "play 1", "play -2"][rng.below(4)])
  rig.run_for(rng.below(200_000) * 1s / rate)
  rig.expect_smooth_play(speed)
}

// The second play shows 141, which needs both 104 and 136. The first left 136 in memory, in the
// room that 104 needs. If 104 waited for a show to free some other room, 141 would be late.
test "a frame left over from earlier doesn't hold up one that's needed sooner" {
  var sizes = List<FrameSize>.filled(481, 500)
  for (frame, size) in [(104, 27_000), (116, 24_000), (136, 12_000), (152, 29_000)] {
    sizes[frame] = FrameSize(size)
  }

  var rig = Rig(Video(sizes), 65_359, 93_174)
  rig.say("seek 81")
  rig.say("play 1")
  rig.run_for(1_094_316us)
  rig.say("seek 163")
  rig.expect_smooth_play(-1.7)

  // This shows that the two did compete for the room.
  moves = rig.loads.filter(load => load is :keep(104 | 136, _) | :drop(104 | 136))
  expect moves[..3] == [:drop(136), :keep(104, 27_000), :keep(136, 12_000)]
}

test "stepping never sticks in a wild video, with the least memory" (seed: Int) {
  var rng = random.new(seed)
  wild = wild_video(edit rng)
  var rig = Rig(wild, 1 << rng.between(10, 21), wild.min_memory)
  (word, sign) = if rng.chance(0.5) { ("forward", 1) } else { ("back", -1) }
  start = 240 + rng.between(-48, 48)
  rig.say("seek {start}")
  for count in 1..=key_interval + 1 {
    rig.say("step {word}")
    rig.run_for(rng.below(3) * 100ms)
    expect rig.events() == [:seeking(start + count * sign), :shown(start + count * sign)]
  }
}

// Starts a loop, and checks its loading and three laps against what the answer promised.
fn Rig.expect_loop(edit self, speed: Speed, first: Frame, last: Frame) {
  before = copy @player
  @say("loop {speed} {first} {last}")
  [:looping(stride, lowest, highest, bytes)] = @events() else panic("the loop was refused")
  var lap = List.filled_by((highest - lowest) / stride + 1, i => lowest + i * stride)
  if speed < 0 { lap.reverse() }
  needed = Set.of(lap.flat_map(frame => frames.needs(frame)))
  expect bytes
    == needed.keys().sum(frame => @video.size_of(frame) - (before.bytes_of(frame)?.size else 0))

  @run_until_shown()
  expect @player.frame_bytes_received - before.frame_bytes_received == bytes
  expect needed.all(frame => @player.bytes_of(frame)?.size == @video.size_of(frame))
  expect not @loads.any(load => load is :drop(frame) and needed.has(frame))

  @loads.clear()
  interval = stride * 1000 * 1s / (24 * speed.units.abs())
  start = @now
  @run_for(3 * lap.size * interval)
  expect @loads.is_empty() and @events().size == @shows().size + 1
  expect @shows()
    == List.filled_by(3 * lap.size + 1, i => (lap[i % lap.size], start + i * interval))
}

test "a loop loads just what's missing after any history, even if it only just fits" (seed: Int) {
  var rng = random.new(seed)
  wild = wild_video(edit rng)
  speed = draw_speed(edit rng, [0.01, 1, 1.7, 5, 13, -0.3, -1, -4, -24])
  first = rng.below(385)
  last = first + rng.between(48, 96)
  hungriest =
    Set.of(List.filled_by(last - first + 1, i => first + i).flat_map(frame => frames.needs(frame)))
  size = hungriest.keys().sum(frame => wild.size_of(frame))
  rate = size.ceil_div(30) << rng.below(8)
  var rig = Rig(wild, rate, max(size - rng.below(2) * rng.below(size), 2 * wild.min_memory))
  rig.wander(edit rng, Wandering {
    most_stops: 5,
    first: first - 100,
    last: first + 200,
    lines: ["step back", "play 1", "play -2", "loop 1 0 480", "loop 1 {first} {last}"],
    most_bytes: 200_000,
  })

  rig.expect_loop(speed, first, last)
}

test "a loop that fills the memory to the byte replaces another" {
  var rig = Rig(minute, 1_000_000, 186_915)
  rig.expect_loop(1, 307, 366)
  rig.expect_loop(each(1, -1), 861, 938)
  expect rig.events()[0] is :looping(1, ..) and rig.player.used == 186_915
}

test "a refused line changes nothing that a loop loads or shows" {
  (line, refusal) = each(
    ("loop 1 9 9", Event.refused(7, 0)),
    ("loop 1 0 1441", Event.refused(4, 1440)),
    ("play 1 to 1441", Event.refused(4, 1440)),
    ("loop 1", Event.refused(6, 6)),
    ("shot 0", Event.refused(6, 6)),
    ("loop", Event.refused(5, 0)),
  )

  var quiet = Rig(minute, 8000, minute.min_memory)
  quiet.say("loop -1 50 70")
  quiet.run_for(each(0s, 1s, 10s))
  var refused = copy quiet
  quiet.seen.clear()
  quiet.loads.clear()
  refused.say(line)
  quiet.run_for(20s)
  refused.run_for(20s)
  expect refused.events()[..200] == [refusal] + quiet.events()[..199]
    and refused.loads == quiet.loads
}

test "a stall puts a loop's schedule back, and no frame is skipped or rushed" {
  var rig = Rig(minute, 100_000, plenty)
  rig.say("loop 1 0 9")
  rig.run_for(5s)
  position = rig.session.position
  rig.seen.clear()
  rig.now += 10s
  rig.run_for(1s)
  expect rig.events() == List.filled_by(25, i => Event.shown((position + 1 + i) % 10))
}

test "a change of rate costs its answer, and leaves a still picture and the memory alone" {
  var rig = Rig(minute, 100_000, plenty)
  rig.say("seek 1007")
  rig.say(each("pause", "step back", "play 1 to 1010"))
  rig.finish()
  (position, before) = (rig.session.position, rig.player.bytes_received)
  rate = each(1, 100_000, 4_000_000)
  rig.say("rate {rate}")
  rig.finish()
  expect rig.events() == [:rate(rate, 0)] and rig.session.position == position
  rig.say("seek {position}")
  expect rig.player.bytes_received - before == 15 + 22  // this answer, the seek's and the show
}

// The rig fails if the link is overrun, or if a byte that the player holds is sent again.
test "a loop loads each byte once, and keeps to each rate, however often that changes" (seed: Int) {
  var rng = random.new(seed), rig = Rig(minute, 100_000, 186_915)
  before = rig.player.frame_bytes_received
  rig.say("loop 1 861 938")
  for _ in 0..rng.below(300) {
    rate = 264 + rng.below(1 << rng.between(1, 17))
    rig.say("rate {rate}")
    expect rig.events() == [:rate(rate, 1)]
    if rng.chance(0.5) { rig.run_for(rng.below(100) * 1ms) }
  }

  rig.run_until_shown()
  expect rig.player.frame_bytes_received - before == 186_915
}

test "a play whose frames are all held keeps its stride and its times at a far lower rate" {
  var rig = Rig(minute, 1_000_000, plenty)
  rig.say("play 1 to 200")
  rig.run_for(1s)
  var quiet = copy rig
  quiet.seen.clear()
  rig.say("rate 2000")
  quiet.finish()
  rig.finish()
  expect rig.events()[0] == :rate(2000, 1) and rig.shows()[1..] == quiet.shows()[1..]

  // The first show waits for the answer's 15 bytes.
  expect rig.shows()[0] == (quiet.shows()[0].0, rig.seen[0].at + 7500us)
}

test "a wider stride shows each of its frames when the old one would have" {
  var rig = Rig(minute, 1_000_000, 300_000)
  rig.say(each("seek 0", "seek 1440"))
  rig.say(if rig.session.position == 0 { "play 1" } else { "play -1" })
  rig.run_for(1s)
  var quiet = copy rig
  quiet.seen.clear()
  rig.say("rate 12000")
  quiet.finish()
  rig.finish()
  expect rig.events()[0] == :rate(12_000, 48)
  expected = quiet.shows().filter(((frame, _)) => frame % 48 == 0)
  expect rig.shows().size == expected.size
  for count, (frame, at) in rig.shows() {
    expect frame == expected[count].0 and (at - expected[count].1).abs() < 25ms
  }
}

test "a wider stride isn't sent the frames that the player holds for it again" {
  var rig = Rig(video.make_up(180, 1), 1_000_000, each(300_000, 2 << 20))
  rig.say("play 60")
  expect rig.events() == [:playing(96)]
  rig.run_to(7296)
  rig.say("rate 200000")
  held = copy rig.player
  rig.run_to(28_800)
  expect rig.events()
    == [Event.rate(200_000, 144)] + List.filled_by(150, i => Event.shown(7344 + 144 * i))
  expect not rig.loads.any(load => load is :keep(frame, _) and held.bytes_of(frame) is not none)
}

// The frames that a play from `position` to `end` shows.
fn multiples_after(position: Frame, stride: Int, end: Frame) -> List<Int> {
  ahead = List.filled_by((end - position).abs(), i => position + stride.sign() * (i + 1))
  ahead.filter(frame => frame % stride == 0)
}

// The same, with all that those frames depend on.
fn needed_after(position: Frame, stride: Int, end: Frame) -> Set<Frame> {
  Set.of(multiples_after(position, stride, end).flat_map(frame => frames.needs(frame)))
}

const all_over = Wandering {
  most_stops: 3,
  first: 0,
  last: 1440,
  lines: ["step back", "play 1", "play -2", "play 13"],
  most_bytes: 300_000,
}

test "after a lower rate, a frame that the play needs only makes way if no other can" (seed: Int) {
  var rng = random.new(seed)
  speed = draw_speed(edit rng, [0.3, 1, 2.5, 13, 60, -0.3, -1, -5, -13])
  sign = speed.units.sign()
  (start, end) = (720 - sign * rng.below(300), 720 + sign * rng.between(100, 400))
  rate = 1 << rng.between(14, 20)
  var rig = Rig(minute, rate, minute.min_memory + rng.below(300_000))
  rig.wander(edit rng, all_over)
  rig.say("seek {start}")
  rig.say("play {speed} to {end}")
  rig.run_for(rng.below(400_000) * 1s / rate)
  rig.say("rate {rate / rng.between(2, 30)}")
  [:rate(_, stride)] = rig.events() else panic("rate wasn't answered")
  while rig.next_keep_or_drop() is some(load) {
    :drop(frame) = load else continue
    needed = needed_after(rig.session.position, stride * sign, end)
    if needed.has(frame) {
      expect needed.has_all(Set.of(rig.session.memory.slots.keys()))
    }
  }
}

// The least memory with which a play from the session's position gets the stride that it has now.
fn Rig.least_memory_for(self, speed: Speed, end: Frame, stride: Int) -> Int {
  least_where(@video.min_memory, @session.memory.capacity, memory => {
    stride_for(@video, Budget { link: @session.link, memory }, @session.position, speed, end)
      == stride
  })
}

fn bytes_in(frames: [Frame]) -> Int { frames.sum(frame => minute.size_of(frame)) }

// As many of the latest shows as fit in `room`, with all that they depend on.
fn Rig.shown_last(self, room: Int) -> Set<Frame> {
  var latest = Set<Frame>()
  for (frame, _) in reverse @shows() {
    more = latest.union(Set.of(frames.needs(frame)))
    if bytes_in(more.keys()) > room { break }
    latest = more
  }

  latest
}

test "a play takes half the memory, or what it needs, and leaves the rest to what it showed last" (
  seed: Int,
) {
  var rng = random.new(seed)
  speed = draw_speed(edit rng, [0.3, 1, 2.5, 13, -0.3, -1, -5, -13])
  sign = speed.units.sign()
  (start, end) = (720 - sign * rng.below(200), 720 + sign * rng.between(50, 200))
  memory = minute.min_memory + rng.below(200_000)
  var rig = Rig(minute, 4000 + rng.below(1 << rng.between(14, 18)), memory)
  rig.wander(edit rng, all_over)
  rig.say("seek {start}")
  rig.say("play {speed} to {end}")
  [:playing(stride)] = rig.events() else panic("play wasn't answered")
  share = max(memory / 2, rig.least_memory_for(speed, end, stride))

  var loaded = Set<Frame>()
  while rig.next_keep_or_drop() is some(load) {
    needed = needed_after(rig.session.position, stride * sign, end)
    if load is :keep(frame, _) {
      loaded.add(frame)
      expect bytes_in(loaded.intersection(needed).keys()) <= share
    } else if load is :drop(frame) and needed.has(frame) {
      // Only the frames that have been shown may stay instead, and only if it needs over half.
      held = Set.of(rig.session.memory.slots.keys())
      others = held.difference(needed)
      expect rig.shown_last(Int.max_value()).union(Set.of(frames.needs(start))).has_all(others)
      expect others.is_empty()
        or bytes_in(held.intersection(needed).keys() + [frame]) + video.max_frame_size > memory / 2
    } else if load is :drop(frame) {
      expect not rig.shown_last(memory - share).has(frame)
    }
  }
}

test "a play that's waiting on a very low rate goes on once the rate is raised" {
  var rig = Rig(minute, 1_000_000, minute.min_memory)
  rig.say("play 1")
  rig.run_for(1s)
  rig.say("rate 10")
  rig.run_for(1m)
  expect rig.events() == [:rate(10, 768)]
  rig.say("rate 1000000")
  rig.run_for(1s)
  expect rig.events() == [:rate(1_000_000, 768), :shown(768), :ended(768)]
}

// Returns the least rate at which a play goes on with the same stride, and the same need to buffer,
// as at `high`. A slip in a plan would show there.
fn Rig.tight_new_rate(self, high: Int) -> Int {
  outcome = @outcome_at(high)
  least_where(1, high, rate => @outcome_at(rate) == outcome)
}

fn Rig.outcome_at(self, rate: StatedRate) -> (Int, Bool)? {
  var trial = copy self
  :rate(_, some(plan)) = trial.prepare("rate {rate}") else return none
  (plan.course.stride, plan.head_start > 0)
}

data Play { speed: Speed, end: Frame, stride: Int }

// Starts a play of a wild video on a link with little to spare, and lets it run for a while.
fn start_wild_play(edit rng: random.Rng) -> (Rig, Play) {
  wild = wild_video(edit rng)
  memory = wild.min_memory + rng.below(3) * rng.below(200_000)
  speed = draw_speed(edit rng, [0.05, 0.3, 1, 1.7, 4, 13, -0.05, -0.3, -1, -1.7, -4, -13])
  sign = speed.units.sign()
  (start, end) = (240 - sign * rng.below(241), 240 + sign * rng.below(241))
  rate = tight_rate(wild, memory, start, speed, end, 1 << rng.between(12, 21))
  var rig = Rig(wild, rate << rng.below(3), memory)
  rig.say("seek {start}")
  rig.say("play {speed} to {end}")
  :playing(stride) = rig.events()[0] else panic("play wasn't answered")
  rig.run_for(rng.below(200_000) * 1s / rate)
  (rig, Play { speed, end, stride })
}

fn Rig.has_ended(self) -> Bool { @events().last() is some(:ended(_)) }

// Until the answer, the play has to go on as if nothing had been said.
fn Rig.prepare_unnoticed(edit self, line: Str) -> Order {
  var quiet = copy self
  order = @prepare(line)
  if @planning_time > 0s { quiet.run_for(@now - quiet.now) }
  expect @seen == quiet.seen
  order
}

// A slowed play's stride never narrows, and is no wider than a new play's would be. `before` is the
// rig as it was just before the answer.
fn Rig.expect_fair_stride(self, before: Rig, play: Play, stride: Int) {
  expect stride >= play.stride

  // A stride is chosen from where the play was when its planning began.
  if @planning_time > 0s { return }
  budget = Budget { link: Link(@rate), memory: @session.memory.capacity }
  afresh = stride_for(@video, budget, before.session.position, play.speed, play.end)
  if afresh >= play.stride { expect stride <= afresh }
}

fn Rig.expect_every_multiple(self, before: Rig, play: Play, stride: Int) {
  position = before.session.position
  shown = @shows().map(((frame, _)) => frame)
  expect shown == multiples_after(position, stride * play.speed.units.sign(), play.end)
  expect @events().last() == :ended(shown.last() else position)
}

// Every show is on the old schedule, or else on a new one after no more buffering than a play's.
fn Rig.expect_on_time(self, before: Rig, play: Play, stride: Int, keeps_schedule: Bool) {
  (first, first_at) = @shows().first() else return
  piece_time = Link(@rate).piece_time()
  var origin = first_at, slack = 0s
  if before.shows().last() is some((last, at)) {
    due = at + interval_for(max((first - last).abs(), play.stride), play.speed)
    old_slack = before.session.link.piece_time() + 2us
    expect first_at >= due - old_slack
    if keeps_schedule { (origin, slack) = (due, old_slack) }
  }

  if not keeps_schedule {
    buffering = max(time_to_load(@video, @rate, first) + 3s, interval_for(stride, play.speed))
    expect first_at - @seen[0].at <= buffering + 2 * piece_time
  }

  for count, (_, at) in @shows() {
    due = origin + count * stride * 1000 * 1s / (24 * play.speed.units.abs())
    expect due - slack - count * 1us <= at <= due + piece_time + slack
  }
}

fn try_lower_rate(seed: Int, planning_time: Duration = 0s) {
  var rng = random.new(seed)
  (started, play) = start_wild_play(edit rng)
  if started.has_ended() { return }

  var rig = copy started
  rig.planning_time = planning_time
  rate = rig.tight_new_rate(1 + rng.below(rig.session.link.rate))
  keeps_schedule = rig.outcome_at(rate) is some((_, false))
  order = rig.prepare_unnoticed("rate {rate}")
  before = copy rig
  rig.obey(order)
  if before.has_ended() {
    expect rig.events() == [:rate(rate, 0)]
    return
  }

  rig.finish()
  :rate(answered, stride) = rig.events()[0] else panic("rate wasn't answered")
  expect answered == rate
  rig.expect_fair_stride(before, play, stride)
  rig.expect_every_multiple(before, play, stride)
  rig.expect_on_time(before, play, stride, keeps_schedule)
}

test "a play is smooth after a lower rate, at the least that its new plan accepts" (seed: Int) {
  try_lower_rate(seed)
}

test "it's just as smooth however far the play moves on while that's planned" (seed: Int) {
  var rng = random.stream(seed, 1)
  try_lower_rate(seed, rng.between(1, 1 << rng.between(4, 12)) * 1ms)
}

test "a play stays on time at a higher rate, in the less memory that it then takes" (seed: Int) {
  var rng = random.new(seed)
  wild = wild_video(edit rng)
  memory = wild.min_memory + rng.below(100_000)
  speed = draw_speed(edit rng, [0.3, 1, 4, -0.3, -1, -4])
  start = if speed > 0 { 0 } else { 480 }
  rate = tight_rate(wild, memory, start, speed, none, 1 << rng.between(12, 20))
  var rig = Rig(wild, rate, memory)
  rig.say("seek {start}")
  rig.say("play {speed}")
  :playing(stride) = rig.events()[0] else panic("play wasn't answered")
  rig.run_for(rng.below(200_000) * 1s / rate)
  before = rig.shows()
  rig.say("rate {rate + 1 + rng.below(rate)}")
  rig.finish()

  shows = before + rig.shows()
  expect shows.size == if speed > 0 { 480 / stride } else { 479 / stride + 1 }
  leeway = Link(rate).piece_time() + Link(rate).time_for(15)  // A show may wait for the answer too.
  for count, (_, at) in shows {
    expect at <= shows[0].1 + count * interval_for(stride, speed) + leeway
  }
}

test "no changes of rate take a play through the match faster than its speed" (seed: Int) {
  var rng = random.new(seed)
  speed = draw_speed(edit rng, [0.05, 1, 1.7, 13, -0.05, -1, -4])
  sign = speed.units.sign()
  start = 720 - sign * rng.below(721)
  var rig = Rig(minute, 1 << rng.between(12, 21), minute.min_memory + rng.below(plenty))
  rig.say("seek {start}")
  rig.say("play {speed}")
  [Seen { at: answered_at, event: :playing(stride) }] = rig.seen else panic("play wasn't answered")
  promised = course_after(start, stride * sign).next

  var shows = List<(Int, Duration)>()
  for _ in 0..rng.between(1, 6) {
    rig.say("rate {1 + rng.below(1 << rng.between(3, 21))}")
    rig.run_for(rng.below(2) * rng.below(3000) * 1ms)
    shows += rig.shows()
  }

  rig.say("rate 1000000")
  rig.run_for(10s)
  for count, (frame, at) in shows + rig.shows() {
    travel = (frame - promised) * sign * 1000 * 1s / (24 * speed.units.abs())
    expect at - answered_at >= travel - (count + 6) * 1us  // Each wait is rounded down to 1us.
  }
}

test "a loop whose shows a rate can't carry goes on at its speed, with some of its frames" {
  (rate, stride) = each((263, 2), (100, 3), (12, 24))
  sign = each(1, -1)
  var rig = Rig(minute, 1_000_000, plenty)
  rig.say("loop {sign} 861 938")
  rig.run_until_shown()
  rig.run_for(each(0, 1, 40, 76, 77) * refresh)
  (position, shown_at) = rig.shows().last() else panic("nothing was shown")
  rig.say("rate {rate}")
  rig.run_for(1m)
  expect rig.events()[0] == :rate(rate, stride) and rig.loads.is_empty()

  all = List.filled_by(78, i => if sign > 0 { 861 + i } else { 938 - i })
  lap = all.filter(frame => frame % stride == 0)
  start = lap.find_where(frame => (frame - position) * sign > 0) else 0
  interval = stride * 1s / 24
  expect (rig.shows().size - 60 * 24 / stride).abs() <= 1
  for count, (frame, at) in rig.shows() {
    expect frame == lap[(start + count) % lap.size]

    // The answer may hold up the first few.
    late = at - (shown_at + (count + 1) * interval)
    expect 0s <= late <= if count < 5 { 15s / rate } else { 0s }
  }
}

test "a loop that's thinned while it loads begins with its first frame, once that has all arrived" {
  var rig = Rig(minute, 4000, 300_000)
  rig.say("loop -1 861 938")
  rig.run_for(each(0s, 10s))
  rig.say("rate 20")
  expect rig.events() == [:rate(20, 16)]
  rig.say("rate 1000000")
  rig.run_for(4s)
  expect rig.events()
    == [Event.rate(1_000_000, 16)] + [928, 912, 896, 880, 864, 928].map(frame => Event.shown(frame))
}

test "a loop stops where it is, if the link can't carry the shows of any two of its frames" {
  var rig = Rig(minute, 1_000_000, plenty)
  rig.say("loop 1 861 938")
  rig.run_for(1s)
  position = rig.session.position
  rig.say("rate 5")
  rig.finish()
  expect rig.events() == [:rate(5, 0)] and rig.session.position == position
  rig.say("rate 1000000")
  rig.say("loop 1 861 938")
  expect rig.events() == [:looping(1, 861, 938, 0)]
}
