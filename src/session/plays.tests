// Plays: their spacing, their timing and their ends.
import random
import ../budget { Budget }
import ../frames { Frame }
import ../link { Link }
import ../rig { Rig, Wandering }
import ../samples { draw_speed, minute, plenty, stride_for, tight_rate, wild_video }
import ../speed { Speed }
import ../video { FrameSize, Video }

// Plays to the end of the video, or to `end`. It may buffer for 3 s, and then the frames have to be
// evenly spaced, and each on time but for one piece.
fn Rig.expect_smooth_play(edit self, speed: Speed, end: Frame? = none) {
  start = @session.position
  @say(if end is some(frame) { "play {speed} to {frame}" } else { "play {speed}" })
  @finish()
  :playing(spacing) = @events()[0] else panic("play wasn't answered")
  stride = spacing * speed.units.sign()
  shows = @shows()
  last = shows.last()?.0 else start
  limit = end else (if stride > 0 { @video.frame_count() - 1 } else { 0 })
  expect @events().last() == :ended(last) and (last + stride - limit) * stride > 0

  (first, first_at) = shows.first() else return
  expect (last - limit) * stride <= 0
  expect 0 < (first - start) * stride.sign() <= spacing
  piece_time = (Link(@rate).piece_size() + 15) * 1s / @rate + 1us
  expect first_at - @timeline[0].at <= @time_to_load(first) + 3s + piece_time
  for count, (frame, at) in shows {
    expect frame == first + count * stride
    due = first_at + count * spacing * 1000 * 1s / (24 * speed.units.abs())
    expect due - count * 1us <= at <= due + piece_time  // An interval is rounded down to 1us.
  }
}

fn try_wild_session(seed: Int, end: Frame? = none) {
  var rng = random.new(seed)
  wild = wild_video(edit rng)
  memory = wild.min_memory + rng.below(3) * rng.below(30_000)
  speed = draw_speed(edit rng, [0.3, 1, 1.7, 4, 13, 60, -0.3, -1, -1.7, -4, -13, -60])
  start = rng.below(481)
  rate = tight_rate(wild, memory, start, speed, end, 1 << rng.between(10, 21))

  var rig = Rig(wild, rate, memory)
  rig.wander(edit rng, Wandering {
    most_stops: 5,
    first: start - 100,
    last: start + 100,
    lines: ["step back", "step forward", "play 1", "play -2"],
    most_bytes: 60_000,
  })

  rig.say("seek {start}")
  rig.expect_smooth_play(speed, end)
}

test "playing is smooth on any link, in either direction" {
  rate = each(2000, 12_000, 30_000, 60_000)
  speed: Speed = each(0.5, -1, 4, -30)
  var rig = Rig(minute, rate, each(minute.min_memory, plenty))
  rig.say("seek 701")
  rig.expect_smooth_play(speed)
  expect rig.shows().size >= 1
}

test "playing is smooth after any history, on the thinnest link that the plan accepts" (seed: Int) {
  try_wild_session(seed)
}

test "playing up to a frame is smooth after any history, on the thinnest link" (seed: Int) {
  var rng = random.stream(seed, 1)
  try_wild_session(seed, rng.below(481))
}

test "slow motion is smooth on the thinnest links, and straight after another play" (seed: Int) {
  var rng = random.new(seed)
  speed = draw_speed(edit rng, [0.001, 0.013, 0.1, 0.999, -0.001, -0.013, -0.1, -0.999])
  wild = wild_video(edit rng)
  rate = 1 + rng.below(1 << rng.between(1, 14))
  var rig = Rig(wild, rate, wild.min_memory + rng.below(3) * rng.below(200_000))
  rig.say("seek {rng.below(481)}")
  rig.say(["play 0.01", "play -0.01", "play 1", "play -2"][rng.below(4)])
  rig.run_for(rng.below(200_000) * 1s / rate)
  rig.expect_smooth_play(speed)
}

test "a play that half the memory wouldn't do for keeps its stride, and is on time" {
  set_time_limit(120s)
  match_video = video.make_up(180, 1)
  var rig = Rig(match_video, 40_000, 300_000)
  expect stride_for(match_video, Budget { link: Link(40_000), memory: 150_000 }, 0, 1, none) > 1
  rig.expect_smooth_play(1)
  expect rig.events()[0] == :playing(1)
}

// The second play shows 141, which needs both 104 and 136. The first left 136 in memory, in the
// room that 104 needs. If 104 waited for a show to free some other room, 141 would be late.
test "a frame left over from earlier doesn't hold up one that's needed sooner" {
  var sizes = List<FrameSize>.filled(481, 500)
  for (frame, size) in [(104, 27_000), (116, 24_000), (136, 12_000), (152, 29_000)] {
    sizes[frame] = FrameSize(size)
  }

  var rig = Rig(Video(sizes), 65_359, 93_174)
  rig.say("seek 81")
  rig.say("play 1")
  rig.run_for(1_094_316us)
  rig.say("seek 163")
  rig.expect_smooth_play(-1.7)

  // This shows that the two did compete for the room.
  moves = rig.loads.filter(load => load is :keep(104 | 136, _) | :drop(104 | 136))
  expect moves[..3] == [:drop(136), :keep(104, 27_000), :keep(136, 12_000)]
}

test "a play loads nothing beyond its end, apart from what its last frame depends on" {
  var rig = Rig(minute, 1_000_000, plenty)
  rig.say("play 1 to 9")
  rig.finish()
  expect rig.session.memory.slots.keys().sorted() == [0, 1, 2, 3, 4, 5, 6, 7, 8, 9, 10, 12]
}

test "playing with nothing left in that direction ends at once" {
  var rig = Rig(minute, 8000, plenty)
  rig.say("play -1")
  rig.finish()
  expect rig.events() == [:playing(1), :ended(0)]
}

test "a pause stops the shows and the loading, and playing goes on from there" {
  var rig = Rig(minute, 100_000, plenty)
  rig.say("play 1")
  rig.run_for(5s)
  (last, _) = rig.shows().last() else panic("nothing was shown")
  rig.say("pause")
  received = rig.player.bytes_received
  rig.run_for(1m)
  expect rig.events() == [:paused(last)] and rig.player.bytes_received == received

  // It's loaded already, so there's no buffering.
  rig.say("play 1")
  rig.run_for(1ms)
  expect rig.events() == [:playing(1), :shown(last + 1)]
}

test "a stall puts a play's schedule back, and no frame is skipped or rushed" {
  var rig = Rig(minute, 100_000, 200_000)
  rig.say("play 1")
  rig.run_for(5s)
  position = rig.session.position
  rig.now += 10s
  if each(false, true) { rig.say("seek 9999") }  // This is refused, so the play goes on.
  rig.run_for(1s)
  expect 23 <= rig.session.position - position <= 25
  frames = rig.shows().map(((frame, _)) => frame)
  expect frames.has(position + 1) and frames == List.filled_by(frames.size, i => frames[0] + i)
}
