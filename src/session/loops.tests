// Loops: which stretch they take, their loading and their laps.
import random
import ../frames { Frame }
import ../rig { Rig, Wandering }
import ../samples { draw_speed, minute, plenty, wild_video }
import ../speed { Speed }
import ../video { FrameSize, Video }
import ../watch/player { Event }

// Starts a loop, and checks its loading and three laps against what the answer promised.
fn Rig.expect_loop(edit self, speed: Speed, first: Frame, last: Frame) {
  before = copy @player
  @say("loop {speed} {first} {last}")
  [:looping(stride, lowest, highest, bytes)] = @events() else panic("the loop was refused")
  var lap = List.filled_by((highest - lowest) / stride + 1, i => lowest + i * stride)
  if speed < 0 { lap.reverse() }
  needed = Set.of(lap.flat_map(frame => frames.needs(frame)))
  expect bytes
    == needed.keys().sum(frame => @video.size_of(frame) - (before.bytes_of(frame)?.size else 0))

  @run_until_shown()
  expect @player.frame_bytes_received - before.frame_bytes_received == bytes
  expect needed.all(frame => @player.bytes_of(frame)?.size == @video.size_of(frame))
  expect not @loads.any(load => load is :drop(frame) and needed.has(frame))

  @loads.clear()
  interval = stride * 1000 * 1s / (24 * speed.units.abs())
  start = @now
  @run_for(3 * lap.size * interval)
  expect @loads.is_empty() and @events().size == @shows().size + 1
  expect @shows()
    == List.filled_by(3 * lap.size + 1, i => (lap[i % lap.size], start + i * interval))
}

test "`loop` takes the latest shot that has begun" {
  (position, first, last) =
    each((307, 307, 366), (403, 307, 366), (404, 404, 464), (1440, 1331, 1379))
  var rig = Rig(minute, 100_000, plenty)
  rig.say("seek 306")
  rig.say("loop 1")
  expect rig.events() == [:refused(6, 6)]
  rig.say("seek {position}")
  rig.say("loop 1")
  expect rig.events()[0] is :looping(1, lowest, highest, _) and (lowest, highest) == (first, last)
}

test "a shot of one frame can't be looped" {
  cut_off =
    Video(List.filled(49, FrameSize(250)), is_moving: List.filled_by(49, frame => frame == 48))
  var rig = Rig(cut_off, 8000, plenty)
  rig.say("shot 1")
  rig.say("loop 1")
  expect rig.events() == [:refused(7, 0)]
}

test "a loop loads just what's missing after any history, even if it only just fits" (seed: Int) {
  var rng = random.new(seed)
  wild = wild_video(edit rng)
  speed = draw_speed(edit rng, [0.01, 1, 1.7, 5, 13, -0.3, -1, -4, -24])
  first = rng.below(385)
  last = first + rng.between(48, 96)
  hungriest =
    Set.of(List.filled_by(last - first + 1, i => first + i).flat_map(frame => frames.needs(frame)))
  size = hungriest.keys().sum(frame => wild.size_of(frame))
  rate = size.ceil_div(30) << rng.below(8)
  var rig = Rig(wild, rate, max(size - rng.below(2) * rng.below(size), 2 * wild.min_memory))
  rig.wander(edit rng, Wandering {
    most_stops: 5,
    first: first - 100,
    last: first + 200,
    lines: ["step back", "play 1", "play -2", "loop 1 0 480", "loop 1 {first} {last}"],
    most_bytes: 200_000,
  })

  rig.expect_loop(speed, first, last)
}

test "a loop that fills the memory to the byte replaces another" {
  var rig = Rig(minute, 1_000_000, 186_915)
  rig.expect_loop(1, 307, 366)
  rig.expect_loop(each(1, -1), 861, 938)
  expect rig.events()[0] is :looping(1, ..) and rig.player.used == 186_915
}

test "a stall puts a loop's schedule back, and no frame is skipped or rushed" {
  var rig = Rig(minute, 100_000, plenty)
  rig.say("loop 1 0 9")
  rig.run_for(5s)
  position = rig.session.position
  rig.timeline.clear()
  rig.now += 10s
  rig.run_for(1s)
  expect rig.events() == List.filled_by(25, i => Event.shown((position + 1 + i) % 10))
}
