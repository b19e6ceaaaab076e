// Which frames stay in the player's memory, and which make way.
import random
import ../budget { Budget }
import ../frames { Frame }
import ../rig { Rig, Wandering, multiples_after }
import ../samples { draw_speed, least_where, minute, plenty, stride_for, three_minutes }
import ../speed { Speed }
import ../video
import ../watch/player { Event }

const all_over = Wandering {
  most_stops: 3,
  first: 0,
  last: 1440,
  lines: ["step back", "play 1", "play -2", "play 13"],
  most_bytes: 300_000,
}

// The frames that a play from `position` to `end` shows, with all that they depend on.
fn needed_after(position: Frame, stride: Int, end: Frame) -> Set<Frame> {
  Set.of(multiples_after(position, stride, end).flat_map(frame => frames.needs(frame)))
}

fn bytes_in(frames: [Frame]) -> Int { frames.sum(frame => minute.size_of(frame)) }

// The least memory with which a play from the session's position gets the stride that it has now.
fn Rig.least_memory_for(self, speed: Speed, end: Frame, stride: Int) -> Int {
  least_where(@video.min_memory, @session.memory.capacity, memory => {
    stride_for(@video, Budget { link: @session.link, memory }, @session.position, speed, end)
      == stride
  })
}

// As many of the latest shows as fit in `room`, with all that they depend on.
fn Rig.shown_last(self, room: Int) -> Set<Frame> {
  var latest = Set<Frame>()
  for (frame, _) in reverse @shows() {
    more = latest.union(Set.of(frames.needs(frame)))
    if bytes_in(more.keys()) > room { break }
    latest = more
  }

  latest
}

test "frames that are still in memory aren't sent again" {
  var rig = Rig(minute, 8000, plenty)
  rig.say("seek 501")
  rig.say("seek 1001")
  before = rig.player.bytes_received
  rig.say("seek 501")
  expect rig.player.bytes_received - before == 22  // the answer and the show
}

test "a shot that has just been played can be looped with nothing to load" {
  (rate, memory, start, speed, last) = each(
    (16_000, 500_000, 0, "0.25", 936),
    (200_000, 500_000, 850, "1", 940),
    (1_000_000, 2 << 20, 850, "1", 940),
    (1_000_000, 500_000, 950, "-1", 858),
  )

  var rig = Rig(video.make_up(180, 1), rate, memory)
  rig.say("seek {start}")
  rig.say("play {speed}")
  expect rig.events() == [:playing(1)]
  rig.run_to(last)
  rig.say("pause")
  rig.say(if last < start { "loop 1 861 938" } else { "loop 1" })
  expect rig.events() == [:looping(1, 861, 938, 0)]
}

test "stepping back over what has just been played loads none of it again" {
  var rig = Rig(video.make_up(180, 1), 200_000, 500_000)
  rig.say("seek 850")
  rig.say("play 1 to 1000")
  rig.finish()
  expect rig.events().last() == :ended(1000)

  played = needed_after(1000, -1, 861)
  for frame in reverse 861..=999 {
    rig.say("step back")
    expect rig.events() == [:seeking(frame), :shown(frame)]
    expect not rig.loads.any(load => load is :keep(kept, _) and played.has(kept))
  }
}

test "a play that doesn't fit in the memory leaves its last shot there" {
  (start, speed, end, first, last) = each((750, 1, 1100, 1041, 1089), (1200, -1, 861, 861, 938))
  var rig = Rig(video.make_up(180, 1), 1_000_000, 400_000)
  rig.say("seek {start}")
  rig.say("play {speed} to {end}")
  rig.finish()
  expect rig.events()[0] == :playing(1) and rig.events().last() == :ended(end)
  expect rig.loads.any(load => load is :drop(_))
  rig.say("loop 1 {first} {last}")
  expect rig.events() == [:looping(1, first, last, 0)]
}

test "frames left over from later in the match don't push out a shot that has just been played" {
  var rig = Rig(three_minutes, 200_000, 500_000)
  rig.say("seek 3000")
  rig.say("play 1")
  rig.run_to(3400)
  rig.say("seek 850")
  for stop in [each(851, 900), 940] {
    rig.say("play 1")
    rig.run_to(stop)
    rig.say("pause")
  }

  rig.say("loop 1")
  expect rig.events() == [:looping(1, 861, 938, 0)]
}

test "a play takes half the memory, or what it needs, and leaves the rest to what it showed last" (
  seed: Int,
) {
  var rng = random.new(seed)
  speed = draw_speed(edit rng, [0.3, 1, 2.5, 13, -0.3, -1, -5, -13])
  sign = speed.units.sign()
  (start, end) = (720 - sign * rng.below(200), 720 + sign * rng.between(50, 200))
  memory = minute.min_memory + rng.below(200_000)
  var rig = Rig(minute, 4000 + rng.below(1 << rng.between(14, 18)), memory)
  rig.wander(edit rng, all_over)
  rig.say("seek {start}")
  rig.say("play {speed} to {end}")
  [:playing(stride)] = rig.events() else panic("play wasn't answered")
  share = max(memory / 2, rig.least_memory_for(speed, end, stride))

  var loaded = Set<Frame>()
  while rig.next_keep_or_drop() is some(load) {
    needed = needed_after(rig.session.position, stride * sign, end)
    if load is :keep(frame, _) {
      loaded.add(frame)
      expect bytes_in(loaded.intersection(needed).keys()) <= share
    } else if load is :drop(frame) and needed.has(frame) {
      // Only the frames that have been shown may stay instead, and only if it needs over half.
      held = Set.of(rig.session.memory.slots.keys())
      others = held.difference(needed)
      expect rig.shown_last(Int.max_value()).union(Set.of(frames.needs(start))).has_all(others)
      expect others.is_empty()
        or bytes_in(held.intersection(needed).keys() + [frame]) + video.max_frame_size > memory / 2
    } else if load is :drop(frame) {
      expect not rig.shown_last(memory - share).has(frame)
    }
  }
}

test "a wider stride isn't sent the frames that the player holds for it again" {
  var rig = Rig(video.make_up(180, 1), 1_000_000, each(300_000, 2 << 20))
  rig.say("play 60")
  expect rig.events() == [:playing(96)]
  rig.run_to(7296)
  rig.say("rate 200000")
  held = copy rig.player
  rig.run_to(28_800)
  expect rig.events()
    == [Event.rate(200_000, 144)] + List.filled_by(150, i => Event.shown(7344 + 144 * i))
  expect not rig.loads.any(load => load is :keep(frame, _) and held.bytes_of(frame) is not none)
}

test "after a lower rate, a frame that the play needs only makes way if no other can" (seed: Int) {
  var rng = random.new(seed)
  speed = draw_speed(edit rng, [0.3, 1, 2.5, 13, 60, -0.3, -1, -5, -13])
  sign = speed.units.sign()
  (start, end) = (720 - sign * rng.below(300), 720 + sign * rng.between(100, 400))
  rate = 1 << rng.between(14, 20)
  var rig = Rig(minute, rate, minute.min_memory + rng.below(300_000))
  rig.wander(edit rng, all_over)
  rig.say("seek {start}")
  rig.say("play {speed} to {end}")
  rig.run_for(rng.below(400_000) * 1s / rate)
  rig.say("rate {rate / rng.between(2, 30)}")
  [:rate(_, stride)] = rig.events() else panic("rate wasn't answered")
  while rig.next_keep_or_drop() is some(load) {
    :drop(frame) = load else continue
    needed = needed_after(rig.session.position, stride * sign, end)
    if needed.has(frame) {
      expect needed.has_all(Set.of(rig.session.memory.slots.keys()))
    }
  }
}
