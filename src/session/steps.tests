// Seeks, steps and going to shots.
import random
import ../frames { key_interval }
import ../rig { Rig }
import ../samples { minute, plenty, wild_video }
import ../session { refresh }
import ../video { FrameSize, Video }

test "any frame can be sought with the least memory" (targets: [u16]) {
  var rig = Rig(minute, 100_000, minute.min_memory)
  for number in targets.first_items(8) {
    target = Int(number) % minute.frame_count()
    rig.say("seek {target}")
    expect rig.events() == [:seeking(target), :shown(target)]
  }
}

test "a frame past the end is refused, and nothing moves" {
  var rig = Rig(minute, 8000, plenty)
  rig.say("seek {each(1441, Int.max_value())}")
  rig.run_for(1m)
  expect rig.events() == [:refused(4, 1440)]
}

test "stepping visits every frame once, in either direction, with the least memory" {
  (word, start, sign) = each(("forward", 0, 1), ("back", 1440, -1))
  var rig = Rig(minute, 100_000, minute.min_memory)
  rig.say("seek {start}")
  for count in 1..=1440 {
    rig.say("step {word}")
    frame = start + count * sign
    expect rig.events() == [:seeking(frame), :shown(frame)]
  }

  rig.say("step {word}")
  rig.run_for(1m)
  expect rig.events() == [:refused(4, 1440)]
}

test "stepping never sticks in a wild video, with the least memory" (seed: Int) {
  var rng = random.new(seed)
  wild = wild_video(edit rng)
  var rig = Rig(wild, 1 << rng.between(10, 21), wild.min_memory)
  (word, sign) = if rng.chance(0.5) { ("forward", 1) } else { ("back", -1) }
  start = 240 + rng.between(-48, 48)
  rig.say("seek {start}")
  for count in 1..=key_interval + 1 {
    rig.say("step {word}")
    rig.run_for(rng.below(3) * 100ms)
    expect rig.events() == [:seeking(start + count * sign), :shown(start + count * sign)]
  }
}

test "a step waits for as long as the link takes, and can turn around" {
  var rig = Rig(minute, 1, minute.min_memory)
  rig.say("seek 48")
  rig.say("step back")
  expect rig.events() == [:seeking(47), :shown(47)]
  expect rig.timeline[1].at - rig.timeline[0].at > 4h
  rig.say("step forward")
  expect rig.events() == [:seeking(48), :shown(48)]
}

test "while the viewer looks at a frame, the next steps are loaded but not shown" {
  var rig = Rig(minute, 8000, plenty)
  rig.say("seek 490")
  rig.say("step back")
  rig.run_for(1m)
  expect rig.events() == [:seeking(489), :shown(489)]

  // These cross a key frame, and each is on the screen for one refresh.
  rig.say("step back")
  start = rig.now
  for _ in 0..24 { rig.say("step back") }
  expect 24 * refresh <= rig.now - start <= 24 * (refresh + 25ms)
}

test "a step loads 48 frames ahead, and then leaves the link alone" {
  (word, sign) = each(("forward", 1), ("back", -1))
  var rig = Rig(minute, 100_000, plenty)
  rig.say("seek 480")
  rig.say("step {word}")
  rig.finish()

  // No other frame is built from an odd one, so those are only loaded for their own sake.
  expect rig.player.bytes_of(480 + 49 * sign) is not none
  expect rig.player.bytes_of(480 + 51 * sign) is none
}

test "a step that's shown late still stays on the screen for a refresh" {
  var rig = Rig(minute, 4_000_000, plenty)
  rig.say("step forward")
  rig.run_for(1s)
  rig.say("step forward")

  // The next step's frame is loaded, so it only waits for the refresh. The server oversleeps that.
  rig.session.obey(minute, :step(:forward), rig.now)
  rig.run_for(1ms)
  rig.oversleep(refresh + each(45ms, 1ms, 1s))
  late_at = rig.now
  rig.run_for(0s)
  expect rig.shows().last() == (3, late_at)

  rig.say(each("step forward", "seek 1", "play 1"))
  rig.run_for(1s)
  expect rig.shows()[0].1 >= late_at + refresh
}

test "`shot next` visits every later shot once, and `shot back` every earlier one" {
  start = each(0, 306, 307, 308, 366, 367, 1331, 1440)
  all = List.filled_by(6, index => (index + 1, minute.shots[index]))
  (word, visited) = each(
    ("next", all.filter(((_, shot)) => shot.first > start)),
    ("back", all.filter(((_, shot)) => shot.first < start).reversed()),
  )

  var rig = Rig(minute, 100_000, minute.min_memory)
  rig.say("seek {start}")
  for (number, shot) in visited {
    rig.say("shot {word}")
    rig.finish()
    expect rig.events() == [:shot(number, 6, shot.first, shot.last), :shown(shot.first)]
  }

  rig.say("shot {word}")
  rig.finish()
  expect rig.events() == [:refused(6, 6)]
}

test "a match with no shots refuses them all" {
  var rig = Rig(Video(List.filled(49, FrameSize(250))), 8000, plenty)
  rig.say("shot {each("1", "next", "back")}")
  expect rig.events() == [:refused(6, 0)]
  rig.say("loop 1")
  expect rig.events() == [:refused(6, 0)]
}
