import ./rig { Rig }

const minute = video.make_up(1, 1)
const plenty = 1_000_000

test "opening shows the first frame, as soon as the link has carried it" {
  rig = Rig(minute, 8000, plenty)
  expect rig.events() == [:opened(1441), :shown(0)]
  bare = minute.size_of(0) * 1s / 8000
  expect bare < rig.now < bare * 11 / 10
}

test "any frame can be sought with the least memory" (targets: [u16]) {
  var rig = Rig(minute, 100_000, minute.min_memory)
  for number in targets.first_items(8) {
    target = Int(number) % minute.frame_count()
    rig.say("seek {target}")
    expect rig.events() == [:seeking(target), :shown(target)]
  }
}

test "a frame past the end is refused, and nothing moves" {
  var rig = Rig(minute, 8000, plenty)
  rig.say("seek {each(1441, Int.max_value())}")
  rig.run_for(1m)
  expect rig.events() == [:refused(4, 1440)]
}

test "frames that are still in memory aren't sent again" {
  var rig = Rig(minute, 8000, plenty)
  rig.say("seek 501")
  rig.say("seek 1001")
  before = rig.player.bytes_received
  rig.say("seek 501")
  expect rig.player.bytes_received - before == 22  // the answer and the show
}

test "a huge rate and memory are used only up to the server's quotas" {
  var session = Session(minute, Int.max_value(), 1 << 50)
  expect session.next(minute, 0s) == :send(:answer(:opened(1441, link.max_rate, max_memory)))
}

test "a stall isn't made up for with a burst" {
  var session = Session(minute, 8000, plenty)
  expect session.next(minute, 0s) is :send(_)
  expect session.next(minute, 10s) is :send(_)
  expect session.next(minute, 10s) is :wait_until(_)
}

test "stepping visits every frame once, in either direction, with the least memory" {
  (word, start, sign) = each(("forward", 0, 1), ("back", 1440, -1))
  var rig = Rig(minute, 100_000, minute.min_memory)
  rig.say("seek {start}")
  for count in 1..=1440 {
    rig.say("step {word}")
    frame = start + count * sign
    expect rig.events() == [:seeking(frame), :shown(frame)]
  }

  rig.say("step {word}")
  rig.run_for(1m)
  expect rig.events() == [:refused(4, 1440)]
}

test "a step waits for as long as the link takes, and can turn around" {
  var rig = Rig(minute, 1, minute.min_memory)
  rig.say("seek 48")
  rig.say("step back")
  expect rig.events() == [:seeking(47), :shown(47)]
  expect rig.seen[1].at - rig.seen[0].at > 4h
  rig.say("step forward")
  expect rig.events() == [:seeking(48), :shown(48)]
}

test "while the viewer looks at a frame, the next steps are loaded but not shown" {
  var rig = Rig(minute, 8000, plenty)
  rig.say("seek 490")
  rig.say("step back")
  rig.run_for(1m)
  expect rig.events() == [:seeking(489), :shown(489)]

  // These cross a key frame, and each is on the screen for one refresh.
  rig.say("step back")
  start = rig.now
  for _ in 0..24 { rig.say("step back") }
  expect 24 * refresh <= rig.now - start <= 24 * (refresh + 25ms)
}
