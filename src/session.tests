// Opening, the link's pace, and refused lines. The other subjects have their tests in session/.
import random
import ./rig { Rig }
import ./samples { minute, plenty, wild_video }
import ./watch/player { Event }

test "opening shows the first frame, as soon as the link has carried it" {
  rig = Rig(minute, 8000, plenty)
  expect rig.events() == [:opened(1441, 8000), :shown(0)]
  bare = minute.size_of(0) * 1s / 8000
  expect bare < rig.now < bare * 11 / 10
}

test "a huge rate and memory are used only up to the server's quotas" {
  var session = Session(minute, Int.max_value(), 1 << 50)
  expect session.next(minute, 0s) == :send(:answer(:opened(1441, link.max_rate, max_memory)))
}

test "a stall isn't made up for with a burst" {
  var session = Session(minute, 8000, plenty)
  expect session.next(minute, 0s) is :send(_)
  expect session.next(minute, 10s) is :send(_)
  expect session.next(minute, 10s) is :wait_until(_)
}

test "a mistyped line costs its answer, and leaves the position and the memory alone" {
  var rig = Rig(minute, 8000, plenty)
  rig.say("seek 1007")
  before = rig.player.bytes_received
  rig.say("step bak")
  rig.run_for(1m)
  expect rig.events() == [:refused(5, 0)] and rig.session.position == 1007
  rig.say("seek 1007")
  expect rig.player.bytes_received - before == 15 + 22  // the refusal, the answer and the show
}

test "a refused line changes neither which frames a play shows, nor when" {
  (line, refusal) = each(
    ("seek 1441", Event.refused(4, 1440)),
    ("paws", Event.refused(5, 0)),
    ("shot 7", Event.refused(6, 6)),
    ("play -1 to 1441", Event.refused(4, 1440)),
  )
  var quiet = Rig(minute, 4_000_000, plenty)
  quiet.say("play 2")
  quiet.run_for(each(0s, 5s))
  var refused = copy quiet
  quiet.timeline.clear()
  refused.say(line)
  quiet.finish()
  refused.finish()
  expect refused.events() == [refusal] + quiet.events()

  // Either may have had to wait for a piece to cross.
  expected = quiet.shows()
  for count, (_, at) in refused.shows() { expect (at - expected[count].1).abs() < 1ms }
}

// The rig fails if the link is overrun.
test "any number of mistyped lines changes no frame of a play, and keeps to the rate" (seed: Int) {
  var rng = random.new(seed)
  wild = wild_video(edit rng)
  var quiet = Rig(wild, 1 << rng.between(8, 21), wild.min_memory + rng.below(2) * plenty)
  quiet.say("seek {rng.below(481)}")
  quiet.say("play {["1", "-1", "0.3", "13", "-60"][rng.below(5)]}")
  quiet.timeline.clear()
  var noisy = copy quiet, events = List<Event>()
  quiet.finish()

  slip_count = rng.below(500)
  for _ in 0..slip_count {
    noisy.say("paws")
    if rng.chance(0.1) { noisy.run_for(rng.below(500) * 1ms) }
    events += noisy.events()
  }

  noisy.timeline.clear()
  noisy.finish()
  events += noisy.events()
  expect events.count(event => event == :refused(5, 0)) == slip_count
  expect events.filter(event => event != :refused(5, 0)) == quiet.events()
}

test "a refused line changes nothing that a loop loads or shows" {
  (line, refusal) = each(
    ("loop 1 9 9", Event.refused(7, 0)),
    ("loop 1 0 1441", Event.refused(4, 1440)),
    ("play 1 to 1441", Event.refused(4, 1440)),
    ("loop 1", Event.refused(6, 6)),
    ("shot 0", Event.refused(6, 6)),
    ("loop", Event.refused(5, 0)),
  )

  var quiet = Rig(minute, 8000, minute.min_memory)
  quiet.say("loop -1 50 70")
  quiet.run_for(each(0s, 1s, 10s))
  var refused = copy quiet
  quiet.timeline.clear()
  quiet.loads.clear()
  refused.say(line)
  quiet.run_for(20s)
  refused.run_for(20s)
  expect refused.events()[..200] == [refusal] + quiet.events()[..199]
    and refused.loads == quiet.loads
}
