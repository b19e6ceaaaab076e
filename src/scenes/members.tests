// Several members at once.
import tasks
import server/scenarios { wait }
import ../main { with_server }
import ../viewer { Viewer, laps, shows_from }
import ../watch/player { Event }

with scenarios

test "members who play at the same time each get their own frames" {
  with_server(server => {
    var viewers = List.filled_by(3, i => server.join("member-{i}", rate: 4_000_000))
    simulate(only: [], () => tasks.each(edit viewers, (i, viewer) => {
      stride = 480 * (i + 1)
      shows = shows_from(stride, stride, 2880 / stride)
      expect viewer.say("play {stride}\n", 10s)
        == [Event.playing(stride)] + shows + [Event.ended(2880)]
    }))
  })
}

// This one is short, so that it's tried in many more orders.
test "members who join and seek at the same time each get their own frames" {
  with_server(minutes: 1, _ => {
    simulate(only: [], () => _ = tasks.map_index(3, i => {
      var viewer = Viewer("member-{i}")
      expect viewer.say("open 4000000 200000\nseek {i}\n", 1s)
        == [:opened(1441, 4_000_000), :shown(0), :seeking(i), :shown(i)]
    }))
  })
}

test "members who loop at the same time each get their own shot" {
  with_server(minutes: 1, _ => {
    simulate(only: [], () => _ = tasks.map_index(3, i => {
      (first, last) = [(307, 366), (404, 464), (861, 938)][i]
      (lowest, highest) = (first.round_up(24), last - last % 24)
      var viewer = Viewer("member-{i}")
      events = viewer.say("open 4000000 200000\nshot {i + 1}\nloop 24\n", 1s)
      expect events[..4]
        == [:opened(1441, 4_000_000), :shown(0), :shot(i + 1, 6, first, last), :shown(first)]
      expect events.size > 12 and events[5..] == laps(lowest, highest, 24, events.size - 5)
    }))
  })
}

test "members who change their rates at the same time each get their own" {
  with_server(minutes: 1, _ => {
    simulate(only: [], () => _ = tasks.map_index(3, i => {
      (rate, stride) = [(3_000_000, 48), (2_000_000, 48), (100, 768)][i]
      var viewer = Viewer("member-{i}")
      events = viewer.say("open 4000000 200000\nplay 48\nrate {rate}\n", 2s)
      expect events[..4] == [:opened(1441, 4_000_000), :shown(0), :playing(48), :rate(rate, stride)]
      expect events[4..]
        == if rate == 100 { [] } else { shows_from(48, 48, 30) + [Event.ended(1440)] }
    }))
  })
}

test "a member who stops reading holds up nobody, and misses no frame" {
  with_server(server => {
    var ann = server.join("ann", rate: 100_000)
    var events = ann.say("play 1\n", 1s)
    wait(20s)
    var bob = server.join("bob")
    expect bob.say("step forward\n", 1s) == [:seeking(1), :shown(1)]

    events += ann.say("", 2s)
    expect 2 * 24 < events.size < 7 * 24  // It went on for as long as the socket had room.
    expect events[1..] == shows_from(1, 1, events.size - 1)
  })
}
