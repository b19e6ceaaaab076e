// Going to a shot, and playing.
import server/scenarios { checkpoint }
import ../main { with_server }
import ../viewer { shows_from }
import ../watch/player { Event }

with scenarios

test "a member goes from shot to shot, and each holds back the lines behind it" {
  with_server(minutes: 3, server => {
    var ann = server.join("ann", rate: 1_000_000, memory: 300_000)
    events =
      ann.say("shot back\nloop 1\nshot next\nshot next\nstep forward\nshot back\nshot back\n", 2s)
    first: List<Event> = [:shot(1, 14, 307, 366), :shown(307)]
    second: List<Event> = [:shot(2, 14, 404, 464), :shown(404)]
    expect events
      == List.filled(2, Event.refused(6, 14))
        + first
        + second
        + [Event.seeking(405), :shown(405)]
        + second
        + first
  })
}

test "a shot is found by its number, and refused lines leave the member there" {
  with_server(minutes: 3, server => {
    var ann = server.join("ann", rate: 1_000_000, memory: 300_000)
    expect ann.say("shot 12\n", 1s) == [:shot(12, 14, 3481, 3620), :shown(3481)]
    expect ann.say("shot 14\n", 1s) == [:shot(14, 14, 4102, 4147), :shown(4102)]
    for line in ["shot next", "shot 15", "shot 0", "shot {"9".repeat(251)}"] {
      expect ann.say("{line}\n", 1s) == [:refused(6, 14)]
    }

    for line in ["shot", "shot -1", "play 1 to", "loop 0", "loop 1 5"] {
      expect ann.say("{line}\n", 1s) == [:refused(5, 0)]
    }

    for line in [
      "play 1 to 4321",
      "loop 1 4321 5",
      "loop 1 5 4321",
      "play -1 to {"9".repeat(245)}",
    ] {
      expect ann.say("{line}\n", 1s) == [:refused(4, 4320)]
    }

    for line in ["loop 1 60 50", "loop 1 50 50", "loop 60 50 60"] {
      expect ann.say("{line}\n", 1s) == [:refused(7, 0)]
    }

    expect ann.say("pause\n", 1s) == [:paused(4102)]
  })
}

test "a member races ahead to a shot, and steps back through it" {
  with_server(server => {
    var ann = server.join("ann", rate: 80_000)
    racing = ann.say("play 10\n", 6s) + ann.say("pause\n", 1s)
    [:playing(stride), ..] = racing else panic("play wasn't answered")
    :paused(shot) = racing[racing.size - 1] else panic("pause wasn't answered")
    expect 3 * 240 <= shot <= 6 * 240  // It has 240 frames a second, after up to 3 s of buffering.
    expect racing[1..racing.size - 1] == shows_from(stride, stride, shot / stride)
    expect ann.say("step back\nstep back\n", 3s)
      == [:seeking(shot - 1), :shown(shot - 1), :seeking(shot - 2), :shown(shot - 2)]
  })
}

test "a play keeps its speed on the connection's own clock" {
  with_server(server => {
    var ann = server.join("ann", rate: 4_000_000)
    (speed, per_second) = each(("1", 24), ("0.25", 6))
    _ = ann.say("play {speed}\n", 1s)
    start = checkpoint().at
    shows = ann.say("", 20s).size
    expect (shows - (checkpoint().at - start) * per_second / 1000).abs() <= 1
  })
}

test "a play to the end of a shot skips no frame, where one to the end of the match has to" {
  with_server(minutes: 3, server => {
    var ann = server.join("ann", rate: 20_000, memory: 300_000)
    expect ann.say("shot 4\n", 10s) == [:shot(4, 14, 1041, 1089), :shown(1041)]
    if each(true, false) {
      expect ann.say("play 1 to 1089\n", 10s)
        == [Event.playing(1)] + shows_from(1042, 1, 48) + [Event.ended(1089)]
    } else {
      expect ann.say("play 1\n", 1s)[0] == :playing(12)
    }
  })
}

test "a play shows the frame that it ends at, and none beyond it" {
  with_server(minutes: 3, server => {
    var ann = server.join("ann", rate: 1_000_000, memory: 300_000)
    _ = ann.say("seek 100\n", 1s)
    expect ann.say("play -5 to 78\n", 1s)
      == [Event.playing(6)] + shows_from(96, -6, 4) + [Event.ended(78)]
    _ = ann.say("seek 100\n", 1s)
    expect ann.say("play -5 to 79\n", 1s)
      == [Event.playing(6)] + shows_from(96, -6, 3) + [Event.ended(84)]
    for line in ["play 1 to 84", "play 1 to 10", "play -1 to 85"] {
      expect ann.say("{line}\n", 10ms) == [:playing(1), :ended(84)]
    }
  })
}
