// These tests run the real main on a simulated network and clock.
import tasks
import server/scenarios { checkpoint, close, send_sigterm, wait, write_bytes, write_bytes_until }
import ./viewer { Server, Viewer, laps, shows_around, shows_from }
import ./watch/player { Event }
import ./wire { Answer }

with scenarios

// With none for `minutes`, the match has its default length.
pub fn with_server(minutes: Int? = 2, scene: fn(Server)) {
  var settings: List<Text> = ["--listen", "127.0.0.1:8090"]
  if minutes is some(length) { settings.extend(["--minutes", "{length}"]) }
  server = Server { frame_count: (minutes else 180) * 60 * 24 + 1 }
  scenarios.run(main, settings: settings.map(setting => setting[..]), () => scene(server))
}

test "a player that opens the video is told its length" {
  with_server(_ => {
    reply = write_bytes("ann", "open 8000 200000\n", 1s)
    expect reply.bytes().starts_with(Answer.opened(2881, 8000, 200_000).encode())
  })
}

test "a bad or overlong first line is refused, and closes the connection" {
  with_server(_ => {
    line = each("", "step back", "rate 8000", "hello", "open 0 200000", "x".repeat(300))
    reply = write_bytes("ann", "{line}\n", 1s)
    expect reply.bytes() == Answer.refused(:bad_command, 0).encode()
    expect reply.is_closed()
  })
}

test "a player that's too small for some frame is told how much memory it needs" {
  with_server(server => {
    needed = video.make_up(2, 1).min_memory
    reply = write_bytes("ann", "open 8000 {needed - 1}\n", 1s)
    expect reply.bytes() == Answer.refused(:too_little_memory, needed).encode()
    expect reply.is_closed()
    _ = server.join("bob", memory: needed)
    _ = server.join("cy", memory: Int.max_value())
  })
}

test "a rate or a memory of any size is used up to the server's quota" {
  with_server(_ => {
    huge = each("9223372036854775808", "18446744073709551615", "9".repeat(100))
    reply = write_bytes("ann", "open {huge} {huge}\n", 1s)
    expect reply.bytes().starts_with(Answer.opened(2881, 4_000_000, 2 << 20).encode())
  })
}

test "a frame that's any distance past the end is refused, and the connection stays" {
  with_server(server => {
    var ann = server.join("ann")
    huge = each("9223372036854775808", "18446744073709551615", "9".repeat(251))
    expect ann.say("seek {huge}\nstep forward\n", 3s) == [:refused(4, 2880), :seeking(1), :shown(1)]
  })
}

test "a later line that's overlong closes the connection too" {
  with_server(server => {
    var ann = server.join("ann")
    expect ann.say("x".repeat(300), 1s) == [:refused(1, 0)]
    expect ann.is_closed
  })
}

test "a mistyped line is refused in its turn, and the member keeps their place" {
  with_server(server => {
    var ann = server.join("ann", memory: 300_000)
    expect ann.say("seek 100\nstep bak\nstep back\n", 5s)
      == [:seeking(100), :shown(100), :refused(5, 0), :seeking(99), :shown(99)]
  })
}

test "every kind of line that isn't a command is refused, and the connection stays" {
  with_server(server => {
    var ann = server.join("ann", memory: 300_000)
    text = "\n   \nplay 0\nplay 1000001\nseek -1\nopen 8000 200000\n"
    expect ann.say(concat([text, [0xff, 0xfe], "\n"]), 1s) == List.filled(7, Event.refused(5, 0))
    expect ann.say("step forward\n", 1s) == [:seeking(1), :shown(1)]
    expect ann.say("seek x\n", 1s) == [:refused(5, 0)] and not ann.is_closed
  })
}

test "a play goes on through a mistyped line, with no frame skipped or repeated" {
  with_server(server => {
    var ann = server.join("ann", rate: 4_000_000, memory: 2_000_000)
    events = ann.say("play 1\n", 2s) + ann.say("paws\n", 2s)
    refused_at = events.find(:refused(5, 0)) else panic("the line wasn't refused")
    expect events[0] == :playing(1) and 24 < refused_at < events.size - 24
    expect events[1..refused_at] + events[refused_at + 1..] == shows_from(1, 1, events.size - 2)
  })
}

test "a thousand refusals take their time on the link" {
  with_server(server => {
    var ann = server.join("ann", rate: 8000, memory: 300_000)
    start = Clock.monotonic()
    var waited = 0s
    reply = write_bytes_until("ann", "x\n".repeat(1000) + "pause\n", 5s, so_far => {
      waited = Clock.monotonic() - start - 100ms  // This runs once the reply has paused that long.
      so_far.bytes().size > 15_000
    })

    expect reply.bytes().size == 15_000 + 11 and waited >= 1800ms
    expect ann.player.receive(reply.bytes())
      == List.filled(1000, Event.refused(5, 0)) + [Event.paused(0)]
  })
}

test "no bytes in a line end the session, and each line gets one answer" (lines: List<List<u8>>) {
  with_server(server => {
    var ann = server.join("ann", rate: 4_000_000), text = List<u8>()
    for line in lines {
      text += concat([line.filter(byte => byte != '\n').first_items(256), "\n"])
    }

    answers =
      ann.say(text + "seek 7\n".bytes, 5s).filter(event => event is not :shown(_) | :ended(_))
    expect answers.size == lines.size + 1 and answers.last() == :seeking(7) and not ann.is_closed
  })
}

test "a later line of another protocol is only refused" {
  with_server(_ => {
    var ann = Viewer("ann")
    events =
      ann.say("open 40000 200000\nGET / HTTP/1.1\r\n", 3s) + ann.say("GET / HTTP/1.1\r\n", 1s)
    expect events == [:opened(2881), :shown(0), :refused(5, 0), :refused(5, 0)]
      and not ann.is_closed
  })
}

test "minutes of refusals aren't counted against the part of a line behind them" {
  with_server(_ => {
    var ann = Viewer("ann")
    expect ann.say("open 200 200000\n", 5m) == [:opened(2881), :shown(0)]
    expect ann.say("x\n".repeat(2000) + "pau", 155s) == List.filled(2000, Event.refused(5, 0))
    expect ann.say("se\n", 1s) == [:paused(0)]
  })
}

test "commands that are sent together are obeyed in turn, and one may arrive in parts" {
  with_server(server => {
    var ann = server.join("ann")
    expect ann.say("seek 1001\r\nseek 9999\nseek 48\nse", 5s)
      == [:seeking(1001), :shown(1001), :refused(4, 2880), :seeking(48), :shown(48)]
    expect ann.say("ek 0\n", 1s) == [:seeking(0), :shown(0)]
  })
}

test "steps that are sent faster than the link can serve them are each shown" {
  with_server(server => {
    var ann = server.join("ann", rate: 8000)
    events = ann.say("seek 50\n" + "step back\n".repeat(5) + "step forward\n", 30s)
    expect events
      == [50, 49, 48, 47, 46, 45, 46].flat_map(frame => [Event.seeking(frame), :shown(frame)])
  })
}

test "a member races ahead to a shot, and steps back through it" {
  with_server(server => {
    var ann = server.join("ann", rate: 80_000)
    racing = ann.say("play 10\n", 6s) + ann.say("pause\n", 1s)
    [:playing(stride), ..] = racing else panic("play wasn't answered")
    :paused(shot) = racing[racing.size - 1] else panic("pause wasn't answered")
    expect 3 * 240 <= shot <= 6 * 240  // It has 240 frames a second, after up to 3 s of buffering.
    expect racing[1..racing.size - 1] == shows_from(stride, stride, shot / stride)
    expect ann.say("step back\nstep back\n", 3s)
      == [:seeking(shot - 1), :shown(shot - 1), :seeking(shot - 2), :shown(shot - 2)]
  })
}

test "a member goes from shot to shot, and each holds back the lines behind it" {
  with_server(minutes: 3, server => {
    var ann = server.join("ann", rate: 1_000_000, memory: 300_000)
    events =
      ann.say("shot back\nloop 1\nshot next\nshot next\nstep forward\nshot back\nshot back\n", 2s)
    first: List<Event> = [:shot(1, 14, 307, 366), :shown(307)]
    second: List<Event> = [:shot(2, 14, 404, 464), :shown(404)]
    expect events
      == List.filled(2, Event.refused(6, 14))
        + first
        + second
        + [Event.seeking(405), :shown(405)]
        + second
        + first
  })
}

test "a shot is found by its number, and refused lines leave the member there" {
  with_server(minutes: 3, server => {
    var ann = server.join("ann", rate: 1_000_000, memory: 300_000)
    expect ann.say("shot 12\n", 1s) == [:shot(12, 14, 3481, 3620), :shown(3481)]
    expect ann.say("shot 14\n", 1s) == [:shot(14, 14, 4102, 4147), :shown(4102)]
    for line in ["shot next", "shot 15", "shot 0", "shot {"9".repeat(251)}"] {
      expect ann.say("{line}\n", 1s) == [:refused(6, 14)]
    }

    for line in ["shot", "shot -1", "play 1 to", "loop 0", "loop 1 5"] {
      expect ann.say("{line}\n", 1s) == [:refused(5, 0)]
    }

    for line in [
      "play 1 to 4321",
      "loop 1 4321 5",
      "loop 1 5 4321",
      "play -1 to {"9".repeat(245)}",
    ] {
      expect ann.say("{line}\n", 1s) == [:refused(4, 4320)]
    }

    for line in ["loop 1 60 50", "loop 1 50 50", "loop 60 50 60"] {
      expect ann.say("{line}\n", 1s) == [:refused(7, 0)]
    }

    expect ann.say("pause\n", 1s) == [:paused(4102)]
  })
}

test "a play to the end of a shot skips no frame, where one to the end of the match has to" {
  with_server(minutes: 3, server => {
    var ann = server.join("ann", rate: 20_000, memory: 300_000)
    expect ann.say("shot 4\n", 10s) == [:shot(4, 14, 1041, 1089), :shown(1041)]
    if each(true, false) {
      expect ann.say("play 1 to 1089\n", 10s)
        == [Event.playing(1)] + shows_from(1042, 1, 48) + [Event.ended(1089)]
    } else {
      expect ann.say("play 1\n", 1s)[0] == :playing(12)
    }
  })
}

test "a play shows the frame that it ends at, and none beyond it" {
  with_server(minutes: 3, server => {
    var ann = server.join("ann", rate: 1_000_000, memory: 300_000)
    _ = ann.say("seek 100\n", 1s)
    expect ann.say("play -5 to 78\n", 1s)
      == [Event.playing(6)] + shows_from(96, -6, 4) + [Event.ended(78)]
    _ = ann.say("seek 100\n", 1s)
    expect ann.say("play -5 to 79\n", 1s)
      == [Event.playing(6)] + shows_from(96, -6, 3) + [Event.ended(84)]
    for line in ["play 1 to 84", "play 1 to 10", "play -1 to 85"] {
      expect ann.say("{line}\n", 10ms) == [:playing(1), :ended(84)]
    }
  })
}

test "a member loads a shot once, and loops it either way from memory" {
  with_server(minutes: 3, server => {
    var ann = server.join("ann", memory: 300_000)
    expect ann.say("shot 3\n", 3s) == [:shot(3, 14, 861, 938), :shown(861)]
    before = ann.player.frame_bytes_received
    expect ann.say("loop 1\n", 3s) == [:looping(1, 861, 938, 127_101)]
    var shows = ann.say("", 1s)
    expect ann.player.frame_bytes_received - before == 127_101 and shows.size > 0

    shows += ann.watch_from_memory(per_second: 24)

    // The first loop goes on until the server has the line.
    turn = ann.say("loop -0.5\n", 1s)
    at = turn.find(:looping(1, 861, 938, 0)) else panic("the second loop wasn't answered")
    shows += turn[..at]
    expect shows == laps(861, 938, 1, shows.size)
    backward = turn[at + 1..] + ann.watch_from_memory(per_second: 12)
    expect backward == laps(938, 861, -1, backward.size)
    expect ann.player.frame_bytes_received - before == 127_101
  })
}

test "a loop takes the shortest stride that the memory and the link allow, and runs" {
  with_server(minutes: 3, server => {
    (rate, memory, stride, lowest, highest, bytes) = each(
      (1_000_000, 186_915, 1, 861, 938, 186_915),
      (1_000_000, 186_914, 2, 862, 938, 163_004),
      (4000, 300_000, 4, 864, 936, 104_088),
    )

    var ann = server.join("ann", rate, memory)
    events = ann.say("loop 1 861 938\n", 40s)
    expect events[0] == :looping(stride, lowest, highest, bytes) and events.size > 50
    expect events[1..] == laps(lowest, highest, stride, events.size - 1)
  })
}

test "a loop that's loading holds back no line" {
  with_server(minutes: 3, server => {
    var ann = server.join("ann", rate: 4000, memory: 300_000)
    expect ann.say("loop 1 861 938\npause\n", 1m) == [:looping(4, 864, 936, 104_088), :paused(0)]
  })
}

test "a loop goes on through refusals, and the next command goes on from its last frame" {
  with_server(minutes: 3, server => {
    var ann = server.join("ann", rate: 1_000_000, memory: 300_000)
    start = checkpoint().at
    events =
      ann.say("loop 5 100 130\n", 1s) + ann.say("shot 99\n", 1s) + ann.say("loop 1 9 9\n", 3s)
    elapsed_ms = checkpoint().at - start
    all = events + ann.say("pause\n", 1s)
    shows = all.filter(event => event is :shown(_))
    expect shows == laps(102, 126, 6, shows.size)
      and (shows.size - elapsed_ms * 20 / 1000).abs() <= 1
    :shown(last) = shows[shows.size - 1] else panic("it's a show")
    expect all.filter(event => event is not :shown(_))
      == [:looping(6, 102, 126, 30_341), :refused(6, 14), :refused(7, 0), :paused(last)]
    expect ann.say("step back\n", 1s) == [:seeking(last - 1), :shown(last - 1)]
  })
}

test "a loop of the whole match keeps the frame that the player holds" {
  with_server(minutes: 3, server => {
    var ann = server.join("ann", rate: 1_000_000, memory: 300_000)
    before = ann.player.frame_bytes_received
    expect ann.say("loop 1 0 4320\n", 30s)
      == [:looping(288, 0, 4320, 248_692), :shown(0), :shown(288), :shown(576)]
    expect ann.player.frame_bytes_received - before == 248_692
  })
}

test "a change of rate takes its turn, and the member keeps their place" {
  with_server(minutes: 3, server => {
    var ann = server.join("ann", memory: 300_000)
    expect ann.say("seek 100\nrate 8000\nstep back\n", 5s)
      == [:seeking(100), :shown(100), :rate(8000, 0), :seeking(99), :shown(99)]
  })
}

test "a new rate is written and capped as in `open`" {
  with_server(minutes: 3, server => {
    var ann = server.join("ann", memory: 300_000)
    expect ann.say("rate 99999999999999999999999\n", 1s) == [:rate(4_000_000, 0)]
    for line in ["rate", "rate 0", "rate -5", "rate 1.5", "rate 8000 300000"] {
      expect ann.say("{line}\n", 1s) == [:refused(5, 0)]
    }

    expect ann.say("pause\n", 1s) == [:paused(0)]
  })
}

test "a lower rate paces what follows, and decides a later play's stride" {
  with_server(minutes: 3, server => {
    var ann = server.join("ann", rate: 1_000_000, memory: 300_000)
    expect ann.say("rate 20000\n", 1s) == [:rate(20_000, 0)]
    before = ann.player.frame_bytes_received
    expect ann.say("shot 3\n", 2900ms) == [:shot(3, 14, 861, 938)]
    expect ann.say("", 1s) == [:shown(861)] and ann.player.frame_bytes_received - before == 59_814
    expect ann.say("shot 4\nplay 1\n", 5s)[..3]
      == [:shot(4, 14, 1041, 1089), :shown(1041), :playing(12)]
  })
}

test "a higher rate leaves a play's stride alone, until the play is asked for again" {
  with_server(minutes: 3, server => {
    var ann = server.join("ann", rate: 20_000, memory: 300_000)
    _ = ann.say("shot 4\n", 10s)
    var shows = shows_around(:playing(12), ann.say("play 1\n", each(100ms, 5s)))
    shows += shows_around(:rate(1_000_000, 12), ann.say("rate 1000000\n", 1s))
    shows += ann.watch(per_second: 2)
    expect shows == shows_from(1044, 12, shows.size)
    expect ann.say("play 1\n", 100ms).has(:playing(1))
  })
}

// Sends a line, and returns the bytes that are held beyond the frame shown last after `time`.
fn Viewer.bytes_ahead_after(edit self, line: Str, time: Duration) -> Int {
  some(:shown(last)) = @say("{line}\n", time).last() else panic("nothing was shown")
  List.filled_by(4320 - last, i => last + 1 + i).sum(frame => @player.bytes_of(frame)?.size else 0)
}

test "a play that needed over half the memory gives it back at a higher rate" {
  with_server(minutes: 3, server => {
    var ann = server.join("ann", rate: 32_000)
    expect ann.bytes_ahead_after("play 1", 95s) > 100_000  // That's at the end of a quiet stretch.
    expect 50_000 < ann.bytes_ahead_after("rate 1000000", 5s) <= 100_000
  })
}

test "a play goes on to its end at a lower rate that can carry it" {
  with_server(minutes: 3, server => {
    var ann = server.join("ann", rate: 1_000_000, memory: 300_000)
    _ = ann.say("seek 100\n", 1s)
    start = checkpoint().at
    var shows = shows_around(:playing(1), ann.say("play -1 to 40\n", 280ms))
    expect shows.last() == :shown(90)
    shows += shows_around(:rate(500_000, 1), ann.say("rate 500000\n", 1s))
    expect (shows.size - (checkpoint().at - start) * 24 / 1000).abs() <= 1
    expect shows + ann.say("", 1200ms) == shows_from(99, -1, 60) + [Event.ended(40)]
    expect ann.say("rate 40000\n", 1m) == [:rate(40_000, 0)]
  })
}

test "a play that a lower rate can't carry goes on at its speed, with a wider stride" {
  with_server(minutes: 3, server => {
    var ann = server.join("ann", rate: 1_000_000, memory: 300_000)
    _ = ann.say("shot 4\n", 1s)
    start = checkpoint().at
    events = ann.say("play 1\n", 2s) + ann.say("rate 20000\n", 1s) + ann.watch(per_second: 3)

    // A new play would get 12, but this one has 150,000 bytes in hand.
    at = events.find(:rate(20_000, 8)) else panic("the stride wasn't widened")
    expect events[..at] == [Event.playing(1)] + shows_from(1042, 1, at - 1)
    following = events[at + 1..]
    expect following == shows_from((1041 + at).round_up(8), 8, following.size)

    // It hasn't lost any time, and a higher rate doesn't undo it.
    reached = 1041 + (checkpoint().at - start) * 24 / 1000
    expect following.last() is some(:shown(last)) and (reached - last).abs() <= 8
    expect ann.say("rate 1000000\n", 1s).has(:rate(1_000_000, 8))
  })
}

test "a play that has yet to begin gets the stride of a new one at a lower rate" {
  with_server(minutes: 3, server => {
    var ann = server.join("ann", rate: 30_000, memory: 300_000)
    _ = ann.say("shot 4\n", 5s)
    events = ann.say("play 1\nrate 20000\n", 5s)
    expect events[1..4] == [:rate(20_000, 12), :shown(1044), :shown(1056)]
  })
}

test "a rate that's mistyped before a play's first frame, and corrected, keeps the member's place" {
  with_server(minutes: none, _ => {
    (slip, meant, stride) = each((800, 40_000, 720), (8, 8000, 53_952))
    var ann = Viewer("ann", memory: 300_000)
    expect ann.say("open 40000 300000\nseek 100\n", 3s).last() == :shown(100)
    expect ann.say("play 1\nrate {slip}\n", 2s) + ann.say("rate {meant}\n", 22s)
      == [:playing(1), :rate(slip, stride), :rate(meant, stride)]
    expect ann.say("pause\n", 1s) == [:paused(100)]
  })
}

test "a higher rate finishes a loop's loading sooner, with the same frames" {
  with_server(minutes: 3, server => {
    var ann = server.join("ann", rate: 4000, memory: 300_000)
    before = ann.player.frame_bytes_received
    events = ann.say("loop 1 861 938\nrate 1000000\n", 2s)
    expect events[..3] == [:looping(4, 864, 936, 104_088), :rate(1_000_000, 4), :shown(864)]
    shows = events[2..] + ann.watch_from_memory(per_second: 6)
    expect shows == laps(864, 936, 4, shows.size)
    expect ann.player.frame_bytes_received - before == 104_088
    expect ann.say("loop 1 861 938\n", 1s).has(:looping(1, 861, 938, 82_827))
  })
}

test "a loop goes on from memory at a rate that couldn't have loaded it" {
  with_server(minutes: 3, server => {
    var ann = server.join("ann", memory: 300_000)
    _ = ann.say("shot 3\n", 3s)
    var shows = shows_around(:looping(1, 861, 938, 127_101), ann.say("loop 1\n", 5s))
    before = ann.player.bytes_received
    following = shows_around(:rate(4000, 1), ann.say("rate 4000\n", 1s))
    expect ann.player.bytes_received - before == 15 + 11 * following.size
    shows += following + ann.watch_from_memory(per_second: 24)
    expect shows == laps(861, 938, 1, shows.size)
    expect ann.say("loop 1 861 938\n", 1s).has(:looping(4, 864, 936, 0))
  })
}

test "a play keeps its speed on the connection's own clock" {
  with_server(server => {
    var ann = server.join("ann", rate: 4_000_000)
    (speed, per_second) = each(("1", 24), ("0.25", 6))
    _ = ann.say("play {speed}\n", 1s)
    start = checkpoint().at
    shows = ann.say("", 20s).size
    expect (shows - (checkpoint().at - start) * per_second / 1000).abs() <= 1
  })
}

test "the link is kept full, and never overrun" {
  with_server(server => {
    var ann = server.join("ann", rate: 8000)
    before = ann.player.bytes_received
    start = checkpoint().at
    expect ann.say("seek 1007\n", 3s) == [:seeking(1007)]
    listened_ms = checkpoint().at - start - 50  // A scene settles for 50 ms after it reads.
    room = listened_ms * 8000 / 1000
    piece = 175
    expect room - piece <= ann.player.bytes_received - before <= room + piece
  })
}

test "members who play at the same time each get their own frames" {
  with_server(server => {
    var viewers = List.filled_by(3, i => server.join("member-{i}", rate: 4_000_000))
    simulate(only: [], () => tasks.each(edit viewers, (i, viewer) => {
      stride = 480 * (i + 1)
      shows = shows_from(stride, stride, 2880 / stride)
      expect viewer.say("play {stride}\n", 10s)
        == [Event.playing(stride)] + shows + [Event.ended(2880)]
    }))
  })
}

// This one is short, so that it's tried in many more orders.
test "members who join and seek at the same time each get their own frames" {
  with_server(minutes: 1, _ => {
    simulate(only: [], () => _ = tasks.map_index(3, i => {
      var viewer = Viewer("member-{i}")
      expect viewer.say("open 4000000 200000\nseek {i}\n", 1s)
        == [:opened(1441), :shown(0), :seeking(i), :shown(i)]
    }))
  })
}

test "members who loop at the same time each get their own shot" {
  with_server(minutes: 1, _ => {
    simulate(only: [], () => _ = tasks.map_index(3, i => {
      (first, last) = [(307, 366), (404, 464), (861, 938)][i]
      (lowest, highest) = (first.round_up(24), last - last % 24)
      var viewer = Viewer("member-{i}")
      events = viewer.say("open 4000000 200000\nshot {i + 1}\nloop 24\n", 1s)
      expect events[..4] == [:opened(1441), :shown(0), :shot(i + 1, 6, first, last), :shown(first)]
      expect events.size > 12 and events[5..] == laps(lowest, highest, 24, events.size - 5)
    }))
  })
}

test "members who change their rates at the same time each get their own" {
  with_server(minutes: 1, _ => {
    simulate(only: [], () => _ = tasks.map_index(3, i => {
      (rate, stride) = [(3_000_000, 48), (2_000_000, 48), (100, 768)][i]
      var viewer = Viewer("member-{i}")
      events = viewer.say("open 4000000 200000\nplay 48\nrate {rate}\n", 2s)
      expect events[..4] == [:opened(1441), :shown(0), :playing(48), :rate(rate, stride)]
      expect events[4..]
        == if rate == 100 { [] } else { shows_from(48, 48, 30) + [Event.ended(1440)] }
    }))
  })
}

test "the link is never overrun, however often the rate is stated" {
  with_server(server => {
    var ann = server.join("ann", rate: 8000)
    (before, start) = (ann.player.bytes_received, checkpoint().at)
    _ = ann.say("loop 1 861 938\n" + "rate 7000\nrate 8000\n".repeat(2000), 5s)
    room = (checkpoint().at - start) * 8000 / 1000
    expect room * 7 / 8 <= ann.player.bytes_received - before <= room
  })
}

test "a member who stops reading holds up nobody, and misses no frame" {
  with_server(server => {
    var ann = server.join("ann", rate: 100_000)
    var events = ann.say("play 1\n", 1s)
    wait(20s)
    var bob = server.join("bob")
    expect bob.say("step forward\n", 1s) == [:seeking(1), :shown(1)]

    events += ann.say("", 2s)
    expect 2 * 24 < events.size < 7 * 24  // It went on for as long as the socket had room.
    expect events[1..] == shows_from(1, 1, events.size - 1)
  })
}

test "a member who only watches, or waits minutes for a step, isn't taken for idle" {
  with_server(server => {
    var ann = server.join("ann", rate: 8000)
    expect ann.say("play 1\n", 3m).last() == :ended(2880)

    var bob = Viewer("bob")
    expect bob.say("open 200 200000\nseek 48\nstep back\nstep back\n", 15m)[1..]
      == [:shown(0), :seeking(48), :shown(48), :seeking(47), :shown(47), :seeking(46), :shown(46)]
  })
}

test "a member who only watches a loop isn't taken for idle" {
  with_server(server => {
    var ann = server.join("ann")
    events = ann.say("loop 0.001 0 1\n", 2h)
    expect events[1..] == laps(0, 1, 1, 173) and not ann.is_closed
  })
}

test "a paused player is kept for an hour" {
  with_server(server => {
    var ann = server.join("ann")
    wait(59m)
    expect ann.say("", 1s).is_empty() and not ann.is_closed
    wait(2m)
    expect ann.say("", 1s).is_empty() and ann.is_closed
  })
}

test "a player has a minute for its first line, or for the rest of a line" {
  with_server(_ => {
    var ann = Viewer("ann")
    _ = ann.say(each("", "open 40", "open 40000 200000\nse", "open 40000 200000\nplay 0.1\nse"), 3s)
    _ = ann.say("", 50s)
    expect not ann.is_closed
    _ = ann.say("", 15s)
    expect ann.is_closed
  })
}

test "a line may have 256 bytes, and no more" {
  with_server(server => {
    var ann = server.join("ann")
    ending = each("\n", "\r\n")
    expect ann.say("pause".pad_end(256) + ending, 1s) == [:paused(0)]
    expect ann.say("x".repeat(256) + ending, 1s) == [:refused(5, 0)] and not ann.is_closed
    overlong = each("pause".pad_end(257), "x".repeat(257))
    expect ann.say(overlong + ending, 1s) == [:refused(1, 0)] and ann.is_closed
  })
}

// The real server has room for thousands.
fn serve_one_member() -> u8 {
  recording = video.make_up(2, 1)
  has_listened = listener.serve(
    "127.0.0.1",
    8090,
    listener.Options { ..talk.options, max_connections: 1 },
    _ => {},
    connection => talk.handle_connection(edit connection, recording),
    talk.send_goodbye,
  )
  if has_listened { 0 } else { 1 }
}

test "a full server says so, and has room again once a member leaves in the middle of a seek" {
  scenarios.run(serve_one_member, () => {
    server = Server { frame_count: 2881 }
    var ann = server.join("ann", rate: 8000)
    expect ann.say("seek 1007\n", 1s) == [:seeking(1007)]
    reply = write_bytes("bob", "open 8000 200000\n", 1s)
    expect reply.bytes() == Answer.refused(:full, 0).encode() and reply.is_closed()
    close("ann")
    wait(1s)
    _ = server.join("cy")
  })
}

test "a shutdown doesn't wait for a player that's paused or loading" {
  with_server(server => {
    _ = server.join("ann")
    _ = write_bytes("bob", "open 1 200000\n", 1s)
    since = checkpoint()
    send_sigterm()
    expect since.exit_codes() == [0]
    expect checkpoint().at - since.at < 1000
  })
}
