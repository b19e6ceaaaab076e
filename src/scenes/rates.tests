// The link's pace, and changes of rate.
import server/scenarios { checkpoint, write_bytes_until }
import ../main { with_server }
import ../viewer { Viewer, laps, shows_around, shows_from }
import ../watch/player { Event }

with scenarios

// Sends a line, and returns the bytes that are held beyond the frame shown last after `time`.
fn Viewer.bytes_ahead_after(edit self, line: Str, time: Duration) -> Int {
  some(:shown(last)) = @say("{line}\n", time).last() else panic("nothing was shown")
  List.filled_by(4320 - last, i => last + 1 + i).sum(frame => @player.bytes_of(frame)?.size else 0)
}

test "the link is kept full, and never overrun" {
  with_server(server => {
    var ann = server.join("ann", rate: 8000)
    before = ann.player.bytes_received
    start = checkpoint().at
    expect ann.say("seek 1007\n", 3s) == [:seeking(1007)]
    listened_ms = checkpoint().at - start - 50  // A scene settles for 50 ms after it reads.
    room = listened_ms * 8000 / 1000
    piece = 175
    expect room - piece <= ann.player.bytes_received - before <= room + piece
  })
}

test "the link is never overrun, however often the rate is stated" {
  with_server(server => {
    var ann = server.join("ann", rate: 8000)
    (before, start) = (ann.player.bytes_received, checkpoint().at)
    _ = ann.say("loop 1 861 938\n" + "rate 7000\nrate 8000\n".repeat(2000), 5s)
    room = (checkpoint().at - start) * 8000 / 1000
    expect room * 7 / 8 <= ann.player.bytes_received - before <= room
  })
}

test "a thousand refusals take their time on the link" {
  with_server(server => {
    var ann = server.join("ann", rate: 8000, memory: 300_000)
    start = Clock.monotonic()
    var waited = 0s
    reply = write_bytes_until("ann", "x\n".repeat(1000) + "pause\n", 5s, so_far => {
      waited = Clock.monotonic() - start - 100ms  // This runs once the reply has paused that long.
      so_far.bytes().size > 15_000
    })

    expect reply.bytes().size == 15_000 + 11 and waited >= 1800ms
    expect ann.player.receive(reply.bytes())
      == List.filled(1000, Event.refused(5, 0)) + [Event.paused(0)]
  })
}

test "a change of rate takes its turn, and the member keeps their place" {
  with_server(minutes: 3, server => {
    var ann = server.join("ann", memory: 300_000)
    expect ann.say("seek 100\nrate 8000\nstep back\n", 5s)
      == [:seeking(100), :shown(100), :rate(8000, 0), :seeking(99), :shown(99)]
  })
}

test "a new rate is written and capped as in `open`" {
  with_server(minutes: 3, server => {
    var ann = server.join("ann", memory: 300_000)
    expect ann.say("rate 99999999999999999999999\n", 1s) == [:rate(4_000_000, 0)]
    for line in ["rate", "rate 0", "rate -5", "rate 1.5", "rate 8000 300000"] {
      expect ann.say("{line}\n", 1s) == [:refused(5, 0)]
    }

    expect ann.say("pause\n", 1s) == [:paused(0)]
  })
}

test "a lower rate paces what follows, and decides a later play's stride" {
  with_server(minutes: 3, server => {
    var ann = server.join("ann", rate: 1_000_000, memory: 300_000)
    expect ann.say("rate 20000\n", 1s) == [:rate(20_000, 0)]
    before = ann.player.frame_bytes_received
    expect ann.say("shot 3\n", 2900ms) == [:shot(3, 14, 861, 938)]
    expect ann.say("", 1s) == [:shown(861)] and ann.player.frame_bytes_received - before == 59_814
    expect ann.say("shot 4\nplay 1\n", 5s)[..3]
      == [:shot(4, 14, 1041, 1089), :shown(1041), :playing(12)]
  })
}

test "a higher rate leaves a play's stride alone, until the play is asked for again" {
  with_server(minutes: 3, server => {
    var ann = server.join("ann", rate: 20_000, memory: 300_000)
    _ = ann.say("shot 4\n", 10s)
    var shows = shows_around(:playing(12), ann.say("play 1\n", each(100ms, 5s)))
    shows += shows_around(:rate(1_000_000, 12), ann.say("rate 1000000\n", 1s))
    shows += ann.watch(per_second: 2)
    expect shows == shows_from(1044, 12, shows.size)
    expect ann.say("play 1\n", 100ms).has(:playing(1))
  })
}

test "a play that needed over half the memory gives it back at a higher rate" {
  with_server(minutes: 3, server => {
    var ann = server.join("ann", rate: 32_000)
    expect ann.bytes_ahead_after("play 1", 95s) > 100_000  // That's at the end of a quiet stretch.
    expect 50_000 < ann.bytes_ahead_after("rate 1000000", 5s) <= 100_000
  })
}

test "a play goes on to its end at a lower rate that can carry it" {
  with_server(minutes: 3, server => {
    var ann = server.join("ann", rate: 1_000_000, memory: 300_000)
    _ = ann.say("seek 100\n", 1s)
    start = checkpoint().at
    var shows = shows_around(:playing(1), ann.say("play -1 to 40\n", 280ms))
    expect shows.last() == :shown(90)
    shows += shows_around(:rate(500_000, 1), ann.say("rate 500000\n", 1s))
    expect (shows.size - (checkpoint().at - start) * 24 / 1000).abs() <= 1
    expect shows + ann.say("", 1200ms) == shows_from(99, -1, 60) + [Event.ended(40)]
    expect ann.say("rate 40000\n", 1m) == [:rate(40_000, 0)]
  })
}

test "a play that a lower rate can't carry goes on at its speed, with a wider stride" {
  with_server(minutes: 3, server => {
    var ann = server.join("ann", rate: 1_000_000, memory: 300_000)
    _ = ann.say("shot 4\n", 1s)
    start = checkpoint().at
    events = ann.say("play 1\n", 2s) + ann.say("rate 20000\n", 1s) + ann.watch(per_second: 3)

    // A new play would get 12, but this one has 150,000 bytes in hand.
    at = events.find(:rate(20_000, 8)) else panic("the stride wasn't widened")
    expect events[..at] == [Event.playing(1)] + shows_from(1042, 1, at - 1)
    following = events[at + 1..]
    expect following == shows_from((1041 + at).round_up(8), 8, following.size)

    // It hasn't lost any time, and a higher rate doesn't undo it.
    reached = 1041 + (checkpoint().at - start) * 24 / 1000
    expect following.last() is some(:shown(last)) and (reached - last).abs() <= 8
    expect ann.say("rate 1000000\n", 1s).has(:rate(1_000_000, 8))
  })
}

test "a play that has yet to begin gets the stride of a new one at a lower rate" {
  with_server(minutes: 3, server => {
    var ann = server.join("ann", rate: 30_000, memory: 300_000)
    _ = ann.say("shot 4\n", 5s)
    events = ann.say("play 1\nrate 20000\n", 5s)
    expect events[1..4] == [:rate(20_000, 12), :shown(1044), :shown(1056)]
  })
}

test "a rate that's mistyped before a play's first frame, and corrected, keeps the member's place" {
  with_server(minutes: none, _ => {
    (slip, meant, stride) = each((800, 40_000, 720), (8, 8000, 53_952))
    var ann = Viewer("ann", memory: 300_000)
    expect ann.say("open 40000 300000\nseek 100\n", 3s).last() == :shown(100)
    expect ann.say("play 1\nrate {slip}\n", 2s) + ann.say("rate {meant}\n", 22s)
      == [:playing(1), :rate(slip, stride), :rate(meant, stride)]
    expect ann.say("pause\n", 1s) == [:paused(100)]
  })
}

test "a higher rate finishes a loop's loading sooner, with the same frames" {
  with_server(minutes: 3, server => {
    var ann = server.join("ann", rate: 4000, memory: 300_000)
    before = ann.player.frame_bytes_received
    events = ann.say("loop 1 861 938\nrate 1000000\n", 2s)
    expect events[..3] == [:looping(4, 864, 936, 104_088), :rate(1_000_000, 4), :shown(864)]
    shows = events[2..] + ann.watch_from_memory(per_second: 6)
    expect shows == laps(864, 936, 4, shows.size)
    expect ann.player.frame_bytes_received - before == 104_088
    expect ann.say("loop 1 861 938\n", 1s).has(:looping(1, 861, 938, 82_827))
  })
}

test "a loop goes on from memory at a rate that couldn't have loaded it" {
  with_server(minutes: 3, server => {
    var ann = server.join("ann", memory: 300_000)
    _ = ann.say("shot 3\n", 3s)
    var shows = shows_around(:looping(1, 861, 938, 127_101), ann.say("loop 1\n", 5s))
    before = ann.player.bytes_received
    following = shows_around(:rate(4000, 1), ann.say("rate 4000\n", 1s))
    expect ann.player.bytes_received - before == 15 + 11 * following.size
    shows += following + ann.watch_from_memory(per_second: 24)
    expect shows == laps(861, 938, 1, shows.size)
    expect ann.say("loop 1 861 938\n", 1s).has(:looping(4, 864, 936, 0))
  })
}
