// How a connection opens and ends. These are scenes, which run the real main on a simulated network
// and clock, and the scenes of other subjects are in scenes/.
import server/scenarios { checkpoint, close, send_sigterm, wait, write_bytes }
import ./viewer { Server, Viewer, laps }
import ./wire { Answer }

with scenarios

// With none for `minutes`, the match has its default length.
pub fn with_server(minutes: Int? = 2, scene: fn(Server)) {
  var settings: List<Text> = ["--listen", "127.0.0.1:8090"]
  if minutes is some(length) { settings.extend(["--minutes", "{length}"]) }
  server = Server { frame_count: (minutes else 180) * 60 * 24 + 1 }
  scenarios.run(main, settings: settings.map(setting => setting[..]), () => scene(server))
}

// The real server has room for thousands.
fn serve_one_member() -> u8 {
  recording = video.make_up(2, 1)
  has_listened = listener.serve(
    "127.0.0.1",
    8090,
    listener.Options { ..talk.options, max_connections: 1 },
    _ => {},
    connection => talk.handle_connection(edit connection, recording),
    talk.send_goodbye,
  )
  if has_listened { 0 } else { 1 }
}

test "a player that opens the video is told its length" {
  with_server(_ => {
    reply = write_bytes("ann", "open 8000 200000\n", 1s)
    expect reply.bytes().starts_with(Answer.opened(2881, 8000, 200_000).encode())
  })
}

test "a bad or overlong first line is refused, and closes the connection" {
  with_server(_ => {
    line = each("", "step back", "rate 8000", "hello", "open 0 200000", "x".repeat(300))
    reply = write_bytes("ann", "{line}\n", 1s)
    expect reply.bytes() == Answer.refused(:bad_open_or_overlong, 0).encode()
    expect reply.is_closed()
  })
}

test "a player that's too small for some frame is told how much memory it needs" {
  with_server(server => {
    needed = video.make_up(2, 1).min_memory
    reply = write_bytes("ann", "open 8000 {needed - 1}\n", 1s)
    expect reply.bytes() == Answer.refused(:too_little_memory, needed).encode()
    expect reply.is_closed()
    _ = server.join("bob", memory: needed)
    _ = server.join("cy", memory: Int.max_value())
  })
}

test "a rate or a memory of any size is used up to the server's quota" {
  with_server(_ => {
    huge = each("9223372036854775808", "18446744073709551615", "9".repeat(100))
    reply = write_bytes("ann", "open {huge} {huge}\n", 1s)
    expect reply.bytes().starts_with(Answer.opened(2881, 4_000_000, 2 << 20).encode())
  })
}

test "a member who only watches, or waits minutes for a step, isn't taken for idle" {
  with_server(server => {
    var ann = server.join("ann", rate: 8000)
    expect ann.say("play 1\n", 3m).last() == :ended(2880)

    var bob = Viewer("bob")
    expect bob.say("open 200 200000\nseek 48\nstep back\nstep back\n", 15m)[1..]
      == [:shown(0), :seeking(48), :shown(48), :seeking(47), :shown(47), :seeking(46), :shown(46)]
  })
}

test "a member who only watches a loop isn't taken for idle" {
  with_server(server => {
    var ann = server.join("ann")
    events = ann.say("loop 0.001 0 1\n", 2h)
    expect events[1..] == laps(0, 1, 1, 173) and not ann.is_closed
  })
}

test "a paused player is kept for an hour" {
  with_server(server => {
    var ann = server.join("ann")
    wait(59m)
    expect ann.say("", 1s).is_empty() and not ann.is_closed
    wait(2m)
    expect ann.say("", 1s).is_empty() and ann.is_closed
  })
}

test "a player has a minute for its first line, or for the rest of a line" {
  with_server(_ => {
    var ann = Viewer("ann")
    _ = ann.say(each("", "open 40", "open 40000 200000\nse", "open 40000 200000\nplay 0.1\nse"), 3s)
    _ = ann.say("", 50s)
    expect not ann.is_closed
    _ = ann.say("", 15s)
    expect ann.is_closed
  })
}

test "a full server says so, and has room again once a member leaves in the middle of a seek" {
  scenarios.run(serve_one_member, () => {
    server = Server { frame_count: 2881 }
    var ann = server.join("ann", rate: 8000)
    expect ann.say("seek 1007\n", 1s) == [:seeking(1007)]
    reply = write_bytes("bob", "open 8000 200000\n", 1s)
    expect reply.bytes() == Answer.refused(:full, 0).encode() and reply.is_closed()
    close("ann")
    wait(1s)
    _ = server.join("cy")
  })
}

test "a shutdown doesn't wait for a player that's paused or loading" {
  with_server(server => {
    _ = server.join("ann")
    _ = write_bytes("bob", "open 1 200000\n", 1s)
    since = checkpoint()
    send_sigterm()
    expect since.exit_codes() == [0]
    expect checkpoint().at - since.at < 1000
  })
}
