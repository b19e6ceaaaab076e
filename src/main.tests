// These tests run the real main on a simulated network and clock.
import server/scenarios { write_bytes }
import ./wire { Answer }

with scenarios

fn with_server(scenario: fn()) {
  scenarios.run(main, settings: ["--listen", "127.0.0.1:8090", "--minutes", "2"], scenario)
}

test "a player that opens the video is told its length" {
  with_server(() => {
    expect write_bytes("ann", "open 8000 200000\n", 1s).bytes()
      == Answer.opened(2881, 8000, 200_000).encode()
  })
}

test "a bad or overlong first line is refused, and closes the connection" {
  with_server(() => {
    reply = write_bytes("ann", "{each("hello", "open 0 200000", "x".repeat(300))}\n", 1s)
    expect reply.bytes() == Answer.refused(:bad_command, 0).encode()
    expect reply.is_closed()
  })
}

test "a player that's too small for some frame is told how much memory it needs" {
  with_server(() => {
    needed = video.make_up(2, 1).min_memory
    reply = write_bytes("ann", "open 8000 {needed - 1}\n", 1s)
    expect reply.bytes() == Answer.refused(:too_little_memory, needed).encode()
    expect reply.is_closed()
    expect write_bytes("bob", "open 8000 {needed}\n", 1s).bytes().starts_with("O")
  })
}
