// How lines are read, and what becomes of those that are refused.
import server/scenarios
import ../main { with_server }
import ../viewer { Viewer, shows_from }
import ../watch/player { Event }

with scenarios

test "commands that are sent together are obeyed in turn, and one may arrive in parts" {
  with_server(server => {
    var ann = server.join("ann")
    expect ann.say("seek 1001\r\nseek 9999\nseek 48\nse", 5s)
      == [:seeking(1001), :shown(1001), :refused(4, 2880), :seeking(48), :shown(48)]
    expect ann.say("ek 0\n", 1s) == [:seeking(0), :shown(0)]
  })
}

test "steps that are sent faster than the link can serve them are each shown" {
  with_server(server => {
    var ann = server.join("ann", rate: 8000)
    events = ann.say("seek 50\n" + "step back\n".repeat(5) + "step forward\n", 30s)
    expect events
      == [50, 49, 48, 47, 46, 45, 46].flat_map(frame => [Event.seeking(frame), :shown(frame)])
  })
}

test "a frame that's any distance past the end is refused, and the connection stays" {
  with_server(server => {
    var ann = server.join("ann")
    huge = each("9223372036854775808", "18446744073709551615", "9".repeat(251))
    expect ann.say("seek {huge}\nstep forward\n", 3s) == [:refused(4, 2880), :seeking(1), :shown(1)]
  })
}

test "a mistyped line is refused in its turn, and the member keeps their place" {
  with_server(server => {
    var ann = server.join("ann", memory: 300_000)
    expect ann.say("seek 100\nstep bak\nstep back\n", 5s)
      == [:seeking(100), :shown(100), :refused(5, 0), :seeking(99), :shown(99)]
  })
}

test "every kind of line that isn't a command is refused, and the connection stays" {
  with_server(server => {
    var ann = server.join("ann", memory: 300_000)
    text = "\n   \nplay 0\nplay 1000001\nseek -1\nopen 8000 200000\n"
    expect ann.say(concat([text, [0xff, 0xfe], "\n"]), 1s) == List.filled(7, Event.refused(5, 0))
    expect ann.say("step forward\n", 1s) == [:seeking(1), :shown(1)]
    expect ann.say("seek x\n", 1s) == [:refused(5, 0)] and not ann.is_closed
  })
}

test "a play goes on through a mistyped line, with no frame skipped or repeated" {
  with_server(server => {
    var ann = server.join("ann", rate: 4_000_000, memory: 2_000_000)
    events = ann.say("play 1\n", 2s) + ann.say("paws\n", 2s)
    refused_at = events.find(:refused(5, 0)) else panic("the line wasn't refused")
    expect events[0] == :playing(1) and 24 < refused_at < events.size - 24
    expect events[1..refused_at] + events[refused_at + 1..] == shows_from(1, 1, events.size - 2)
  })
}

test "no bytes in a line end the session, and each line gets one answer" (lines: List<List<u8>>) {
  with_server(server => {
    var ann = server.join("ann", rate: 4_000_000), text = List<u8>()
    for line in lines {
      text += concat([line.filter(byte => byte != '\n').first_items(256), "\n"])
    }

    answers =
      ann.say(text + "seek 7\n".bytes, 5s).filter(event => event is not :shown(_) | :ended(_))
    expect answers.size == lines.size + 1 and answers.last() == :seeking(7) and not ann.is_closed
  })
}

test "a later line of another protocol is only refused" {
  with_server(_ => {
    var ann = Viewer("ann")
    events =
      ann.say("open 40000 200000\nGET / HTTP/1.1\r\n", 3s) + ann.say("GET / HTTP/1.1\r\n", 1s)
    expect events == [:opened(2881, 40_000), :shown(0), :refused(5, 0), :refused(5, 0)]
      and not ann.is_closed
  })
}

test "minutes of refusals aren't counted against the part of a line behind them" {
  with_server(_ => {
    var ann = Viewer("ann")
    expect ann.say("open 200 200000\n", 5m) == [:opened(2881, 200), :shown(0)]
    expect ann.say("x\n".repeat(2000) + "pau", 155s) == List.filled(2000, Event.refused(5, 0))
    expect ann.say("se\n", 1s) == [:paused(0)]
  })
}

test "a line may have 256 bytes, and no more" {
  with_server(server => {
    var ann = server.join("ann")
    ending = each("\n", "\r\n")
    expect ann.say("pause".pad_end(256) + ending, 1s) == [:paused(0)]
    expect ann.say("x".repeat(256) + ending, 1s) == [:refused(5, 0)] and not ann.is_closed
    overlong = each("pause".pad_end(257), "x".repeat(257))
    expect ann.say(overlong + ending, 1s) == [:refused(1, 0)] and ann.is_closed
  })
}

test "an overlong line closes the connection, even once the video is open" {
  with_server(server => {
    var ann = server.join("ann")
    expect ann.say("x".repeat(300), 1s) == [:refused(1, 0)]
    expect ann.is_closed
  })
}
