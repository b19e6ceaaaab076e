// Looping a shot, or any stretch.
import server/scenarios { checkpoint }
import ../main { with_server }
import ../viewer { laps }

with scenarios

test "a member loads a shot once, and loops it either way from memory" {
  with_server(minutes: 3, server => {
    var ann = server.join("ann", memory: 300_000)
    expect ann.say("shot 3\n", 3s) == [:shot(3, 14, 861, 938), :shown(861)]
    before = ann.player.frame_bytes_received
    expect ann.say("loop 1\n", 3s) == [:looping(1, 861, 938, 127_101)]
    var shows = ann.say("", 1s)
    expect ann.player.frame_bytes_received - before == 127_101 and shows.size > 0

    shows += ann.watch_from_memory(per_second: 24)

    // The first loop goes on until the server has the line.
    turn = ann.say("loop -0.5\n", 1s)
    at = turn.find(:looping(1, 861, 938, 0)) else panic("the second loop wasn't answered")
    shows += turn[..at]
    expect shows == laps(861, 938, 1, shows.size)
    backward = turn[at + 1..] + ann.watch_from_memory(per_second: 12)
    expect backward == laps(938, 861, -1, backward.size)
    expect ann.player.frame_bytes_received - before == 127_101
  })
}

test "a loop takes the shortest stride that the memory and the link allow, and runs" {
  with_server(minutes: 3, server => {
    (rate, memory, stride, lowest, highest, bytes) = each(
      (1_000_000, 186_915, 1, 861, 938, 186_915),
      (1_000_000, 186_914, 2, 862, 938, 163_004),
      (4000, 300_000, 4, 864, 936, 104_088),
    )

    var ann = server.join("ann", rate, memory)
    events = ann.say("loop 1 861 938\n", 40s)
    expect events[0] == :looping(stride, lowest, highest, bytes) and events.size > 50
    expect events[1..] == laps(lowest, highest, stride, events.size - 1)
  })
}

test "a loop that's loading holds back no line" {
  with_server(minutes: 3, server => {
    var ann = server.join("ann", rate: 4000, memory: 300_000)
    expect ann.say("loop 1 861 938\npause\n", 1m) == [:looping(4, 864, 936, 104_088), :paused(0)]
  })
}

test "a loop goes on through refusals, and the next command goes on from its last frame" {
  with_server(minutes: 3, server => {
    var ann = server.join("ann", rate: 1_000_000, memory: 300_000)
    start = checkpoint().at
    events =
      ann.say("loop 5 100 130\n", 1s) + ann.say("shot 99\n", 1s) + ann.say("loop 1 9 9\n", 3s)
    elapsed_ms = checkpoint().at - start
    all = events + ann.say("pause\n", 1s)
    shows = all.filter(event => event is :shown(_))
    expect shows == laps(102, 126, 6, shows.size)
      and (shows.size - elapsed_ms * 20 / 1000).abs() <= 1
    :shown(last) = shows[shows.size - 1] else panic("it's a show")
    expect all.filter(event => event is not :shown(_))
      == [:looping(6, 102, 126, 30_341), :refused(6, 14), :refused(7, 0), :paused(last)]
    expect ann.say("step back\n", 1s) == [:seeking(last - 1), :shown(last - 1)]
  })
}

test "a loop of the whole match keeps the frame that the player holds" {
  with_server(minutes: 3, server => {
    var ann = server.join("ann", rate: 1_000_000, memory: 300_000)
    before = ann.player.frame_bytes_received
    expect ann.say("loop 1 0 4320\n", 30s)
      == [:looping(288, 0, 4320, 248_692), :shown(0), :shown(288), :shown(576)]
    expect ann.player.frame_bytes_received - before == 248_692
  })
}
