// watch --server HOST:PORT [--rate N] [--memory N]
//
// A player for trying the server. It sends the commands on its standard input, checks every packet,
// and prints what a viewer would see. It stops when its input ends.

import cli
import io
import net
import settings
import tasks
import ./player { Event, Player }

data Options is cli.Cli {
  server: settings.Peer,  // where the server listens
  rate: Int = 16_000,     // the link's bytes a second
  memory: Int = 500_000,  // the bytes that there are for frames
}

data ServerHungUp {}

ServerHungUp is Shown {
  fn text(self) -> LogLine { "the server closed the connection" }
}

fn main() {
  Options { server, rate, memory } = cli.read<Options>("watch")
  socket = net.connect(server.host, server.port)
  socket.add("open {rate} {memory}\n")
  _ = tasks.all(() => watch(socket, memory), () => send_commands(socket))
}

// The end of the input stops the watching too.
fn send_commands(socket: net.Conn) {
  io.each_stdin_line(line => socket.add(concat([line, "\n"])))
  tasks.cancel_siblings()
}

fn watch(socket: net.Conn, memory: Int) {
  var viewer = Player(memory)
  var rate = 0  // what the server uses, as of the event that's being described
  start = Clock.monotonic()
  loop {
    bytes = socket.next() catch e {
      if tasks.is_canceled() { return }
      fail e
    }

    for event in viewer.receive(bytes else fail ServerHungUp {}) {
      if event is :opened(_, used) | :rate(used, _) { rate = used }
      said = describe(event, rate)
      seconds = (Clock.monotonic() - start).float_seconds().to_fixed(2)
      totals = "{viewer.bytes_received} bytes received, {viewer.used} in memory"
      Console.print("{seconds.pad_start(7)}s  {said.pad_end(32)}  {totals}")
    }
  }
}

fn describe(event: Event, rate: Int) -> Text {
  match event {
    :opened(frame_count, _) => "opened {frame_count} frames"
    :seeking(frame) => "going to frame {frame}"
    :shot(number, count, first, last) => "shot {number} of {count}, frames {first} to {last}"
    :playing(stride) => "playing 1 frame in {stride}"
    :looping(stride, lowest, highest, bytes) => {
      seconds = (F64(bytes) / F64(rate)).to_fixed(1)
      "looping 1 frame in {stride} from {lowest} to {highest}, about {seconds} s to load"
    }
    :shown(frame) => "  frame {frame}"
    :paused(frame) => "paused at frame {frame}"
    :rate(now, 0) => "rate is now {now} bytes a second"
    :rate(now, stride) => "rate is now {now} bytes a second, going on with 1 frame in {stride}"
    :ended(frame) => "ended at frame {frame}"
    :refused(1 | 5, _) => "that's not a command"
    :refused(2, _) => "the server is full"
    :refused(3, needed) => "{needed} bytes of memory needed"
    :refused(4, last) => "frames go from 0 to {last}"
    :refused(6, count) => "no such shot: the match has {count}"
    :refused(7, _) => "that stretch is too short or too large to loop"
    :refused(reason, _) => "refused for reason {reason}"
  }
}
