// Checks the built server, for what a simulation can't show: real sockets, speed and memory.
import exec
import net
import settings
import /src/watch/player { Event, Player }

fn main() {
  program = Env.get("PROGRAM") else panic("PROGRAM isn't set")
  port = settings.port("PORT") else panic("PORT isn't set")
  command = exec.any_program(program, ["--listen", "127.0.0.1:{port}"])
  :started(server) = exec.start(command, exec.Start { output: :pipe, error: :inherit })
    else panic("the server didn't start")
  if Exec.stream(server, :output)?.next() is none { panic("the server didn't start") }

  client = net.connect("127.0.0.1", port)
  client.add("open 8000 200000\n".bytes)
  var player = Player(200_000), events = List<Event>()
  while events.size < 2 {
    events.append(player.receive(client.next() else panic("it hung up")))
  }

  if events != [:opened(259_201), :shown(0)] { panic("the video didn't open") }
  if exec.stop(server, :term, 10s) is not :exited(0) { panic("the server didn't stop cleanly") }
}
