// Sends the built player a damaged packet, and then nothing, with the connection left open.
import exec
import net
import settings
import tasks
import /src/wire { Answer, Message }

fn main() {
  port = settings.port("PORT") else panic("PORT isn't set")
  listener = net.listen("127.0.0.1", port)
  var bad_checksum = Message.show(0).encode()
  bad_checksum[bad_checksum.size - 1] ^= 1
  expect_report(listener, port, bad_checksum)
  expect_report(listener, port, ['P', 0x81, 0x00])
  expect_report(listener, port, ['S', 0x00, 0x05])
}

fn expect_report(listener: net.Conn, port: net.Port, damaged: [u8]) {
  folder = Env.get("BIN") else panic("BIN isn't set")
  command = exec.any_program("{folder}/watch", ["--server", "127.0.0.1:{port}"])

  // Its input stays open, or it would stop by itself.
  options = exec.Start { input: :pipe, error: :pipe, input_permit: exec.any_input() }
  :started(watch) = exec.start(command, options) else panic("the player didn't start")
  errors = Exec.stream(watch, :error) else panic("the player's errors aren't piped")
  :ok(socket) = listener.next_client() else panic("the player didn't connect")
  socket.add(Answer.opened(49, 16_000, 500_000).encode() + damaged)

  if tasks.limit_waits(10s, () => exec.wait_for_end(watch)) is not :exited(1) {
    panic("the player didn't fail")
  }

  report = errors.next() else panic("the player said nothing")
  if not report.contains("damaged") { panic("the player didn't report the damage") }
}
