// A member for the scenes in main.tests and scenes/, and the shows that one may expect.
import server/scenarios { checkpoint, write_bytes_until }
import ./watch/player { Event, Player }

pub data Server { frame_count: Int }

// Connects, and waits for the first frame.
pub fn Server.join(self, name: Str, rate: Int = 40_000, memory: Int = 200_000) -> Viewer {
  var viewer = Viewer(name, memory)
  time = max(3s, 24_000 * 1s / rate)  // The first frame takes under 24,000 bytes.
  expect viewer.say("open {rate} {memory}\n", time) == [:opened(@frame_count, rate), :shown(0)]
  viewer
}

// A strict player on a connection of its own.
pub type Viewer { name: Text, pub player: Player, pub readonly is_closed: Bool = false }

// This one has yet to send its first line.
pub fn Viewer.new(name: Str, memory: Int = 200_000) -> Viewer {
  Viewer { name, player: Player(memory) }
}

// Sends text, and returns what happens in the time that follows.
pub fn Viewer.say(edit self, text: [u8], time: Duration) -> List<Event> {
  reply = write_bytes_until(@name, text, time, _ => false)
  @is_closed = reply.is_closed()
  @player.receive(reply.bytes())
}

// Watches for 20 s, and expects this many shows a second.
pub fn Viewer.watch(edit self, per_second: Int) -> List<Event> {
  start = checkpoint().at
  shows = @say("", 20s)
  expect (shows.size - (checkpoint().at - start) * per_second / 1000).abs() <= 1
  shows
}

// Watches for 20 s, and expects nothing but shows, which take 11 bytes each.
pub fn Viewer.watch_from_memory(edit self, per_second: Int) -> List<Event> {
  received = @player.bytes_received
  shows = @watch(per_second)
  expect @player.bytes_received - received == 11 * shows.size
  shows
}

// The first `count` shows of a play that begins with `first`.
pub fn shows_from(first: Int, stride: Int, count: Int) -> List<Event> {
  List.filled_by(count, i => Event.shown(first + i * stride))
}

// The first `count` shows of a loop that goes from `start` to `finish`.
pub fn laps(start: Int, finish: Int, stride: Int, count: Int) -> List<Event> {
  lap_size = (finish - start) / stride + 1
  List.filled_by(count, i => Event.shown(start + i % lap_size * stride))
}

// Returns the shows, and expects `answer` to be the only other event.
pub fn shows_around(answer: Event, events: [Event]) -> List<Event> {
  expect events.filter(event => event is not :shown(_)) == [answer]
  events.filter(event => event is :shown(_))
}
