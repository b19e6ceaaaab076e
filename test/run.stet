// Checks the built server, for what a simulation can't show: real sockets and real time, with the
// longest video and many players.
import exec
import net
import random
import settings
import tasks
import /src/watch/player { Event, Player }

const last_frame = 24 * 60 * 60 * 24
const member_count = 50

fn main() {
  program = Env.get("PROGRAM") else panic("PROGRAM isn't set")
  port = settings.port("PORT") else panic("PORT isn't set")
  command = exec.any_program(program, ["--listen", "127.0.0.1:{port}", "--minutes", "1440"])
  :started(server) = exec.start(command, exec.Start { output: :pipe, error: :inherit })
    else panic("the server didn't start")
  if Exec.stream(server, :output)?.next() is none { panic("the server didn't start") }

  _ = tasks.map_index(member_count, _ => review_match(port))
  play_whole_video(port)
  slow_whole_video(port)
  _ = tasks.map(["play 1", "play -1", "loop 1"], first => interrupt_on_time(port, first))
  for others in [0, 10] { slow_on_time(port, others) }
  queue_behind_rate(port)
  leave_during_rate(port)
  loop_whole_video(port)
  flood_with_slips(port)
  stop_during_plans(port, server)
}

// Races to the end of the video, and steps back across a key frame.
fn review_match(port: net.Port) {
  var viewer = Viewer(port, rate: 200_000, memory: 200_000)
  raced = viewer.ask("play 20000", event => event is :ended(_))
  [:playing(stride), ..] = raced else panic("play wasn't answered")
  shows = List.filled_by(last_frame / stride, i => Event.shown((i + 1) * stride))
  end = last_frame - last_frame % stride
  if shows.size < 10 or raced[1..] != shows + [Event.ended(end)] { panic("uneven frames") }

  for frame in reverse end - 50..end {
    stepped = viewer.ask("step back", event => event is :shown(_))
    if stepped != [:seeking(frame), :shown(frame)] { panic("a step went wrong at {frame}") }
  }
}

// This takes the longest plan, and the most memory that the server will fill.
fn play_whole_video(port: net.Port) {
  var viewer = Viewer(port, rate: 1 << 40, memory: 1 << 40)
  _ = viewer.ask("seek {last_frame}", event => event is :shown(_))
  start = Clock.monotonic()
  played = viewer.ask("play -1", event => event == :shown(last_frame - 49))
  if played[0] != :playing(1) { panic("frames were skipped on a fast link") }
  if Clock.monotonic() - start < 1999ms { panic("it played too fast") }
}

// Each lower rate has the rest of the video rehearsed again.
fn slow_whole_video(port: net.Port) {
  var viewer = Viewer(port, rate: 1 << 40, memory: 1 << 40)
  var events = viewer.ask("play 1", event => event == :shown(10))
  events += viewer.ask("rate 100000", event => event == :shown(30))
  shows = events.filter(event => event is :shown(_))
  if not events.has(:rate(100_000, 1)) { panic("a stride was widened on a fast link") }
  if shows != List.filled_by(shows.size, i => Event.shown(i + 1)) { panic("a frame was skipped") }

  slowed = viewer.ask("rate 12000", event => event is :rate(..))
  if not slowed.any(event => event is :rate(12_000, stride) and stride > 1) {
    panic("a stride wasn't widened on a thin link")
  }
}

// The picture moves on while the rest of the match is planned, even behind others' plans.
fn slow_on_time(port: net.Port, other_count: Size) {
  others = List.filled_by(other_count, _ => Viewer(port, rate: 1_000_000, memory: 2 << 20))
  var viewer = Viewer.at_fourth_shot(port)
  var events = viewer.ask("play 1", event => event == :shown(1066))
  for other in others { other.socket.add("play 1\n") }
  events += viewer.ask("rate 999999", event => event is :rate(..))
  events += viewer.watch_for(12)

  shows = events.filter(event => event is :shown(_))
  if events.filter(event => event is not :shown(_)) != [:playing(1), :rate(999_999, 1)]
      or not follows_fourth_shot(shows) {
    panic("a lower rate changed the frames")
  }

  viewer.expect_no_freeze(shows.size)
}

// The lines behind a `rate` keep their turn while it's planned.
fn queue_behind_rate(port: net.Port) {
  var viewer = Viewer.at_fourth_shot(port)
  var events = viewer.ask("play 1", event => event == :shown(1066))
  events += viewer.ask("rate 999999\npaws\npause\nstep back", event => event is :seeking(_))
  if events.last() is some(:seeking(_)) { events += viewer.watch_for(1) }

  paused_at = events.find_where(event => event is :paused(_)) else panic("pause wasn't answered")
  shows = events[..paused_at].filter(event => event is :shown(_))
  answers = events[..paused_at].filter(event => event is not :shown(_))
  last = 1041 + shows.size
  if not follows_fourth_shot(shows)
      or answers != [:playing(1), :rate(999_999, 1), :refused(5, 0)]
      or events[paused_at..] != [:paused(last), :seeking(last - 1), :shown(last - 1)] {
    panic("a line behind a rate lost its turn")
  }
}

// A member who hangs up while a `rate` is planned disturbs nobody.
fn leave_during_rate(port: net.Port) {
  var stayer = Viewer.at_fourth_shot(port), leaver = Viewer.at_fourth_shot(port)
  var events = stayer.ask("play 1", event => event is :shown(_))
  _ = leaver.ask("play 1", event => event is :shown(_))
  leaver.socket.add("rate 999999\n")
  _ = tasks.sleep(50ms)
  hang_up(leaver)

  events += stayer.watch_for(48)
  if not follows_fourth_shot(events[1..]) { panic("another member's leaving changed the frames") }
  _ = Viewer(port, rate: 1_000_000, memory: 2 << 20)
}

fn hang_up(take _viewer: Viewer) {}

// A shutdown doesn't wait long for a `rate` or a `play` that's being planned.
fn stop_during_plans(port: net.Port, take server: exec.Child) {
  var slower = Viewer.at_fourth_shot(port)
  starter = Viewer(port, rate: 1_000_000, memory: 2 << 20)
  _ = slower.ask("play 1", event => event is :shown(_))
  slower.socket.add("rate 999999\n")
  starter.socket.add("play 1\n")
  _ = tasks.sleep(50ms)

  if exec.stop(server, :term, 4s) is not :exited(0) { panic("the server didn't stop cleanly") }
  slower.expect_close()
  starter.expect_close()
}

// Whether these are the shows of every frame after the first of shot 4, in order.
fn follows_fourth_shot(shows: [Event]) -> Bool {
  shows == List.filled_by(shows.size, i => Event.shown(1042 + i))
}

// Lines that leave a play or a loop going with every frame, however much work their answers take.
const interruptions: List<Text> = [
  "rate 2000000",
  "rate 100000",
  "rate 50000",
  "rate 4000000",
  "rate 4000000",
  "paws",
  "seek 9999999",
  "shot 0",
  "play 1 to 9999999",
  "loop 1000000 0 999999",
]

// Sends them all in a random order, in the middle of the match.
fn interrupt_on_time(port: net.Port, first_line: Str) {
  var viewer = Viewer(port, rate: 3_000_000, memory: 300_000), lines = copy interruptions
  var rng = random.new(Random.below(1 << 32))
  rng.shuffle(edit lines)
  _ = viewer.ask("seek {last_frame / 2}", event => event is :shown(_))
  var events = viewer.ask(first_line, event => event is :shown(_))
  for line in lines {
    events += viewer.ask(line, event => event is :rate(..) | :refused(..))
  }

  events += viewer.watch_for(2)
  viewer.expect_no_freeze(events.count(event => event is :shown(_)))
}

// This takes the longest search for a stride, and the largest loop.
fn loop_whole_video(port: net.Port) {
  var viewer = Viewer(port, rate: 1 << 40, memory: 2 << 20)
  [:refused(6, count)] =
    viewer.ask("shot 0", event => event is :refused(..)) else panic("there's no shot 0")
  [:shot(_, _, first, _), :shown(shown)] =
    viewer.ask("shot {count}", event => event is :shown(_)) else panic("the last shot wasn't found")
  if count < 3000 or shown != first { panic("the last shot wasn't shown") }

  before = viewer.player.frame_bytes_received
  looped = viewer.ask("loop -15000 0 {last_frame}", event => event == :shown(0))
  [:looping(stride, 0, highest, bytes), ..] = looped else panic("loop wasn't answered")
  lap = List.filled_by(highest / stride + 1, i => Event.shown(highest - i * stride))
  if lap.size < 100 or not looped[1..].starts_with(lap) { panic("a lap had the wrong frames") }
  if viewer.player.frame_bytes_received - before != bytes { panic("the loop's bytes were wrong") }
}

// These lines come to more than the listener buffers, and are all sent before any answer is read.
fn flood_with_slips(port: net.Port) {
  var viewer = Viewer(port, rate: 1 << 40, memory: 1 << 40)
  slips = ("x".repeat(256) + "\n").repeat(2000)
  answers = viewer.ask(slips + "pause", event => event is :paused(_))
  if answers != List.filled(2000, Event.refused(5, 0)) + [Event.paused(0)] {
    panic("a mistyped line didn't get its one answer")
  }
}

type Viewer { socket: net.Conn, player: Player, shown_at: List<MonotonicTime> = [] }

fn Viewer.new(port: net.Port, rate: Int, memory: Int) -> Viewer {
  var viewer = Viewer { socket: net.connect("127.0.0.1", port), player: Player(memory) }
  opened = viewer.ask("open {rate} {memory}", event => event is :shown(_))
  if opened != [:opened(last_frame + 1, min(rate, 4_000_000)), :shown(0)] {
    panic("the video didn't open")
  }

  viewer
}

// It's paused at frame 1041, so a play from there takes one of the longest plans.
fn Viewer.at_fourth_shot(port: net.Port) -> Viewer {
  var viewer = Viewer(port, rate: 1_000_000, memory: 2 << 20)
  _ = viewer.ask("shot 4", event => event is :shown(_))
  viewer
}

// Sends a command, and returns what happens until an event passes `is_last`.
fn Viewer.ask(edit self, line: Str, is_last: fn(Event) -> Bool) -> List<Event> {
  @socket.add("{line}\n")
  var events = List<Event>()
  while not events.any(is_last) { events.append(@receive()) }
  events
}

// Returns what happens until there have been at least this many more shows.
fn Viewer.watch_for(edit self, show_count: Int) -> List<Event> {
  var events = List<Event>()
  while events.count(event => event is :shown(_)) < show_count { events.append(@receive()) }
  events
}

fn Viewer.receive(edit self) -> List<Event> {
  events = @player.receive(@socket.next() else panic("the server hung up"))
  @shown_at.grow_by(events.count(event => event is :shown(_)), Clock.monotonic())
  events
}

// Reads to the end of the stream, and fails if that doesn't come.
fn Viewer.expect_close(self) {
  while @socket.next() is not none {}
}

// Checks this many of the latest shows, which were due 1/24 s apart.
fn Viewer.expect_no_freeze(self, show_count: Size) {
  times = @shown_at.last_items(show_count)
  for i in 1..times.size {
    gap = times[i] - times[i - 1]
    if gap > 150ms { panic("the picture froze for {gap}") }
  }
}
