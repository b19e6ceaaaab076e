// Connects a session to the strict player, on a clock that jumps to each message. It fails if the
// player can't obey a message, if a frame's bytes are wrong, or if the link is overrun.
import random
import ./command
import ./frames { Frame }
import ./link { Link }
import ./session { Order, Session }
import ./video { Video }
import ./watch/player { Event, Player }
import ./wire { Message }

pub data TimedEvent { at: Duration, event: Event }

pub type Rig {
  pub readonly video: Video,
  pub readonly rate: Int,  // as it was stated, or in the latest `rate` answer
  pub session: Session,
  pub player: Player,
  pub now: Duration = 0s,
  pub planning_time: Duration = 0s,
  crossed_at: Duration = 0s,  // when a link of the stated rate would be empty
  catch_up: Duration = 0s,  // how much of the link's idle time the server may make up for
  pub loads: List<Message> = [],  // the keeps, pieces and drops since the last command
  pub timeline: List<TimedEvent> = [],  // the events since the last command
}

// Opens the video, and waits for its first frame.
pub fn Rig.new(video: Video, rate: Int, memory: Size) -> Rig {
  var rig = Rig { video, rate, session: Session(video, rate, memory), player: Player(memory) }
  rig.run_until_ready()
  rig
}

// Sends a line, and waits until the session can take another.
pub fn Rig.say(edit self, line: Str) { @obey(@prepare(line)) }

// As on a connection, a play goes on during each search, which takes `planning_time`.
pub fn Rig.prepare(edit self, line: Str) -> Order {
  var preparation = @session.prepare(@video, command.parse(line), @now)
  loop {
    match take preparation {
      :ready(order) => return order
      :needs_plan(request) => return :play(request.plan(@video))
      :needs_search(stated, search) => {
        if @planning_time > 0s { @run_for(@planning_time) }
        preparation = @session.resume_preparing(@video, stated, search.run(@video), @now)
      }
    }
  }
}

pub fn Rig.obey(edit self, order: Order) {
  @timeline.clear()
  @loads.clear()
  @session.obey(@video, order, @now)
  @run_until_ready()
}

fn Rig.run_until_ready(edit self) {
  while not @session.is_ready() {
    if not @advance(forever) { panic("the session is stuck") }
  }
}

pub fn Rig.run_for(edit self, time: Duration) {
  end = @now + time
  while @advance(end) {}
  @now = end
}

// Lets time pass without running the session, as a busy server does. From then on, it may catch up.
pub fn Rig.oversleep(edit self, time: Duration) {
  @now += time
  @catch_up = 50ms
}

// Returns false if nothing more happens by `end`.
fn Rig.advance(edit self, end: Duration) -> Bool {
  match @session.next(@video, @now) {
    :idle => return false
    :wait_until(time) if time > end => return false
    :wait_until(time) => {
      expect time > @now
      @now = time
    }
    :send(message) => {
      @deliver(message.encode())
      if message is :keep(..) | :piece(..) | :drop(_) { @loads.push(message) }
    }
  }

  true
}

fn Rig.deliver(edit self, packet: [u8]) {
  expect @now >= @crossed_at
  for event in @player.receive(packet) {
    @timeline.push(TimedEvent { at: @now, event })
    if event is :rate(rate, _) { @rate = rate }
    if event is :shown(frame) {
      expect @player.bytes_of(frame) == @video.bytes_of(frame, 0, @video.size_of(frame))
    }
  }

  @crossed_at = max(@crossed_at, @now - @catch_up) + (packet.size * 1_000_000).ceil_div(@rate) * 1us
}

pub fn Rig.events(self) -> List<Event> { @timeline.map(entry => entry.event) }

pub fn Rig.run_until_shown(edit self) {
  while @timeline.last()?.event is not some(:shown(_)) {
    if not @advance(forever) { panic("nothing was shown") }
  }
}

pub fn Rig.run_to(edit self, frame: Int) {
  while @timeline.last()?.event != :shown(frame) {
    if not @advance(forever) { panic("frame {frame} wasn't shown") }
  }
}

// Runs until the next keep or drop, and returns it, or none if nothing more will happen.
pub fn Rig.next_keep_or_drop(edit self) -> Message? {
  @loads.clear()
  while @advance(forever) {
    if @loads.pop() is some(load) and load is :keep(..) | :drop(_) { return load }
  }

  none
}

// Runs until nothing more will happen.
pub fn Rig.finish(edit self) {
  while @advance(forever) {}
}

// The frames shown since the last command, with their times.
pub fn Rig.shows(self) -> List<(Int, Duration)> {
  @timeline.filter_map(entry => if entry.event is :shown(frame) { (frame, entry.at) } else { none })
}

// Where a member wanders: up to `most_stops` frames from `first` to `last`, which wrap around the
// video. At each they send one of `lines`, and stay while the link carries up to `most_bytes`.
pub data Wandering { most_stops: Int, first: Int, last: Int, lines: List<Text>, most_bytes: Int }

// Leaves frames in memory, some of them half sent, which no plan knows about.
pub fn Rig.wander(edit self, edit rng: random.Rng, way: Wandering) {
  for _ in 0..rng.between(0, way.most_stops) {
    @say("seek {rng.between(way.first, way.last).floor_mod(@video.frame_count())}")
    @say(way.lines[rng.below(way.lines.size)])
    @run_for(rng.below(way.most_bytes) * 1s / @rate)
  }
}

// The longest that it takes to send a play's answer and all that `shown` needs, with the drops.
pub fn Rig.time_to_load(self, shown: Frame) -> Duration {
  link = Link(@rate)
  var time = link.time_for(11)
  for frame in frames.needs(shown) {
    size = @video.size_of(frame)
    time += link.time_for(23) + size.ceil_div(link.piece_size()) * link.piece_time()
    time += size.ceil_div(250) * link.time_for(11)
  }

  time
}

// The frames that a play from `position` to `end` shows.
pub fn multiples_after(position: Frame, stride: Int, end: Frame) -> List<Int> {
  ahead = List.filled_by((end - position).abs(), i => position + stride.sign() * (i + 1))
  ahead.filter(frame => frame % stride == 0)
}
