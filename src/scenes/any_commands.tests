// Sends any commands at any moments, and judges the answers by a model of PROTOCOL.md.
import server/scenarios
import ../main { with_server }
import ../video
import ../watch/player { Event }

with scenarios

table Request  | line: Str          | target: Int? | sign: Int {
  to_start     | "seek 0"           | 0            | 0
  to_middle    | "seek 1007"        | 1007         | 0
  to_end       | "seek 2880"        | 2880         | 0
  past_end     | "seek 2881"        | 2881         | 0
  step_forward | "step forward"     | none         | 1
  step_back    | "step back"        | none         | -1
  play         | "play 1"           | none         | 1
  race         | "play 500"         | none         | 1
  rewind       | "play -7.5"        | none         | -1
  shot_two     | "shot 2"           | none         | 0
  shot_next    | "shot next"        | none         | 0
  shot_back    | "shot back"        | none         | 0
  play_to      | "play 20 to 1007"  | 1007         | 1
  rewind_to    | "play -20 to 300"  | 300          | -1
  loop_shot    | "loop 1"           | none         | 0
  loop_back    | "loop -2 990 1010" | none         | 0
  loop_nothing | "loop 1 9 9"       | none         | 0
  pause        | "pause"            | none         | 0
  rate_up      | "rate 400000"      | none         | 0
  rate_down    | "rate 20000"       | none         | 0
  rate_crawl   | "rate 250"         | none         | 0
  misspelled   | "step bak"         | none         | 0
  blank        | ""                 | none         | 0
}

// Each request, and the tenths of a second before the next.
type Review = List<(Request, u8)> where it.size <= 8

// The shots of the two-minute match.
const shot_starts: List<Int> = [307, 404, 861, 1041, 1202, 1331, 1484, 1580, 2474, 2753]
const shot_ends: List<Int> = [366, 464, 938, 1089, 1261, 1379, 1539, 1659, 2547, 2820]

// The index of the shot that a request is about, if `last` is the frame that was shown last.
fn shot_for(request: Request, last: Int) -> Int? {
  match request {
    :shot_two => 1
    :shot_next => shot_starts.find_where(start => start > last)
    :shot_back => shot_starts.find_last_where(start => start < last)
    :loop_shot => shot_starts.find_last_where(start => start <= last)
    else => none
  }
}

// What the answers so far have led a player to expect.
type Promise =
  | nothing
  | frame(Int)
  | play(stride: Int, end: Int)
  | laps(frames: List<Int>, stride: Int, speed: Int)  // Its frames begin with the one that's next.

// It knows only what the player asked for, and what the player saw.
type Judge { last_shown: Int = 0, rate: Int = 40_000, promise: Promise = :nothing }

fn expect_answers(requests: [Request], events: [Event]) {
  var judge = Judge {}, answered = 0
  for event in events {
    match event {
      :shown(frame) => judge.expect_show(frame)
      :ended(frame) => judge.expect_end(frame)
      else => {
        judge.expect_answer(requests[answered], event)
        answered += 1
      }
    }
  }

  expect answered == requests.size and judge.promise is not :frame(_)
}

fn Judge.next_multiple(self, stride: Int) -> Int {
  ahead = List.filled_by(stride.abs(), i => @last_shown + (i + 1) * stride.sign())
  ahead.first_where(frame => frame % stride == 0) else panic("one of them is a multiple")
}

fn Judge.expect_show(edit self, frame: Int) {
  match copy @promise {
    :nothing => panic("frame {frame} wasn't asked for")
    :frame(promised) => {
      expect frame == promised
      @promise = :nothing
    }
    :play(stride, end) => {
      expect frame == @next_multiple(stride) and 0 <= frame <= 2880 and (frame - end) * stride <= 0
    }
    :laps(frames, stride, speed) => {
      expect frame == frames[0]
      @promise = :laps(frames[1..] + [frame], stride, speed)
    }
  }

  @last_shown = frame
}

fn Judge.expect_end(edit self, frame: Int) {
  :play(stride, end) = @promise else panic("there was no play to end")
  expect frame == @last_shown and (@next_multiple(stride) - end) * stride > 0
  @promise = :nothing
}

fn Judge.expect_answer(edit self, request: Request, answer: Event) {
  expect @promise is not :frame(_)
  match request {
    :to_start | :to_middle | :to_end | :past_end | :step_forward | :step_back =>
      @expect_seeking(request.target else (@last_shown + request.sign), answer)
    :shot_two | :shot_next | :shot_back => @expect_shot(shot_for(request, @last_shown), answer)
    :play | :race | :rewind | :play_to | :rewind_to => @expect_playing(request, answer)
    :loop_shot => if shot_for(request, @last_shown) is some(index) {
      @expect_looping(1, shot_starts[index], shot_ends[index], answer)
    } else {
      expect answer == :refused(6, 10)
    }
    :loop_back => @expect_looping(-2, 990, 1010, answer)
    :loop_nothing => { expect answer == :refused(7, 0) }
    :rate_up | :rate_down | :rate_crawl => @expect_rate(request, answer)
    :misspelled | :blank => { expect answer == :refused(5, 0) }
    :pause => {
      expect answer == :paused(@last_shown)
      @promise = :nothing
    }
  }
}

fn Judge.expect_seeking(edit self, target: Int, answer: Event) {
  if 0 <= target <= 2880 {
    expect answer == :seeking(target)
    @promise = :frame(target)
  } else {
    expect answer == :refused(4, 2880)
  }
}

fn Judge.expect_shot(edit self, shot: Int?, answer: Event) {
  if shot is some(index) {
    expect answer == :shot(index + 1, 10, shot_starts[index], shot_ends[index])
    @promise = :frame(shot_starts[index])
  } else {
    expect answer == :refused(6, 10)
  }
}

fn Judge.expect_playing(edit self, request: Request, answer: Event) {
  :playing(stride) = answer else panic("play wasn't answered")
  @promise =
    :play(stride * request.sign, request.target else (if request.sign > 0 { 2880 } else { 0 }))
}

fn Judge.expect_looping(edit self, speed: Int, first: Int, last: Int, answer: Event) {
  // No two frames can be loaded in 30 s at this rate.
  if @rate == 250 {
    expect answer == :refused(7, 0)
    return
  }

  :looping(stride, lowest, highest, _) = answer else panic("loop wasn't answered")
  frames = List.filled_by(last - first + 1, i => first + i).filter(frame => frame % stride == 0)
  expect frames.size >= 2 and frames.first() == lowest and frames.last() == highest
  @promise = :laps(if speed < 0 { frames.reversed() } else { frames }, stride, speed.abs())
}

fn Judge.expect_rate(edit self, request: Request, answer: Event) {
  :rate(rate, stride) = answer else panic("rate wasn't answered")
  expect request.line == "rate {rate}"
  match copy @promise {
    :nothing | :frame(_) => { expect stride == 0 }
    :play(was, end) => {
      expect stride == was.abs() or (rate < @rate and stride > was.abs())
      @promise = :play(stride * was.sign(), end)
    }
    :laps(frames, was, speed) => {
      // A loop that has 24 shows a second needs 264 bytes for them.
      expect stride == if rate == 250 and was == speed { 2 * was } else { was }
      @promise = :laps(frames.filter(frame => frame % stride == 0), stride, speed)
    }
  }

  @rate = rate
}

test "any commands at any moments get their answers, and the frames that those promise" (
  review: Review,
) {
  with_server(server => {
    var ann = server.join("ann", memory: video.make_up(2, 1).min_memory), events = List<Event>()
    for (request, tenths) in review {
      events += ann.say("{request.line}\n", Int(tenths) % 40 * 100ms)
    }

    has_crawled = review.any(((request, _)) => request is :rate_crawl)
    events += ann.say("pause\n", if has_crawled { 59m } else { 1m })
    expect_answers(review.map(((request, _)) => request) + [Request.pause], events)
  })
}
