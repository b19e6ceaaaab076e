// What PROTOCOL.md lets a player expect next, going only by the lines that it has sent and the
// messages that it has had. This is only for proofs, and knows nothing of how a session works.
import ./command { Command }
import ./shots { Shot, ShotName }
import ./wire { Answer, Message }

pub spec type Request = open | command(Command) | mistyped

// The shows that the answers so far have promised.
pub spec type Promise =
  | nothing
  | frame(Int)
  | multiples(stride: Int, is_forward: Bool, end: Int?)
  | laps(Laps)

pub spec data Laps {
  stride: Int,
  lowest: Int,
  highest: Int,
  is_forward: Bool,
  has_begun: Bool = false,
}

pub spec data Expectation {
  frame_count: Int,
  shots: List<Shot>,
  unanswered: Request? = :open,
  promise: Promise = :nothing,
  last_shown: Int = 0,
  rate: Int = 0,  // from `opened`, or the latest `rate`
}

// Whether every line so far has been answered, and has shown any frame that it goes to.
pub spec fn Expectation.is_met(self) -> Bool { @unanswered is none and @promise is not :frame(_) }

// `given` is none for a line that isn't a command.
pub spec fn Expectation.after_line(self, given: Command?) -> Expectation {
  request: Request = if given is some(command) { :command(command) } else { :mistyped }
  Expectation { ..self, unanswered: request }
}

// Whether `message` may come next. It's for Memory.allows to judge which frames can be loaded.
pub spec fn Expectation.allows(self, message: Message) -> Bool {
  match message {
    :answer(answer) => @unanswered is some(request) and @is_answer_to(request, answer)
    :show(frame) => @unanswered is none
      and 0 <= frame < @frame_count
      and @is_next(frame)
      and not @is_past_end(frame)
    :ended(frame) => {
      @unanswered is none
        and @promise is :multiples(..)
        and frame == @last_shown
        and every other in 0..@frame_count { not @is_next(other) or @is_past_end(other) }
    }
    :keep(..) | :piece(..) | :drop(_) => not (@promise is :laps(laps) and laps.has_begun)
  }
}

spec fn Expectation.is_answer_to(self, request: Request, answer: Answer) -> Bool {
  match request {
    :open => answer is :opened(count, _, _) and count == @frame_count
    :command(:seek(frame)) => @goes_to(frame, answer)
    :command(:step(:forward)) => @goes_to(@last_shown + 1, answer)
    :command(:step(:back)) => @goes_to(@last_shown - 1, answer)
    :command(:shot(name)) => @goes_to_shot(name, answer)
    :command(:play(_, some(end))) if not @has(end) => @is_no_such_frame(answer)
    :command(:play(..)) => answer is :playing(stride) and stride > 0
    :command(:loop_frames(_, first, last)) => if @has(first) and @has(last) {
      is_loop_of(first, last, answer)
    } else {
      @is_no_such_frame(answer)
    }
    :command(:loop_shot(_)) => @loops_shot(answer)
    :command(:pause) => answer is :paused(frame) and frame == @last_shown
    :command(:rate(stated)) => answer is :rate(rate, stride)
      and rate == min(stated, 4_000_000)
      and @may_go_on_with(stride, rate)
    :mistyped => answer is :refused(:mistyped, 0)
  }
}

// Whether what's under way may have `stride` at a new rate. Only a lower rate can change it, and
// it's for the planner to judge whether it has to.
spec fn Expectation.may_go_on_with(self, stride: Int, rate: Int) -> Bool {
  match @promise {
    :nothing | :frame(_) => stride == 0
    :multiples(was, _, _) => stride == was or (rate < @rate and stride > was)
    :laps(laps) => stride == laps.stride
      or (rate < min(@rate, 264) and stride >= 0 and laps.stride > 0 and stride % laps.stride == 0)
  }
}

spec fn Expectation.goes_to(self, target: Int, answer: Answer) -> Bool {
  if @has(target) {
    answer is :seeking(frame) and frame == target
  } else {
    @is_no_such_frame(answer)
  }
}

spec fn Expectation.has(self, frame: Int) -> Bool { 0 <= frame < @frame_count }

spec fn Expectation.is_no_such_frame(self, answer: Answer) -> Bool {
  answer is :refused(:no_such_frame, last) and last == @frame_count - 1
}

spec fn Expectation.goes_to_shot(self, name: ShotName, answer: Answer) -> Bool {
  :shot(number, count, first, last) = answer else return @has_no_shot(name, answer)
  count == @shots.size
    and 1 <= number <= count
    and @is_named(name, number - 1)
    and first == @shots[number - 1].first
    and last == @shots[number - 1].last
}

spec fn Expectation.has_no_shot(self, name: ShotName, answer: Answer) -> Bool {
  answer is :refused(:no_such_shot, count)
    and count == @shots.size
    and every index in 0..@shots.size { not @is_named(name, index) }
}

// Whether `name` means the shot at `index`.
spec fn Expectation.is_named(self, name: ShotName, index: Int) -> Bool {
  shot = @shots.get(index) else return false
  start = shot.first
  match name {
    :number(number) => number == index + 1
    :next => start > @last_shown and every other in @shots { not @last_shown < other.first < start }
    :back => start < @last_shown and every other in @shots { not start < other.first < @last_shown }
  }
}

spec fn Expectation.loops_shot(self, answer: Answer) -> Bool {
  if @shots.find_last_where(shot => shot.first <= @last_shown) is some(index) {
    is_loop_of(@shots[index].first, @shots[index].last, answer)
  } else {
    answer is :refused(:no_such_shot, count) and count == @shots.size
  }
}

// It's for the planner to judge the stride, and whether there is one.
spec fn is_loop_of(first: Int, last: Int, answer: Answer) -> Bool {
  :looping(stride, lowest, highest, _) = answer else return answer is :refused(:cannot_loop, 0)
  0 <= lowest - first < stride
    and 0 <= last - highest < stride
    and lowest < highest
    and lowest % stride == 0
    and highest % stride == 0
}

// Whether `frame` is the one that has been promised next.
pub spec fn Expectation.is_next(self, frame: Int) -> Bool {
  match @promise {
    :nothing => false
    :frame(promised) => frame == promised
    :multiples(stride, is_forward, _) => @is_next_multiple(frame, stride, is_forward)
    :laps(laps) => {
      (start, is_at_finish) = if laps.is_forward {
        (laps.lowest, @last_shown >= laps.highest)
      } else {
        (laps.highest, @last_shown <= laps.lowest)
      }

      if laps.has_begun and not is_at_finish {
        @is_next_multiple(frame, laps.stride, laps.is_forward)
      } else {
        frame == start
      }
    }
  }
}

spec fn Expectation.is_next_multiple(self, frame: Int, stride: Int, is_forward: Bool) -> Bool {
  distance = if is_forward { frame - @last_shown } else { @last_shown - frame }
  0 < distance <= stride and frame % stride == 0
}

// Whether `frame` is beyond the one that a play was asked to end at.
spec fn Expectation.is_past_end(self, frame: Int) -> Bool {
  @promise is :multiples(_, is_forward, some(end))
    and if is_forward { frame > end } else { frame < end }
}

pub spec fn Expectation.after(self, message: Message) -> Expectation {
  match message {
    :answer(answer) => {
      rate = if answer is :opened(_, given, _) | :rate(given, _) { given } else { @rate }
      Expectation { ..self, unanswered: none, promise: @promise_after(answer), rate }
    }
    :show(frame) => {
      promise: Promise = match @promise {
        :nothing | :frame(_) => :nothing
        :multiples(..) => @promise
        :laps(laps) => :laps(Laps { ..laps, has_begun: true })
      }

      Expectation { ..self, promise, last_shown: frame }
    }
    :ended(_) => Expectation { ..self, promise: :nothing }
    :keep(..) | :piece(..) | :drop(_) => self
  }
}

spec fn Expectation.promise_after(self, answer: Answer) -> Promise {
  match answer {
    :opened(..) => :frame(0)
    :seeking(frame) | :shot(_, _, frame, _) => :frame(frame)
    :playing(stride) => if @unanswered is some(:command(:play(speed, end))) {
      :multiples(stride, speed > 0, end)
    } else {
      :nothing
    }
    :looping(stride, lowest, highest, _) => {
      is_forward =
        @unanswered is some(:command(:loop_frames(speed, _, _) | :loop_shot(speed))) and speed > 0
      :laps(Laps { stride, lowest, highest, is_forward })
    }
    :paused(_) => :nothing
    :rate(_, stride) => match @promise {
      :multiples(_, is_forward, end) => :multiples(stride, is_forward, end)
      :laps(laps) if stride == laps.stride => @promise
      :laps(laps) if stride > 0 => :laps(Laps {
        ..laps,
        stride,
        lowest: laps.lowest.ceil_div(stride) * stride,
        highest: laps.highest - laps.highest % stride,
      })
      :nothing | :frame(_) | :laps(_) => :nothing
    }
    :refused(..) => @promise
  }
}
