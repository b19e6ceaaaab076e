// What holds of a session between calls, and the words that claims use for its state.
part of session

// What holds of a session of `video` from one call to the next.
pub spec fn Session.is_sound(self, video: Video) -> Bool {
  @expected.frame_count == video.frame_count()
    and @expected.shots == video.shots
    and @expected.last_shown == @position
    and video.has(@position)
    and @keeps_its_word()
    and @memory.is_of(video)
    and video.min_memory <= @memory.capacity <= max_memory
    and @course.is_loaded_in(@memory, video)
    and @course.keeps_to_its_lap()
    and @has_room_to_loop(video)
    and if @answer is some(:opened(_, rate, memory)) {
      rate == @link.rate and memory == @memory.capacity
    } else if @answer is some(:looping(_, _, _, bytes)) {
      0 <= bytes <= @memory.capacity
    } else if @answer is some(:rate(rate, stride)) {
      rate == @link.rate and 0 <= stride <= max_stride
    }
}

// Whether a loop's lap fits in the memory, and is all there once the loop has begun.
spec fn Session.has_room_to_loop(self, video: Video) -> Bool {
  :around(lap) = @course.extent else return true
  video.has(lap.highest) and lap.size_in(video) <= @memory.capacity and match @mode {
    :buffering(head_start, _, _) =>
      head_start == Int.max_value() and @course.next == lap.start(@course.stride > 0)
    :playing(..) => lap.is_held_in(@memory)
    :paused | :seeking | :stepping | :between_steps => true
  }
}

// Whether the answer that's waiting is right, and the mode and the course are what it will promise.
spec fn Session.keeps_its_word(self) -> Bool {
  answer = @answer else return @expected.unanswered is none and @is_set_for(@expected)
  @expected.allows(:answer(answer)) and @is_set_for(@expected.after(:answer(answer)))
}

spec fn Session.is_set_for(self, told: Expectation) -> Bool {
  told.rate == @link.rate and @is_set_to_show(told)
}

spec fn Session.is_set_to_show(self, told: Expectation) -> Bool {
  match @mode {
    :paused | :between_steps => told.promise is :nothing
    :seeking | :stepping => told.promise == :frame(@course.next)
      and 0 <= @course.next < told.frame_count
      and @course.extent is :whole_video
    :buffering(..) | :playing(..) => {
      promise: Promise = if @course.extent is :around(lap) {
        :laps(Laps {
          stride: lap.stride,
          lowest: lap.lowest,
          highest: lap.highest,
          is_forward: @course.stride > 0,
          has_begun: @mode is :playing(..),
        })
      } else {
        :multiples(@course.stride.abs(), @course.stride > 0, @course.end())
      }

      told.promise == promise
        and told.is_next(@course.next)
        and (@speed > 0) == (@course.stride > 0)
        and @speed.units.abs() <= @course.stride.abs() * 1000
    }
  }
}

// Whether the picture stays as it is until the next command.
pub spec fn Session.is_still(self) -> Bool { @mode is :paused | :between_steps }

// Whether the last command that was accepted was a `loop`.
pub spec fn Session.is_looping(self) -> Bool {
  @course.extent is :around(_) and @mode is :buffering(..) | :playing(..)
}

spec fn Session.goes_on_as(self, before: Session) -> Bool {
  @course == before.course and @mode == before.mode and @speed == before.speed
}

// A limit on how many messages can come before the next show.
pub spec fn Session.messages_left(self, video: Video) -> Int {
  Int(@answer is not none) + @course.loads_left(@memory, video)
}

// From this time on, the session has nothing to wait for before its next message.
pub spec fn Session.wakes_at(self) -> Duration {
  match @mode {
    :paused | :between_steps => @link.free_at
    :seeking | :stepping | :buffering(_, _, none) => max(@link.free_at, @shown_at + refresh)
    :buffering(_, _, some(due)) => max(@link.free_at, max(due, @shown_at + refresh))
    :playing(due, _) => max(@link.free_at, due)
  }
}
