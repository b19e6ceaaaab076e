// What `Session.obey` guarantees, subject by subject.
part of session

// Whether the answer is a loop with the shortest stride that will do for this player, with its
// missing bytes and at its speed, or else a refusal where no stride will do.
spec fn Session.has_chosen_loop(self, video: Video, speed: Speed, first: Int, last: Int) -> Bool {
  if @answer is some(:looping(stride, _, _, bytes)) {
    @course.extent is :around(lap)
      and will_do(video, @budget(), speed, first, last, lap)
      and (every other: Lap {
        if will_do(video, @budget(), speed, first, last, other) { stride <= other.stride }
      })
      and bytes == lap.size_missing(video, @memory)
      and @mode is :buffering(_, interval, none)
      and @speed == speed
      and is_interval(interval, stride, speed)
  } else {
    every other: Lap { not will_do(video, @budget(), speed, first, last, other) }
  }
}

// Whether the loop goes on at its speed with as many of the frames of `lap` as the link can carry
// the shows of, or has stopped where that isn't two.
spec fn Session.has_thinned(self, lap: Lap) -> Bool {
  if @is_under_way() {
    @course.extent is :around(thinner)
      and will_carry(@link, @speed, lap, thinner)
      and (every other: Lap {
        if will_carry(@link, @speed, lap, other) { thinner.stride <= other.stride }
      })
      and (thinner == lap
        or (@interval() is some(time) and is_interval(time, thinner.stride, @speed)))
  } else {
    every other: Lap { not will_carry(@link, @speed, lap, other) }
  }
}
