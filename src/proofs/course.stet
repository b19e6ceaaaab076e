// Why loading never sticks, and comes to an end: each instruction lowers a count that's never
// negative.
part of course

// A limit on how many more instructions `next_load` can give before the course moves on. Each frame
// that's held may be dropped, and each that's missing takes a keep and at most a piece a byte.
pub spec fn Course.loads_left(self, memory: Memory, video: Video) -> Int {
  target = @next + @loaded * @stride
  for_target = if 0 <= target < video.frame_count() { loads_for(memory, needs(target)) } else { 0 }
  memory.slots.size + for_target + (video.frame_count() - @loaded) * max_needs * loads_per_frame
}

// A keep counts twice, since it adds a frame that may be dropped.
const loads_per_frame = max_frame_size + 3

spec fn loads_for(memory: Memory, needed: [Frame]) -> Int {
  missing = needed.find_where(frame => not memory.has_whole(frame)) else return 0
  done = if memory.slots.get(needed[missing]) is some(slot) { 2 + slot.sent } else { 0 }
  (needed.size - missing) * loads_per_frame - done
}

pub proof fn loads_are_not_negative(course: Course, memory: Memory, video: Video) {
  require course.is_loaded_in(memory, video) and memory.is_of(video)
  claim course.loads_left(memory, video) >= 0

  // The loaded frames are all in the video, so there are no more of them than it has.
  if course.loaded > 0 { prove 0 <= course.next < video.frame_count() }
}

// Whether `message` works toward the first frame in `needed` that isn't whole, and undoes nothing.
pub spec fn is_progress(message: Message, memory: Memory, needed: [Frame]) -> Bool {
  missing = needed.find_where(frame => not memory.has_whole(frame)) else return false
  match message {
    :keep(frame, _) => frame == needed[missing]
    :piece(frame, _, bytes) => frame == needed[missing] and bytes.size > 0
    :drop(frame) => not needed[..=missing].has(frame)
    :answer(_) | :show(_) | :ended(_) => false
  }
}

pub proof fn progress_leaves_less(
  course: Course,
  before: Memory,
  after: Memory,
  video: Video,
  message: Message,
) {
  spec target = course.next + course.loaded * course.stride

  require 0 <= target < video.frame_count() and is_progress(message, before, needs(target))
  require before.allows(message) and after.follows(before, message)
  require before.is_of(video) and after.is_of(video)

  claim course.loads_left(after, video) < course.loads_left(before, video)
}

// Any number of strides from one of a lap's frames is another, unless it's beyond the lap's ends.
pub proof fn is_in_lap(course: Course, lap: Lap, index: Int) {
  spec frame = course.next + index * course.stride

  require course.extent == :around(lap) and course.keeps_to_its_lap()
  require lap.lowest <= frame <= lap.highest

  claim lap.shows(frame)
}

proof fn loaded_are_in_lap(course: Course, lap: Lap) {
  require course.extent == :around(lap) and course.keeps_to_its_lap()
  claim every index in 0..course.loaded { lap.shows(course.next + index * course.stride) }
}

// A loop that has counted its way from the start of its lap past the end has all of it.
pub proof fn whole_lap_is_loaded(course: Course, lap: Lap, memory: Memory, video: Video) {
  require course.extent == :around(lap) and course.keeps_to_its_lap()
  require course.next == lap.start(course.stride > 0) and course.is_loaded_in(memory, video)
  require not lap.lowest <= course.next + course.loaded * course.stride <= lap.highest
  claim lap.is_held_in(memory)

  prove every shown: Frame {
    if lap.shows(shown) { memory.has_all_for(shown) }
  } by {
    if lap.shows(shown) { is_counted(course, lap, memory, video, shown) }
  }
}

proof fn is_counted(course: Course, lap: Lap, memory: Memory, video: Video, shown: Frame) {
  require course.stride.abs() == lap.stride and lap.shows(shown)
  require course.next == lap.start(course.stride > 0) and course.is_loaded_in(memory, video)
  require not lap.lowest <= course.next + course.loaded * course.stride <= lap.highest
  claim memory.has_all_for(shown)

  spec index = (shown - course.next).abs() / lap.stride
  prove shown == course.next + index * course.stride
  prove memory.has_all_for(course.next + index * course.stride)
}

// With no frame to spare, there's already room for the next that a loop needs, and for the next
// that any other course needs for its very next show.
proof fn has_room_if_none_is_spare(course: Course, memory: Memory, video: Video, missing: Int) {
  spec target = course.next + course.loaded * course.stride

  require memory.is_of(video) and course.reaches(video, target)
  require 0 <= missing < needs(target).size and not memory.slots.has(needs(target)[missing])
  require every held in memory.slots.keys() {
    course.is_waiting_on(held) or needs(target)[..missing].has(held)
  }

  claim if course.extent is :around(lap) {
    if course.keeps_to_its_lap() and lap.size_in(video) <= memory.capacity {
      memory.has_room_for(video.size_of(needs(target)[missing]))
    }
  } else if course.loaded == 0 and memory.capacity >= video.min_memory {
    memory.has_room_for(video.size_of(needs(target)[missing]))
  }

  if course.extent is :around(lap) {
    if course.keeps_to_its_lap() and lap.size_in(video) <= memory.capacity {
      is_in_lap(course, lap, course.loaded)
      has_room_for_lap(lap, memory, video, needs(target)[missing])
    }
  } else if course.loaded == 0 and memory.capacity >= video.min_memory {
    has_room_when_cleared(memory, video, target, missing)
  }
}
