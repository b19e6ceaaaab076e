// Works out on paper whether a link and a memory can keep up with a course.
import ./budget { Budget }
import ./course { Course }
import ./frames { is_needed_by, needs }
import ./link { Link }
import ./memory { Memory }
import ./video { Video, min_frame_size }
import ./wire { drop_size, max_keep_size, piece_overhead, show_size }

// Once its first frame is loaded, a play may go on loading for this long before it starts.
const max_buffering = 3s

// What it takes to show a whole course with no frame late. Only `rehearse` makes one, so nobody can
// have a head start for a course that starts well, and then falls behind.
pub type Fit {
  pub readonly head_start: Int,  // how many frames to load first, or 0 if it keeps its schedule
  pub readonly least_room: Int,  // the bytes that it has to load ahead into
}

// A play that's under way holds these frames, and has its next show due in `time_left`.
pub data Schedule { held: read Memory, time_left: Duration }

// Returns none if some show would be late. A play that's under way keeps to its `schedule` if it
// can, and otherwise starts as a new one does.
pub fn rehearse(
  video: Video,
  budget: Budget,
  course: Course,
  interval: Duration,
  schedule: Schedule? = none,
) -> Fit? {
  // The start is far quicker to judge, so it goes first.
  head_start = try find_head_start(video, budget, course, interval, schedule)
  Fit { head_start, least_room: try least_room(video, budget, course, interval) }
}

// The same for `course`, which is what's left of the one that this was found for. Its room still
// does, so only the start is rehearsed.
pub fn Fit.start_later(
  self,
  video: Video,
  budget: Budget,
  course: Course,
  interval: Duration,
  schedule: Schedule,
) -> Fit? {
  Fit { ..self, head_start: try find_head_start(video, budget, course, interval, schedule) }
}

fn find_head_start(
  video: Video,
  budget: Budget,
  course: Course,
  interval: Duration,
  schedule: Schedule?,
) -> Int? {
  if schedule is some(kept) and starts_on_schedule(video, budget, course, interval, kept) {
    return 0
  }

  head_start_from_empty(video, budget, course, interval)
}

// Loads a course on paper, each frame as soon as there's room for it, as a session does. It only
// goes far enough to see how the course can start, and `least_room` judges the rest.
//
// Times here leave out what the shows themselves take of the link, so show n is due at n * `slot`.
type Rehearsal {
  slot: Duration,
  used: Int = 0,
  shown: Int = 0,
  work: Duration = 0s,             // the link's time for all that's been loaded
  loaded_at: Duration = -forever,  // when it's done, if the link has had to wait for memory
}

fn Rehearsal.new(link: Link, interval: Duration) -> Rehearsal {
  Rehearsal { slot: slot_for(link, interval) }
}

// The link's time for loading, from one show to the next.
fn slot_for(link: Link, interval: Duration) -> Duration { interval - link.time_for(show_size) }

// Whether no later frame can need the loading to begin more than `lead` before the first show. With
// that lead the link has had to wait for memory by now, so an earlier start would gain nothing.
fn Rehearsal.is_settled_by(self, lead: Duration) -> Bool { @work - lead <= @loaded_at }

// Loads what the course's frame at `index` needs, and the one before it didn't. Returns how long
// before the first show the loading has to begin for that frame to be on time, or none if the
// memory makes it late however soon that is.
fn Rehearsal.load(
  edit self,
  video: Video,
  budget: Budget,
  held: Memory,
  course: Course,
  index: Int,
) -> Duration? {
  for frame in needs(course.frame_at(index)) {
    if index > 0 and is_needed_by(frame, course.frame_at(index - 1)) { continue }
    size = video.size_of(frame)
    while @used + size > budget.memory {
      @used -= freed_by_show(video, course, @shown)
      @loaded_at = max(@loaded_at, @shown * @slot)
      @shown += 1
    }

    // Once a frame is missing, any later one that the player holds may be dropped to make room.
    missing = if @work == 0s { size - held.bytes_sent(frame) } else { size }
    time = if missing == 0 { 0s } else { load_time(budget.link, missing) }
    @used += size
    @work += time
    @loaded_at += time
  }

  if @loaded_at > index * @slot { none } else { @work - index * @slot }
}

// Returns the least head start with which the course starts on time from an empty memory, or none
// if there's none.
fn head_start_from_empty(video: Video, budget: Budget, course: Course, interval: Duration) -> Int? {
  claim if not course.reaches(video, course.frame_at(1)) { result is not none }

  // One frame can't be unevenly spaced.
  if not course.reaches(video, course.frame_at(1)) { return 1 }
  var rehearsal = Rehearsal(budget.link, interval), index = 0
  if rehearsal.slot < 0s { return none }

  empty = Memory(0)
  var lead = 0s                     // how much of the work has to come before the first show
  var buffering = List<Duration>()  // the work for each head start that's short enough
  while course.reaches(video, course.frame_at(index)) and not rehearsal.is_settled_by(lead) {
    lead = max(lead, try rehearsal.load(video, budget, empty, course, index))
    max_lead = (buffering.first() else rehearsal.work) + max_buffering
    if rehearsal.work <= max_lead { buffering.push(rehearsal.work) }
    if lead > max_lead { return none }
    index += 1
  }

  (try buffering.find_where(done => done >= lead)) + 1
}

// Whether the course starts on time from what the player holds, with no buffering.
fn starts_on_schedule(
  video: Video,
  budget: Budget,
  course: Course,
  interval: Duration,
  schedule: Schedule,
) -> Bool {
  Schedule { held, time_left } = schedule
  var rehearsal = Rehearsal(budget.link, interval), index = 0
  while course.reaches(video, course.frame_at(index)) {
    if index > 0 and rehearsal.slot < 0s { return false }
    lead = rehearsal.load(video, budget, held, course, index) else return false
    if rehearsal.work > 0s and lead > time_left { return false }
    if rehearsal.is_settled_by(time_left) { break }
    index += 1
  }

  true
}

// Returns the least memory with which no show is late, given an early enough start, or none if the
// player hasn't that much. It goes back from the course's end, and loads each frame at the last
// moment. Times are as in a Rehearsal.
pub fn least_room(video: Video, budget: Budget, course: Course, interval: Duration) -> Int? {
  claim if not course.reaches(video, course.frame_at(1)) { result is not none }

  // There's always room for the very next frame.
  if not course.reaches(video, course.frame_at(1)) { return 0 }
  slot = slot_for(budget.link, interval)
  last = course.frames_left(video) - 1
  var time = forever, shown = last, least = 0
  var used = needs(course.frame_at(last)).sum(frame => video.size_of(frame))
  for index in reverse 0..=last {
    time = min(time, index * slot)
    for frame in reverse needs(course.frame_at(index)) {
      if index > 0 and is_needed_by(frame, course.frame_at(index - 1)) { continue }
      size = video.size_of(frame)
      time -= load_time(budget.link, size)
      while shown > 0 and (shown - 1) * slot > time {
        shown -= 1
        used += freed_by_show(video, course, shown)
      }

      if used > budget.memory { return none }
      least = max(least, used)
      used -= size
    }
  }

  least
}

// Returns the bytes that the course no longer needs once it has shown its frame at `index`.
fn freed_by_show(video: Video, course: Course, index: Int) -> Int {
  following = course.frame_at(index + 1)
  needs(course.frame_at(index))
    .sum(frame => if is_needed_by(frame, following) { 0 } else { video.size_of(frame) })
}

// The longest that the link can take over a frame: its keep, its pieces, and enough drops of the
// smallest frames to make room for it.
fn load_time(link: Link, size: Int) -> Duration {
  piece_size = link.piece_size()
  rest = size % piece_size
  whole_pieces = size / piece_size * link.piece_time()
  last_piece = if rest == 0 { 0s } else { link.time_for(u16(piece_overhead + rest)) }
  drops = size.ceil_div(min_frame_size) * link.time_for(drop_size)
  link.time_for(max_keep_size) + whole_pieces + last_piece + drops
}
