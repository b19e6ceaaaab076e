import random
import ./course { course_after }
import ./frames { fits_key_frames }
import ./planner { Plan, plan }
import ./samples { draw_speed, three_minutes }
import ./speed { interval_for }

// Rehearses all of a course from an empty memory, and returns the least head start with which no
// show is late. A plan only rehearses the start, and works out the rest backward.
fn plain_head_start(budget: Budget, course: Course, interval: Duration) -> Int? {
  if not course.reaches(three_minutes, course.frame_at(1)) { return 1 }
  var rehearsal = Rehearsal(budget.link, interval), lead = 0s, done = List<Duration>()
  if rehearsal.slot < 0s { return none }
  while course.reaches(three_minutes, course.frame_at(done.size)) {
    lead = max(lead, try rehearsal.load(three_minutes, budget, Memory(0), course, done.size))
    done.push(rehearsal.work)
  }

  count = try done.find_where(work => work >= lead)
  if done[count] - done[0] <= 3s { count + 1 } else { none }
}

test "a plan has the stride, head start and least room that a whole rehearsal gives" (seed: Int) {
  var rng = random.new(seed)
  speed = draw_speed(edit rng, [0.05, 0.3, 1, 1.7, 4, 60, -0.05, -0.3, -1, -1.7, -4, -60])
  link = Link(200 + rng.below(1 << rng.between(10, 17)))
  budget = Budget { link, memory: three_minutes.min_memory + rng.below(1 << rng.between(14, 21)) }
  position = rng.below(4321)
  chosen = plan(three_minutes, budget, position, speed, rng.below(4321))
  Plan { course, interval, head_start, .. } = chosen
  expect plain_head_start(budget, course, interval) == head_start

  for stride in speed.units.abs().ceil_div(1000)..course.stride.abs() {
    if not fits_key_frames(stride) { continue }
    closer = Course { ..course_after(position, stride * speed.units.sign()), extent: course.extent }
    expect plain_head_start(budget, closer, interval_for(stride, speed)) is none
  }

  least = course.share?.least else panic("a play has a share")
  if least < three_minutes.min_memory { return }  // A rehearsal needs room for any one frame.
  expect plain_head_start(Budget { link, memory: least }, course, interval) == head_start
  if least > three_minutes.min_memory {
    expect plain_head_start(Budget { link, memory: least - 1 }, course, interval) is none
  }
}
