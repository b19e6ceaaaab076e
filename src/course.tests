test "a course starts at the first multiple of its stride that's beyond the position" {
  starts = [95, 96, 97].map(
    position => (course_after(position, 48).next, course_after(position, -48).next)
  )
  expect starts == [(96, 48), (144, 48), (144, 96)]
}

test "a course waits on just what its loaded frames need" {
  course = Course {
    next: 300 + each(0..4),
    stride: each(1, 3, 8, 96) * each(1, -1),
    loaded: each(0..4),
  }

  needed =
    Set.of(List.filled_by(course.loaded, i => course.frame_at(i)).flat_map(frame => needs(frame)))
  for frame in 0..600 { expect course.is_waiting_on(frame) == needed.has(frame) }
}
