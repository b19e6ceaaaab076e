test "a course waits on just what its loaded frames need" {
  course = Course {
    next: 300 + each(0..4),
    stride: each(1, 3, 8, 96) * each(1, -1),
    loaded: each(0..4),
  }

  needed =
    Set.of(List.filled_by(course.loaded, i => course.frame_at(i)).flat_map(frame => needs(frame)))
  for frame in 0..600 { expect course.is_waiting_on(frame) == needed.has(frame) }
}
