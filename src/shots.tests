test "a shot may be one frame long, or at either end of the video" {
  expect find_shots([]).is_empty() and find_shots([false, false]).is_empty()
  expect find_shots([true, true, false, true, false, false, true])
      .map(shot => (shot.first, shot.last))
    == [(0, 1), (3, 3), (6, 6)]
}

test "the shots hold just the moving frames, and have a still one between them" (
  is_moving: List<Bool>,
) {
  found = find_shots(is_moving)
  for frame, moving in is_moving {
    expect found.count(shot => shot.first <= frame <= shot.last) == Int(moving)
  }

  for at in 1..found.size { expect found[at - 1].last + 1 < found[at].first }
}
