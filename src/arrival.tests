import ./samples { minute }

// The proofs are about these loops, so this shows that their conditions can be met.
test "a late server steps through every frame, with the least memory" {
  lateness = each(0s, 45ms, 1h)
  var session = Session(minute, 100_000, minute.min_memory), now = 0s
  expect next_shown(edit session, minute, edit now, lateness) == 0
  session.obey(minute, :seek(100), now)
  expect next_shown(edit session, minute, edit now, lateness) == 100
  expect step_to_the_end(session, minute, :back, now, lateness)
    == List.filled_by(100, i => Frame(99 - i))
}

test "a late server visits every later shot, and goes around a loop" {
  lateness = each(0s, 45ms, 1h)
  var session = Session(minute, 100_000, minute.min_memory), now = 0s
  expect next_shown(edit session, minute, edit now, lateness) == 0
  session.obey(minute, :loop_frames(1, 403, 404), now)
  for frame in [403, 404, 403, 404] {
    expect next_shown(edit session, minute, edit now, lateness) == frame
  }

  expect visit_later_shots(session, minute, now, lateness) == [861, 1041, 1202, 1331]
}
