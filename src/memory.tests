fn Memory.load(edit self, frame: Frame) {
  @record(:keep(frame, 3))
  @record(:piece(frame, 0, [1, 2, 3]))
}

test "a frame takes its room from when it's kept until it's dropped" {
  var memory = Memory(10)
  memory.record(:keep(0, 7))
  expect memory.has_room_for(3) and not memory.has_room_for(4)
  memory.record(:drop(0))
  expect memory.has_room_for(10) and not memory.has_room_for(11)
}

test "a frame can't be shown until its last byte is sent" {
  var memory = Memory(10)
  memory.record(:keep(0, 3))
  memory.record(:piece(0, 0, [1, 2]))
  expect not memory.can_show(0)
  memory.record(:piece(0, 2, [3]))
  expect memory.can_show(0)
}

test "a frame can't be shown without one that it depends on, however indirectly" {
  var memory = Memory(100)
  for frame in [0, 4, 8, 6, 5] { memory.load(frame) }
  expect memory.can_show(5)
  memory.record(:drop(each(0, 4, 8, 6, 5)))
  expect not memory.can_show(5)
}
